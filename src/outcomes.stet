// What becomes of each function in the file.
import ./pages { Block }
import ./reasons { Reason }

pub type Outcome = entry(Entry) | left_off(Reason) | given
pub data Entry { question: Block, answer: Block, has_lambdas: Bool }

pub fn entries_in(outcomes: [Outcome]) -> List<Entry> {
  claim result.map(entry => Outcome.entry(entry)) == outcomes.filter(each => each is :entry(_))

  outcomes.filter_map(outcome => if outcome is :entry(entry) { entry } else { none })
}
