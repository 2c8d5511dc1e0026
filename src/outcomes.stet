// What becomes of each function in the file.
import ./pages { Block }
import ./reasons { Omission }

pub type Outcome = entry(Entry) | omission(Omission) | given
pub data Entry { question: Block, answer: Block, has_lambdas: Bool }

pub fn entries_in(outcomes: [Outcome]) -> List<Entry> {
  claim result.map(entry => Outcome.entry(entry)) == outcomes.filter(each => each is :entry(_))

  outcomes.filter_map(outcome => if outcome is :entry(entry) { entry } else { none })
}

pub fn omissions_in(outcomes: [Outcome]) -> List<Omission> {
  claim result.map(omission => Outcome.omission(omission))
    == outcomes.filter(each => each is :omission(_))

  outcomes.filter_map(outcome => if outcome is :omission(omission) { omission } else { none })
}
