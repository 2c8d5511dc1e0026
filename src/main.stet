// The command: reads the options, and prints the rule card.
import cli
import ./rules
import ./terms { Letter }

// The letters that the tutor allows, in the tutor's order.
data Letters { list: List<Letter> }

Letters is Shown {
  fn text(self) -> Text { @list.map(letter => letter.symbol).join("") }
}

Letters is FromText {
  misfit = "must be one or more of the capitals B, C, I, K, M, S, T and W"

  fn read(text: Str) -> Letters? {
    var list = List<Letter>()
    for symbol in text.chars {
      if symbol is not ' ' | ',' { list.push_unique(try Letter.from_symbol("{symbol}")) }
    }

    if list.is_empty() { none } else { Letters { list } }
  }
}

// Prints the rules of some combinators.
data Options {
  letters: Letters = Letters { list: [:s, :k, :i] },  // the allowed letters, from BCIKMSTW
}

Options is cli.Cli { letters as "-l --letters LETTERS" }

fn main() -> u8 {
  options = cli.read<Options>("combinators") catch e { return cli.report(e) }
  for line in rules.card(options.letters.list) { Console.print(line) }
  0
}
