// Strings that act like a letter, once they have as many arguments as its rule takes.
import ./literals { term }
import ./patterns { Arguments, filled, left_side, placeholders, right_side, right_side_is_filled }
import ./rewriting { Plan, after, rewrites_in_halves, rewrites_in_turn, rewrites_to }
import ./rewriting { rewrites_to_itself, start_rewrites_to_last_line }
import ./rules { use_rule }
import ./terms { Letter, Term, apply, has_no_names }
import ./working { work_out }

const written: List<(Letter, Text)> = [
  (:b, "S (K S) K"),
  (:c, "S (B B S) (K K)"),
  (:c, "B (T (B B T)) (B B T)"),
  (:i, "W K"),
  (:i, "S K K"),
  (:i, "C K K"),
  (:i, "B M K"),
  (:i, "B (T K) K"),
  (:m, "W I"),
  (:m, "W T"),
  (:m, "S I I"),
  (:s, "B (B W) (B B C)"),
  (:t, "C I"),
  (:t, "B (S I) K"),
  (:t, "S (K (S I)) K"),
  (:w, "S T"),
  (:w, "S S (S K)"),
  (:w, "C (B M (C C))"),
  (:w, "C (S (C C) (C C))"),
]

pub fn recipes() -> List<Recipe> { written.map(((letter, text)) => Recipe(letter, text)) }

pub type Recipe { pub readonly letter: Letter, pub readonly string: Term }
  claim acts_like(@string, @letter)
  claim has_no_names(@string)

// Whether the string can take the letter's place in its rule, whatever the arguments are.
pub spec fn acts_like(string: Term, letter: Letter) -> Bool {
  every arguments: Arguments {
    rewrites_to(left_side(string, letter, arguments), right_side(letter, arguments))
  }
}

// It's enough to try the string on three variables, since no rule looks inside its arguments.
fn Recipe.new(letter: Letter, text: Str) -> Recipe {
  string = term(text) catch e { panic("{text} isn't a string: {e}") }
  trial = work_out(left_side(string, letter, placeholders()), 100)
  expected = use_rule(left_side(:letter(letter), letter, placeholders()))?.term
  if not string.is_all_letters() or trial.last_line() != expected {
    panic("{text} doesn't act like {letter.symbol}")
  }

  proof start_rewrites_to_last_line(trial)
  proof one_trial_is_enough(string, letter)
  Recipe { letter, string }
}

pub proof fn one_trial_is_enough(string: Term, letter: Letter) {
  require has_no_names(string)
  require rewrites_to(left_side(string, letter, placeholders()), right_side(letter, placeholders()))
  claim acts_like(string, letter)

  (start, end) = (left_side(string, letter, placeholders()), right_side(letter, placeholders()))
  prove every arguments: Arguments {
    rewrites_to(left_side(string, letter, arguments), right_side(letter, arguments))
  } by {
    nothing_is_filled(string, arguments)
    right_side_is_filled(letter, arguments)
    prove every plan: Plan {
      rewrites_to(filled(start, arguments), filled(after(start, plan), arguments))
    } by {
      filling_keeps_rewrites(start, plan, arguments)
    }
  }
}

proof fn nothing_is_filled(string: Term, arguments: Arguments) {
  require has_no_names(string)
  claim filled(string, arguments) == string
}

proof fn filling_keeps_rewrites(start: Term, plan: Plan, arguments: Arguments) {
  claim rewrites_to(filled(start, arguments), filled(after(start, plan), arguments))

  (from, to) = (filled(start, arguments), filled(after(start, plan), arguments))
  rewrites_to_itself(from)
  match plan {
    :stay => {}
    :whole => if use_rule(start) is some(step) {
      prove after(from, :whole) == to by { cases step.letter }
    }
    :halves(in_left, in_right) => if start is :apply(left, right) {
      filling_keeps_rewrites(left, in_left, arguments)
      filling_keeps_rewrites(right, in_right, arguments)
      rewrites_in_halves(
        filled(left, arguments),
        filled(right, arguments),
        filled(after(left, in_left), arguments),
        filled(after(right, in_right), arguments),
      )
    }
    :in_turn(first, second) => {
      filling_keeps_rewrites(start, first, arguments)
      filling_keeps_rewrites(after(start, first), second, arguments)
      rewrites_in_turn(from, filled(after(start, first), arguments), to)
    }
  }
}
