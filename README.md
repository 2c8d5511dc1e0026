# Functions Without Variables

`combinators` makes pencil exercises for a prison puzzle circle that studies logic on paper. The
circle's tutor writes a few small functions, runs this command, and brings the printed sheets.

A combinator is a letter with a fixed rule for copying, dropping or rearranging what follows it. For
example, W's rule turns `W x y` into `x y y`. A string of such letters can do a function's work with
no variables at all. The program finds a short string for each function, from the letters that the
tutor allows. The students then check it: they put the function's parameters after the string, and
use one rule on each line until no rule fits.

## Making a sheet

Build the program, write one function on each line of a file, and choose the letters:

```sh
stet release -o out/combinators

cat > week1.txt <<'END'
# A comment begins with a hash.
twice f x = f (f x)
pair a b f = f a b
loop = (\x. x x) (\x. x x)

constants: times
square x = times x x
END
out/combinators week1.txt --letters BCKW --title "Week 1" > sheet.txt
```

The command says `combinators: left off loop: it doesn't finish within 20 steps`, and puts the other
three on the sheet. That's plain text, in which a form feed begins each new page. It opens with the
rule card and the instructions. Then come the exercises, with lines to fill in:

```text
1. twice f x = f (f x)
   string  W B
    start  W B f x

   1 by _  _____________________________________________________________

   2 by _  f (f x)
```

The worked answers follow, on pages of their own:

```text
1. twice f x = f (f x)
   string  W B
    start  W B f x
   1 by W  B f f x
   2 by B  f (f x)
```

| Option | Default | What it sets |
|-|-|-|
| `--letters` | `SKI` | The allowed letters: any of B, C, I, K, M, S, T and W |
| `--steps` | 20 | The most rewrites that an exercise may take, from 1 to 500 |
| `--width` | 72 | The columns on a page, from 40 to 500 |
| `--height` | 60 | The lines on a page, from 30 to 500 |
| `--title` | Functions without variables | The top line of each page |
| `--compare` | | A table of each method's length, in place of the sheet |

With no file, it reads standard input. It exits with 0 if it printed a sheet, 1 if the input has a
mistake or no exercise is left, 2 for a wrong option or an unreadable file, and 3 if the sheet or
the list of those left off couldn't be written. A closed pipe, as after `| head`, ends it with 141.

## Writing functions

A function is a name, its parameters, `=` and a body. In the body, `\x y. body` or `λx y. body` is
an inner function. Besides its variables, a body may use the allowed letters, the names on a
`constants:` line above it, and the functions above it.

### Using the functions above

A body may name any function on an earlier line, even one that's left off, unless its name begins
with a capital or a variable has that name there. The name stands for the string that was kept for
that function. Put `given:` before a function that's only there to be used. It's then no exercise,
takes no number, and is never reported as left off. The sheet shows it only in `where` rows and at
the ends of answers.

```text
given: true x y = x
given: false x y = y
not p = p false true
```

An exercise and its answer have a `where` row for each function that the body itself names, in order
of first use. With `--letters SKIBC`, they both begin:

```text
1. not p = p false true
    where  false = K I
    where  true = K
   string  C (C I (K I)) K
```

### The function that an answer ends on

If an answer's last line is the kept string of a function on an earlier line, that function's name
follows it. With `not_true = not true` after the three lines above, the answer ends:

```text
   3 by I  K (K I) K
   4 by K  K I = false
```

Only that row has the name, so that students can work out which function they've reached. The
function may be given, an exercise or left off. The body needn't use it, and it brings no `where`
row. If several have that string, each is named, in the order of their lines: `K I = zero = false`.
A name is passed over if it begins with a capital, or if it's one of the exercise's parameters.

The whole line has to be the string, symbol for symbol. `f (K I)` gets no name. Nor does `S K`,
although it does the same work as `K I`.

## When a function is left off

Each function that's left off is named on standard error, with one of these reasons:

- No method can write it with these letters, or it uses a function that has no string, and then the
  first such function in its body is named. These two reasons also suggest each single extra letter
  that would put it on the sheet, unless that letter would make a name in the file a mistake.
- There's nothing to rewrite, it doesn't finish within the step limit, or it needs a line of more
  than 500 symbols.
- Its answer doesn't fit the page, counting its `where` rows and the names at its end. Nothing is
  wrapped or dropped to make room. The reason suggests the smallest page that would do, of those
  that are no narrower or lower than the tutor's, or says that it's too large for any page.

A suggestion is worked out as a second run would be, with the other options unchanged. The functions
above may then have other strings, and more of them may be on the sheet, which can give this one a
longer number. So an answer that's too high may be told a width as well.

## The methods

The program removes a function's variables in seven ways, and keeps the string with the fewest
letters and constants. If methods tie, the first wins. A shorter string may exist that none of them
finds. `--compare` shows how each did, for every function in the file, including the given ones:

```text
$ out/combinators week1.txt --letters BCKW --compare
function  basic  skip  trim  steer  bckw  full  fitted  kept
twice        61    61    22      9     2     2       2  W B
pair        188    76    58      5     5     5       5  B C (C (W K))
loop         20    20    20     20     6     6       6  W (W K) (W (W K))
square       18    18     9      9     2     2       2  W times
```

`basic` uses S, K and I on every symbol. `skip` covers a whole part with one K, `trim` also turns
`\x. f x` into `f`, `steer` adds B and C, and `bckw` adds W and does without S. `full` uses all
eight letters. `fitted` takes only the shortcuts whose letters are allowed, and does without S if
that isn't. A letter that isn't allowed is then spelled with those that are, as I is by `W K` above.
A `-` means that one couldn't be. A function that uses one with no string has `-` in every column.

## Fine points of the input

The first mistake in the file is reported with its line and column, and no sheet is printed.

A name has ASCII letters, digits, `_` and `'`, and a variable or a constant can't begin with a
capital. Letters may run together, as in `SKK`, but a letter and a name may not, so write `K x` and
not `Kx`.

A name can't come twice in one list of variables, whether that's before the `=` or in one inner
function. That goes for `_` too, which is an ordinary name. A new list may reuse a name, as in
`hide x = \x. x`.

Each function needs a name of its own. It can't have another function's or a constant's, or one
that's two or more allowed letters, such as `KI`. It may be named with one allowed letter only if
it's that letter's rule on the card, so `K a b = a` is fine, and `I x = S K K x` isn't. Any other
name is free, such as `If`, `K'`, or `T` while T isn't allowed.

A line, and any comment on it, ends at LF, CR LF, CR, a vertical tab, a form feed, U+0085, U+2028 or
U+2029. Each counts as one in line numbers. Any other white space, such as a no-break space, counts
as one space. A byte order mark that begins a line is passed over, and takes no column. Outside
comments, any other character that's neither printable ASCII nor `λ` is a mistake, as in
`line 2, column 9: U+200B can't be used here`.

## What's proved, and what's only tested

### Proved

The compiler proves these for every file that's accepted, and every choice of letters. They're about
runs that finish, so none says that the program never panics or runs out of memory.

- **A string does its function's work.** The string for `\x. body`, with `x` after it, rewrites to a
  string for the body. A string has only allowed letters and declared constants, and no variables.
  Where a body names a function above, the name stands for the same string as in the function's own
  exercise.
- **The kept string is the shortest that the methods found.** If S, K and I are allowed, and the
  textbook's translation into them has at most 500 symbols, a string is kept that's no longer.
- **An answer follows the rules.** It starts from the string and the parameters. Each step names an
  allowed letter, the leftmost whose rule fits, and changes only what that rule does. No rule fits
  the last line, and no other order of rewriting ends on a different one. If the body has no inner
  function and nothing to rewrite, the last line is that body, with strings for the functions that
  it names.
- **Names don't clash.** No two functions share a name, and none has that of a constant that's used.
  A function's name is made of allowed letters only if it's one letter, with that letter's rule.
- **No function is lost.** Each one that's read, unless it's given, is either on the sheet or in the
  list of those left off. It's on the sheet if its answer has at least one step, finishes within the
  step limit with no line of more than 500 symbols, and fits the page. If it doesn't fit, it's left
  off.
- **The suggestions are right.** A suggested page is the smallest that would do, and the suggested
  letters are just those that would help, as "When a function is left off" describes. If it's too
  large for any page, none that's at least the tutor's size would do.
- **The sheet shows what was worked out.** The `where`, `string` and `start` rows, an answer's steps
  and an exercise's last row each show the right line, which someone who knows the parameters can
  read in only one way. An answer ends with the names of just the functions that it should, in
  order. Each exercise and each answer is printed once, in order, and whole on one page, and no page
  is too long.

### Checked on every run

The program stops if one of these checks fails. Each recipe for spelling a letter is tried on x, y
and z before it's used, and it's proved that one which passes acts like its letter on any arguments.
The card and the instructions have to fit a page. Each line below the title has to be printable
ASCII, and within the page's width.

### Only tested

- **Reading the file.** Tests check where lines end and comments begin, and that each line is
  understood as the tutor meant it, with all of its parameters and any `given:`. They check that a
  constant is declared above its use, which other names are refused, and each mistake's place and
  wording. Every Unicode character is tried as a line's end, in a function, and on a line alone.
- **The methods.** Each is compared with a model for every choice of letters, and each spelling with
  the shortest that's known. Without S, K and I, the proofs would allow every method to give up.
- **The step limit and the reasons.** It's proved that the code which works out an answer refuses
  one that's over the limit. Only tests show that the sheet then leaves it off, that the tutor is
  told the true reason why a function makes no exercise, and how reasons and suggestions are worded.
  They also show that a letter is tried with the spellings that `--letters` would give it, and that
  the whole file is then still accepted.
- **The rest of the text.** Tests check the card, the instructions, the title, the headers, the
  headings with their numbers, the blanks, the order of `where` rows and the `--compare` table. They
  check that the backslash is explained just if an exercise shows one, and that the answers have
  pages of their own.
- **The command.** Tests check that it passes on its options, and writes the sheet to standard
  output and the reasons to standard error.

test/proofread.py shares no code with the program. For each choice of letters, it reads three sheets
of random functions as a careful student would. It checks each answer against the printed card, and
each string against a lambda calculus evaluator. It also works out for itself which of the kept
strings should be left off, and why.

## Finding your way in the code

Start at src/main.stet. Each module's first lines say what it's for, and a file goes through these:

1. `lines`, `reader` and `grammar` read the functions.
2. `expansions` fills in the functions that each one uses, `methods` finds its string, and
   `exercises` works out its answer.
3. `drafts` has that answer laid out by `blocks` and measured by `extents`, and `numbering` says
   whether it fits a page.
4. `selection` decides what goes on the sheet, `advice` finds what to suggest for the rest, and
   `reasons` has the wording. `criteria` says what they're proved to do.
5. `sheet` and `pages` print it.

A module's tests are in the .tests file beside it. src/command/ has the tests of the whole command,
by subject, and test/ has scripts that run the built program. To check a change, run
`stet prove --thorough` and then `stet test --thorough --scripts`. NOTES.md has the rules that must
always hold.
