# Functions Without Variables

`combinators` turns small functions into strings of combinators, and prints them as pencil
exercises. A sheet is plain text: the rule card, the exercises with lines to fill in, and then the
worked answers on pages of their own. A form feed begins each new page.

Build it with `stet release -o out/combinators`. Then write one function on each line of a file:

```sh
cat > week1.txt <<'END'
# A comment begins with a hash.
twice f x = f (f x)
pair a b f = f a b
loop = (\x. x x) (\x. x x)

constants: times
square x = times x x
END
out/combinators week1.txt --letters BCKW --title "Week 1" > sheet.txt
```

That says `combinators: left off loop: it doesn't finish within 20 steps`, and the sheet's first
answer is:

```text
1. twice f x = f (f x)
   string  W B
    start  W B f x
   1 by W  B f f x
   2 by B  f (f x)
```

A name has ASCII letters, digits, `_` and `'`, and a variable or a constant can't begin with a
capital. `\x y. body` or `λx y. body` is an inner function. A function may also use the allowed
letters, the names on a `constants:` line above it, and the functions above it. Letters may run
together, as in `SKK`, but a letter and a name may not, so write `K x` and not `Kx`.

A name can't come twice in one list of variables, whether that's before the `=` or in one inner
function. That goes for `_` too, which is an ordinary name. A new list may reuse a name, as in
`hide x = \x. x`.

Each function needs a name of its own. It can't have another function's or a constant's, or one
that's two or more allowed letters, such as `KI`. It may be named with one allowed letter only if
it's that letter's rule on the card, so `K a b = a` is fine, and `I x = S K K x` isn't.

A line, and any comment on it, ends at LF, CR LF, CR, a vertical tab, a form feed, U+0085, U+2028 or
U+2029. Each counts as one in line numbers. Any other white space, such as a no-break space, counts
as one space. A byte order mark that begins a line is passed over, and takes no column. Outside
comments, any other character that's neither printable ASCII nor `λ` is a mistake, as in
`line 2, column 9: U+200B can't be used here`.

| Option | Default | |
|-|-|-|
| `--letters` | `SKI` | The allowed letters: any of B, C, I, K, M, S, T and W |
| `--steps` | 20 | The most rewrites that an exercise may take |
| `--width`, `--height` | 72, 60 | The page, in columns and lines |
| `--title` | Functions without variables | The top line of each page |
| `--compare` | | Print each method's length, and no sheet |

With no file, it reads standard input. It exits with 0 if it printed a sheet, 1 if the input has a
mistake or no exercise is left, 2 for a wrong option or an unreadable file, and 3 if the sheet or
the list of those left off couldn't be written. A closed pipe, as after `| head`, ends it with 141.

## Using the functions above

A body may name any function on an earlier line, unless its name begins with a capital or a variable
has that name there. The name stands for that function's kept string. Put `given:` before a function
that's only there to be used, and it isn't set as an exercise.

```text
given: true x y = x
given: false x y = y
not p = p false true
```

With `--letters SKIBC`, the exercise and its answer both begin:

```text
1. not p = p false true
    where  false = K I
    where  true = K
   string  C (C I (K I)) K
```

A function that uses one with no string has none either, and is left off.

## The function that an answer ends on

If an answer's last line is the kept string of a function on an earlier line, that function's name
follows it. With `not_true = not true` after the three lines above, the answer ends:

```text
   3 by I  K (K I) K
   4 by K  K I = false
```

The exercise shows that line bare, so that students can work out which function they've reached. The
function may be given, an exercise or left off, and the body needn't use it. If several have that
string, each is named, in the order of their lines: `K I = zero = false`. A name is passed over if
it begins with a capital, or if it's one of the exercise's parameters.

The whole line has to be the string, symbol for symbol. `f (K I)` gets no name. Nor does `S K`,
although it does the same work as `K I`.

The names count toward the page's width. If they make the row too wide, the exercise is left off,
and the reason gives the page that it needs.

## The methods

```text
$ out/combinators week1.txt --letters BCKW --compare
function  basic  skip  trim  steer  bckw  full  fitted  kept
twice        61    61    22      9     2     2       2  W B
pair        188    76    58      5     5     5       5  B C (C (W K))
loop         20    20    20     20     6     6       6  W (W K) (W (W K))
square       18    18     9      9     2     2       2  W times
```

`basic` uses S, K and I on every symbol. `skip` covers a whole part with one K, `trim` also turns
`\x. f x` into `f`, `steer` adds B and C, and `bckw` adds W and does without S. `full` uses all eight
letters. `fitted` takes only the shortcuts whose letters are allowed, and does without S if that
isn't. A letter that isn't allowed is then spelled with those that are, as I is by `W K` above. A
`-` means that one couldn't be, or that the function uses one that has no string.

## What's proved, and what's tested

Proved, for every function that's accepted and every choice of letters. The proofs are about runs
that finish: none says that the program never panics or runs out of memory.

**The names**
- No two functions in an accepted file have the same name, and none has the name of a constant that
  any function uses.
- A function's name is made of allowed letters only if it's one letter, and the function's
  parameters and body are that letter's rule.

**Using other functions**
- A name in a body that isn't a variable there or a constant is that of a function above.
- It's replaced by that function's kept string, symbol for symbol, and nothing else in the body
  changes. That's the string of the function's own exercise too. Below, "the function" and its
  "body" have those strings in them.
- A function is left off for using one with no string only if it names that one, and it has none.

**The string**
- It has only allowed letters and the function's constants, and no variables. Each constant was read
  from a `constants:` line, and none has the name of one of the function's variables.
- As it's printed, it does the function's work: the string for `\x. body`, with `x` after it,
  rewrites to a string for the body. The same goes for each inner function.
- It's one of the methods' strings, and no method's is shorter. If methods tie, the first wins. If
  any method gives a string, one is kept.
- If S, K and I are allowed, and the textbook's translation into them has at most 500 symbols, a
  string is kept, and it's no longer than that one.

**The answer**
- It starts from the string, followed by the function's parameters.
- Each step uses the rule of the leftmost letter whose rule fits, and changes nothing else. It names
  that letter, which is an allowed one. A student who does the same writes the same lines.
- No rule fits its last line, and no other order of rewriting ends on a different line.
- If the function's body has no inner function and nothing to rewrite, the last line is that body.
- A function that's named at its end is on an earlier line, and its kept string is exactly the last
  line. Every such function is named, in order, unless its name begins with a capital or is one of
  the parameters.

**What's on the sheet**
- There's one function for each line, apart from blank lines, comments and `constants:` lines.
  Finding the lines, and telling those kinds apart, is only tested.
- A given function takes no number, and is neither an exercise nor left off. Each other function is
  either on the sheet or in the list of those that are left off, by name.
- A function that isn't given is on the sheet if its answer has at least one step, finishes within
  the step limit with no line of more than 500 symbols, and fits a page, with its `where` rows and
  the names at its end. One that doesn't fit is left off.
- The code that works out an answer refuses one that's over the step limit. If it says that there's
  no string, nothing to rewrite or too many steps, that's true. It's only tested that the sheet then
  leaves off an answer that's over the limit, and that the tutor is given the same reason.
- A suggested page puts the function on the sheet, under the number that it would have there. It's
  the narrowest and the lowest that does, of the pages that are at least as wide and as high as the
  tutor's. If the reason is "too large for any page", none of those would do.
- After the reasons "no method can write it" and "it uses …, which has no string", each letter that
  would help is suggested, and no other. A letter helps if allowing it would put the function on the
  sheet, and make no name in the file clash with the letters. No other reason suggests a letter,
  even if one would help, as it may if every method's string has more than 500 symbols.

**The text**
- An answer's `string`, `start` and step rows show the lines that were worked out. So do an
  exercise's `string`, `start` and last rows. Someone who knows the function's parameters can read
  each in only one way.
- An answer's last row goes on with ` = ` and a name for each function that it ends on. None of
  those other rows has anything more.
- Below its heading, an exercise or an answer has a `where` row for each function that the body
  names, which shows the string that the name stands for.
- Each exercise and each answer is printed once, in order, and whole on one page. No page has more
  lines than its height.

Checked on every run, which stops the program if a check fails:
- Each recipe for spelling a letter is tried on x, y and z before it's used. It's proved that one
  which passes acts like its letter on any arguments.
- The card and the instructions fit a page, and each line below the title is printable ASCII and
  within the page's width.

Only tested:
- Reading the file: where its lines end and its comments begin, that a line is understood as the
  function or the constants that the tutor meant, whether it's given, and that a constant is
  declared above its use. Every Unicode character is tried as a line's end, inside a function, and
  on a line of its own.
- That every variable before the `=` is a parameter, and so is in the start line.
- That a constant that nothing uses can't have a function's name either, that no other name is
  refused, and which mistake is reported, with its place and wording.
- That `where` rows come once each and in order of first use, and that a reason names the first
  function with no string in that order.
- That the methods other than `trim` make the moves described above and give up only when they must.
  Each is compared with a model, for every choice of letters. Without S, K and I, the proofs would
  allow every method to give up.
- That a letter gets the shortest spelling that's known, for every choice of letters.
- The rest of the text: the card, the instructions, the title's width, the headers, the blanks to
  fill in, each exercise's heading with its number and function, and the `--compare` table. Also
  that the backslash is explained just if an exercise shows one, and that the answers are on pages
  of their own.
- The wording of the reasons, and the one about 500 symbols. Also that a suggested letter is tried
  with the spellings that `--letters` would give it, and that the whole file is then still accepted.
- That the command passes on the letters, the step limit and the page that it was given, and writes
  the sheet to standard output and those left off to standard error.

test/proofread.py shares no code with the program, and reads three sheets of random functions for
each choice of letters. On one of them the functions use each other, and on another many share a
string. It checks each answer against the printed card alone, each string against a lambda calculus
evaluator, each heading against the input, each `where` row and the names at each answer's end
against `--compare`, and each page's size. It also works out for itself which of the kept strings
should be left off and why, and the lengths that `basic`, `skip` and `trim` should give if S, K and
I are allowed.
