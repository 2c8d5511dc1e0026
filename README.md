# Functions Without Variables

`combinators` turns small functions into strings of combinators, and prints them as pencil
exercises. A sheet is plain text: the rule card, the exercises with lines to fill in, and then the
worked answers on pages of their own. A form feed begins each new page.

Build it with `stet release -o out/combinators`. Then write one function on each line of a file:

```sh
cat > week1.txt <<'END'
# A comment begins with a hash.
twice f x = f (f x)
pair a b f = f a b
loop = (\x. x x) (\x. x x)

constants: times
square x = times x x
END
out/combinators week1.txt --letters BCKW --title "Week 1" > sheet.txt
```

That says `combinators: left off loop: it doesn't finish within 20 steps`, and the sheet's first
answer is:

```text
1. twice f x = f (f x)
   string  W B
    start  W B f x
   1 by W  B f f x
   2 by B  f (f x)
```

A name has ASCII letters, digits, `_` and `'`, and a variable or a constant can't begin with a
capital. `\x y. body` or `λx y. body` is an inner function. A function may also use the allowed
letters, and the names on a `constants:` line above it.

| Option | Default | |
|-|-|-|
| `--letters` | `SKI` | The allowed letters: any of B, C, I, K, M, S, T and W |
| `--steps` | 20 | The most rewrites that an exercise may take |
| `--width`, `--height` | 72, 60 | The page, in columns and lines |
| `--title` | Functions without variables | The top line of each page |
| `--compare` | | Print each method's length, and no sheet |

With no file, it reads standard input. It exits with 0 if it printed a sheet, 1 if the input has a
mistake or no exercise is left, 2 for a wrong option or an unreadable file, and 3 if output was lost.

## The methods

```text
$ out/combinators week1.txt --letters BCKW --compare
function  basic  skip  trim  steer  bckw  full  fitted  kept
twice        61    61    22      9     2     2       2  W B
pair        188    76    58      5     5     5       5  B C (C (W K))
loop         20    20    20     20     6     6       6  W (W K) (W (W K))
square       18    18     9      9     2     2       2  W times
```

`basic` uses S, K and I on every symbol. `skip` covers a whole part with one K, `trim` also turns
`\x. f x` into `f`, `steer` adds B and C, and `bckw` adds W and does without S. `full` uses all eight
letters, and `fitted` takes only the shortcuts whose letters are allowed. A letter that isn't allowed
is then spelled with those that are, as I is by `W K` above. A `-` means that one couldn't be.

## What's proved, and what's tested

Proved, for every function that's accepted and every choice of letters:
- An exercise's string has only allowed letters and constants, and no variables.
- Before any letter is spelled out, the string for `\x. body`, with `x` after it, rewrites to the
  string for the body. That holds for every method, and for inner functions.
- If any method gives a string, one is kept, and no method's is shorter.
- Each step of an answer uses the rule that it names, in one place, and that letter is allowed.
- An exercise's answer is within the step limit, and no rule fits its last line.
- When exercises and answers are dealt onto pages, each is whole, once and in order, and no page has
  more lines than its height.

Checked on every run: each exercise and answer fits the page's width and height before it's set.

Only tested:
- A spelled-out letter acts like the real one. Every spelling for every choice of letters is tried.
- Reading the file, choosing the leftmost rule, leaving off only what has to be, and turning strings
  and pages into text. test/proofread.py reads a sheet of random functions for each choice of
  letters. It checks each answer against the printed card alone, each string against a separate
  lambda calculus evaluator, and each page's size.
