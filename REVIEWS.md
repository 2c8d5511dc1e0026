# Reviews

## 2027-01-08, at f060712

**No bug found.** The gaps below are for the owner to decide.

### What was tried
- Odd text: byte order marks, each kind of line end, control characters, bad UTF-8, lines cut short,
  a function given twice, and names such as `0`, `_`, `given` and `constants`.
- Wrong options, odd titles, a link, a folder, closed streams, a full disk, and the program's own
  output piped into it.
- 1,500 random files of 28 functions that use each other. Each function was accounted for, each page
  kept to its size, and the names at each answer's end agreed with `--compare`. About 23,000 reasons
  were checked by running again with the suggested page, or with each extra letter. Only gap 2
  showed, 16 times.
- Church numerals, pairs and a factorial, with five choices of letters.
- Large input. 50,000 functions with a constant each took 4.5 s. The slowest was contrived, and took
  26 s with `--letters B`: 250 parameters, and 247 uses of a string of 498 constants.

### For the owner to decide, worst first
1. **Should a vertical tab or a form feed end a line?** Neither does, so a comment swallows the
   function after one, with no warning.
   `printf '# Week 1\vtwice f x = f (f x)\nsame x = x\n' | tmp/main` prints a sheet with only `same`,
   and so does `\f` in place of `\v`. NOTES.md says "one of Unicode's own line ends", and Unicode's
   line breaking rules count both. If that's what was meant, this is a bug.
2. **Should a suggested page always be enough?** Rule 5 in NOTES.md says so, but a later line
   excepts a function whose number changes. After eight exercises, add these two:
   ```text
   keep_the_first_one first second = first
   keep_the_last_one first second = second
   ```
   With `--width 40`, both "need a page that's 42 columns wide". With `--width 42`, the second has
   become number 10, and is left off again for want of 43.
3. **Should a letter be suggested if every method's string is over 500 symbols?** None is. With
   `--letters BKMT --width 132 --steps 40`, the numeral `n f x = f (f (… (f x)))` with sixteen `f`s
   in its body only gets "it needs a line of more than 500 symbols". Allowing S puts it on the sheet.
   NOTES.md promises a letter "if no method can write a function", which could be taken to cover it.
4. **Should the names at an answer's end cost it its place?** This is open in NOTES.md. Give
   `true`, `first`, `const`, `fst_of_two`, `keep_left`, `select_first` and `kestrel`, each as
   `x y = x`. Then the one-step `f = I K` is left off, since it needs 85 columns.
5. **Should a function be named if a parameter has its name?** This is open in NOTES.md too. After
   `a x y = x`, the answer to `f a = K` ends on `K`, where the ticket asks for `K = a`.
6. **Should a longer string be tried if the shortest makes no exercise?** After `constants: not`,
   `f x = not x` is left off with "there's nothing to rewrite", since its kept string is `not`.
   `basic` and `skip` each have a string of four symbols for it.
7. **May allowing another letter make a string longer?** `f x y = y x x` has 6 symbols with
   `--letters KST`, and 8 with `KSTC`. NOTES.md allows it, as "a shorter may exist".

### What README.md called proved
Each of these slips was made in a scratch copy, and `stet prove` still passed. The committed program
has none of them, and test/proofread.py has a check for each.
- `exercise_for` tries again with 500 steps if the step limit isn't enough. README.md said that an
  answer is within the limit, and that one which doesn't finish in time is left off.
- `exercise_for` turns each of `Exercise.new`'s reasons into "there's nothing to rewrite". README.md
  said that those reasons are true.
- The questions go on the answers' pages. README.md didn't list keeping them apart as only tested.
