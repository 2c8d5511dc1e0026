# Reviews

## 2027-01-08, at f060712

**No bug found.** The gaps below are for the owner to decide.

### What was tried
- Odd text: byte order marks, each kind of line end, control characters, bad UTF-8, lines cut short,
  a function given twice, and names such as `0`, `_`, `given` and `constants`.
- Wrong options, odd titles, a link, a folder, closed streams, a full disk, and the program's own
  output piped into it.
- 1,500 random files of 28 functions that use each other. Each function was accounted for, each page
  kept to its size, and the names at each answer's end agreed with `--compare`. About 23,000 reasons
  were checked by running again with the suggested page, or with each extra letter. Only gap 2
  showed, 16 times.
- Church numerals, pairs and a factorial, with five choices of letters.
- Large input. 50,000 functions with a constant each took 4.5 s. The slowest was contrived, and took
  26 s with `--letters B`: 250 parameters, and 247 uses of a string of 498 constants.

### For the owner to decide, worst first
1. **Should a vertical tab or a form feed end a line?** Neither does, so a comment swallows the
   function after one, with no warning.
   `printf '# Week 1\vtwice f x = f (f x)\nsame x = x\n' | tmp/main` prints a sheet with only `same`,
   and so does `\f` in place of `\v`. NOTES.md says "one of Unicode's own line ends", and Unicode's
   line breaking rules count both. If that's what was meant, this is a bug.
2. **Should a suggested page always be enough?** Rule 5 in NOTES.md says so, but a later line
   excepts a function whose number changes. After eight exercises, add these two:
   ```text
   keep_the_first_one first second = first
   keep_the_last_one first second = second
   ```
   With `--width 40`, both "need a page that's 42 columns wide". With `--width 42`, the second has
   become number 10, and is left off again for want of 43.
3. **Should a letter be suggested if every method's string is over 500 symbols?** None is. With
   `--letters BKMT --width 132 --steps 40`, the numeral `n f x = f (f (… (f x)))` with sixteen `f`s
   in its body only gets "it needs a line of more than 500 symbols". Allowing S puts it on the sheet.
   NOTES.md promises a letter "if no method can write a function", which could be taken to cover it.
4. **Should the names at an answer's end cost it its place?** This is open in NOTES.md. Give
   `true`, `first`, `const`, `fst_of_two`, `keep_left`, `select_first` and `kestrel`, each as
   `x y = x`. Then the one-step `f = I K` is left off, since it needs 85 columns.
5. **Should a function be named if a parameter has its name?** This is open in NOTES.md too. After
   `a x y = x`, the answer to `f a = K` ends on `K`, where the ticket asks for `K = a`.
6. **Should a longer string be tried if the shortest makes no exercise?** After `constants: not`,
   `f x = not x` is left off with "there's nothing to rewrite", since its kept string is `not`.
   `basic` and `skip` each have a string of four symbols for it.
7. **May allowing another letter make a string longer?** `f x y = y x x` has 6 symbols with
   `--letters KST`, and 8 with `KSTC`. NOTES.md allows it, as "a shorter may exist".

### What README.md called proved
Each of these slips was made in a scratch copy, and `stet prove` still passed. The committed program
has none of them, and test/proofread.py has a check for each.
- `exercise_for` tries again with 500 steps if the step limit isn't enough. README.md said that an
  answer is within the limit, and that one which doesn't finish in time is left off.
- `exercise_for` turns each of `Exercise.new`'s reasons into "there's nothing to rewrite". README.md
  said that those reasons are true.
- The questions go on the answers' pages. README.md didn't list keeping them apart as only tested.

## 2027-01-09, at 894d30a

**No bug found.** This review looked where the one above didn't, and didn't try its gaps again.

### What was tried
- A separate model of the reader and the layout, which took only the kept strings from the program.
  On 12,000 files with one or two typing slips, the two agreed on each mistake's line and column,
  and on every exercise and answer of the 1,756 files that were accepted.
- Long answers, against the same model: 165 sheets of Church arithmetic, with up to 436 steps. Each
  was run again at one answer's exact steps, width and height, at one less of each, and on both
  sides of the height at which its blanks are double spaced.
- Choices of letters that should be enough, such as BCI for functions that use each variable once.
  With 15 such choices and 1,500 random functions each, every function got a string.
- A search for better spellings, among strings of up to five symbols, or seven with at most three
  different letters. No spelling is missing, and only M has a shorter one (gap 6).
- Ties. In all 3,873 functions of x, y and z with up to five symbols in the body, a model of the
  methods with all eight letters found no tied string that takes fewer steps than the first.
- Pipes that stall for 75 s, both blocking and not, a named pipe, a terminal, odd file names, wide
  characters in the title, and two files joined.
- Large input: 1,000 exercises with every limit at 500, a chain of 1,000 numerals, `--compare` on
  50,000 functions, 200,000 constants and 2,000,000 comments. None took over 2.5 s or 125 MB.
- README.md's first example on a release build. Also the 23 given cases, which all pass, but for the
  one that the last ticket replaced.

### For the owner to decide, worst first
1. **Should `_` be allowed twice as a parameter?** It's an ordinary name, and parameters stop at the
   first repeated one, as NOTES.md says. So a tutor who writes `third _ _ z = z` gets, with no
   warning, an exercise headed `third _ = \_. \z. z`. Its answer starts from `K (K I) _`, and ends
   on `K I` without reaching `z`. If `false x y = y` is above it, it ends on `K I = false`.
2. **Should the tutor be told why a given function has no string?** With these lines, the only
   reason is "it uses rev, which has no string":
   ```text
   given: rev a b c d e f g h i j k l = l k j i h g f e d c b a
   use x = rev x
   ```
   To be told that `rev` "needs a line of more than 500 symbols", the tutor has to take `given:`
   away. Rule 5 in NOTES.md says that a given function is never reported.
3. **Should the sheet say that an inner function may vanish?** It says "If one is left at the end of
   an exercise, it's in letters." But `f g = g (\y. g y)` ends on `g g`, which has no letters, and
   isn't the body. The answer is right, but nothing tells a student that `\y. g y` counts as `g`.
4. **Should bad UTF-8 be given a line and column?** `printf 'f x = x\n# caf\xe9\n' | tmp/main` says
   only "the input isn't UTF-8 text", though the byte is in a comment. NOTES.md says "The first
   mistake in the input is reported with its line and column", which could be taken to cover it.
5. **Should a mistake name a character that can't be seen?** These lines look right in an editor,
   and are refused. On a line of its own, either character is accepted.
   - `f x = x` with a no-break space after `f`, as when it's pasted from a web page, gets
     "line 1, column 2: expected a variable or '='".
   - Join two files, of which the second begins with a byte order mark and then a function. That
     line gets "column 1: expected a function's name", though each file is accepted alone.
6. **Should M get a shorter spelling?** With `--letters SKB`, `m x = x x` gets `S (S K K) (S K K)`,
   which has 7 symbols and takes 5 steps. `S (S B K) B` has 5 and takes 4. With `SKC`,
   `C (S (C C) K) C` has 6 against the same 7. README.md only promises the shortest "that's known".
