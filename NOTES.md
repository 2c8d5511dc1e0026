# Notes

## Open questions
None.

## Rules that must always hold
1. A string has only the letters that I allowed and constants that I declared. Nothing in it has the
   name of one of my function's variables.
2. A string does what my function does, with each function's name standing for the string in its
   `where` row. Its answer starts from it and my function's parameters, and ends at my function's
   body if that has no inner function and nothing to rewrite.
3. The printed string is one of the methods', and no method gave a shorter one.
4. Each line of an answer follows from the last by one use of one rule on the card, for the leftmost
   letter whose rule fits.
5. An exercise that doesn't finish within the step limit is left off. One that finishes and fits is
   on the sheet. I'm told of each function that's left off, and why. If I run again with a
   suggested page, that function is on the sheet. If I allow a letter that's suggested, my file is
   still accepted, and that function is on the sheet. A given function is no exercise, and is never
   reported as left off.
6. Nothing runs off the page, and no exercise or answer is split between two pages.
7. A printed line can be read in only one way.
8. On a sheet, a function's name belongs to that function alone, except where a variable of that
   name can be used. A letter on the card has only the card's rule.
9. Each method makes the moves that README.md gives it, and a letter that isn't allowed is spelled
   with those that are.
10. A sheet explains the backslash just if one of its exercises shows one.
11. A function has one string. Every `where` row that names it shows the same one as its own
    exercise and `--compare`.
12. A function that's named at the end of an answer is on an earlier line, and its kept string is
    exactly that answer's last line.
13. Every function that I wrote is read, or I'm told the line and column of a mistake.
14. Every variable before my `=` is in its exercise's start line.

## Other rules
- The student rewrites the string, followed by the function's arguments, until no rule fits.
- An exercise that doesn't fit a page is left off. Its lines aren't wrapped.
- A string's length is its number of letters and constants. Brackets don't count. If methods tie,
  the first in `--compare`'s order wins. It's the shortest that they found, and a shorter may exist.
- Only the shortest string is tried against the step limit and the page.
- An exercise is also left off if no method can write it with the allowed letters, or if there's
  nothing to rewrite. Each one that's left off is named on standard error with the reason.
- If a function only needs a larger page, the reason gives the smallest, no narrower or lower than
  the tutor's, on which it's on the sheet under the number that it would then have. So one that's
  too high may be told a width as well. If there's no such page, it's "too large for any page".
- If a body names a function that has no kept string, its own function has none either. The reason
  names the first such function in the body, and `--compare` shows `-` in all of its cells.
- After that reason, or if no method can write a function, the reason gives each single extra letter
  that would put it on the sheet. That's with the same page and step limit, with the strings that
  the functions above would then have, and under the number that it would then have. A letter isn't
  given if allowing it would make any name in the file a mistake.
- A page is 40 to 500 columns wide and 30 to 500 lines high, and the step limit is 1 to 500. A
  method gives up on a string of more than 500 symbols. A function of more than 500 characters, not
  counting spaces, is a mistake in the input. `given:` doesn't count, and nor do the strings of the
  functions it names.
- The first mistake in the input is reported with its line and column, and nothing is printed.
- Input that isn't UTF-8 is reported at its first bad byte, ahead of all other mistakes, even if
  that byte is in a comment.
- A character that can't be used is reported ahead of its line's other mistakes. A second byte order
  mark at the start of a line is such a character.
- A line is blank if, apart from its comment, it has only white space and the characters of no width
  U+200B to U+200D, U+2060 and U+FEFF.
- Three kinds of function name are mistakes, with or without `--compare` or `given:`, and are
  reported where the name begins. Any other name is free, such as `If`, `K'`, or `T` while T isn't
  allowed.
  1. The name of an earlier function, even one that would be left off, or of a constant that's
     declared above. This is checked first.
  2. Two or more capitals that are all allowed letters.
  3. One allowed letter, unless the parameters and the body are just that letter's rule on the card,
     whatever the variables are called.
- A mistake in the rest of the line is reported ahead of the third kind, but not the first two. A
  function that's too long is reported ahead of all three.
- A constant can't have the name of a function above it. That's reported where the name begins,
  ahead of what follows it on the line.
- A body may name any function on an earlier line, even one that's left off or given, unless the
  name begins with a capital. Each method gives what it would if that function's kept string had
  been typed there in brackets. Any other name that a body doesn't bind needs a `constants:` line.
- A variable may have a function's name. Wherever that variable can be used, the name means it.
- An exercise and its answer have a `where` row for each function that the body itself names, in
  order of first use. These rows count toward fitting the page, and toward a suggested page.
- An answer's last row ends with ` = ` and the name of each function on an earlier line whose kept
  string is that whole line, in the order of their lines. It may be given, an exercise or left off,
  and needn't be used. A name that begins with a capital, or is a parameter's, is passed over. So
  after `a x y = x`, the answer to `f a = K` ends on a bare `K`.
- Those names count toward fitting the page, and toward a suggested page or letter. None is dropped
  or wrapped to make room, so an exercise that would fit without them may be left off. They bring no
  `where` row, and no other row has them, in the answer or the exercise.
- A given function takes no number, and shows on the sheet only in `where` rows and at the ends of
  answers. `--compare` lists it like any other.
- A word that runs a letter into a name, such as `Kx`, is a mistake in a body.
- A variable can't have the name of a constant that's declared above its function. A constant may
  reuse an earlier function's variable.
- A name that comes twice in one list of variables is reported where the second begins, ahead of
  what follows it on the line.
- Lambdas at the front of a function count as its parameters, up to the first that reuses a name.
- The card lists every allowed letter, in the tutor's order, even one that no answer uses.
- An exercise shows how many steps it takes, and its last line. The lines to fill in are double
  spaced, unless the exercise would then be too high for a page.
