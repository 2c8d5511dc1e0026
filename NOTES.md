# Notes

## Open questions
- **May a function use a name that it doesn't bind?** SPEC.md says that the result has "only allowed
  letters" and none of the "bound variables". Such a name is refused, as it's usually a typing
  mistake, unless the tutor allows it on a `constants:` line. Then it stays in the result.
- **What does the student do?** SPEC.md doesn't say what the exercise is. Here the student puts the
  function's arguments after its string, and rewrites that until no rule fits.
- **What happens to an exercise that finishes, but doesn't fit on a page?** It's left off too. Its
  lines aren't wrapped, since an answer has one rewrite per line.
- **May a function be named with allowed letters?** It may, since `K x y = x` is a natural exercise.
  But in a body those are always the letters. After `T x y = x`, the T in `or p q = p T q` is the
  card's T, with no warning, and the sheet shows T with two meanings. Such a name could be refused.
- **May two functions share a name?** They may, so "left off f" doesn't say which f. The second
  could be refused.
- **May a constant reuse an earlier function's variable?** It may, so a name can be a variable in
  one exercise and a constant in another. The `constants:` line could be refused.

## Rules that must always hold
1. A string has only the letters that I allowed and constants that I declared. Nothing in it has the
   name of one of my function's variables.
2. A string does what my function does. Its answer starts from it and my function's parameters, and
   ends at my function's body if that has no inner function and nothing to rewrite.
3. The printed string is one of the methods', and no method gave a shorter one.
4. Each line of an answer follows from the last by one use of one rule on the card, for the leftmost
   letter whose rule fits.
5. An exercise that doesn't finish within the step limit is left off. One that finishes and fits is
   on the sheet. I'm told of each function that's left off, and why. A letter or a page that's
   suggested would put it on the sheet.
6. Nothing runs off the page, and no exercise or answer is split between two pages.
7. A printed line can be read in only one way.

## Other rules
- A string's length is its number of letters and constants. Brackets don't count. If methods tie,
  the first in `--compare`'s order wins. It's the shortest that they found, and a shorter may exist.
- Only the shortest string is tried against the step limit and the page.
- An exercise is also left off if no method can write it with the allowed letters, or if there's
  nothing to rewrite. Each one that's left off is named on standard error with the reason.
- If a function only needs a larger page, the reason gives its size, unless that's larger than any
  that can be chosen. If no method can write it, the reason gives each single extra letter that
  would put it on the sheet, with the same page and step limit. Both take it that it keeps its
  number.
- A page is 40 to 500 columns wide and 30 to 500 lines high, and the step limit is 1 to 500. A
  method gives up on a string of more than 500 symbols. A function of more than 500 characters, not
  counting spaces, is a mistake in the input.
- A line, and any comment on it, ends at LF, CR LF, CR or one of Unicode's own line ends.
- The first mistake in the input is reported with its line and column, and nothing is printed.
- A function can't use another function.
- A variable can't have the name of a constant that's declared above its function.
- Lambdas at the front of a function count as its parameters, up to the first repeated name.
- The card lists every allowed letter, in the tutor's order, even one that no answer uses.
- An exercise shows how many steps it takes, and its last line. The lines to fill in are double
  spaced, unless the exercise would then be too high for a page.
