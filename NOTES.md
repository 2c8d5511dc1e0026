# Notes

## Open questions
- **May a function use a name that it doesn't bind?** SPEC.md says that the result has "only allowed
  letters" and none of the "bound variables". Such a name is refused, as it's usually a typing
  mistake, unless the tutor allows it on a `constants:` line. Then it stays in the result.
- **What does the student do?** SPEC.md doesn't say what the exercise is. Here the student puts the
  function's arguments after its string, and rewrites that until no rule fits.
- **What happens to an exercise that finishes, but doesn't fit on a page?** It's left off too. Its
  lines aren't wrapped, since an answer has one rewrite per line.

## Rules that must always hold
1. A string has only the letters that I allowed, and none of my function's variables.
2. A string does what my function does.
3. No method that was compared gave a shorter string than the one that's printed.
4. Each line of an answer follows from the last by one use of one rule on the card.
5. An exercise that doesn't finish within the step limit is left off, and I'm told why.
6. Nothing runs off the page, and no exercise or answer is split between two pages.
