# Notes

## Open questions
None.

## Rules that must always hold
1. A string has only the letters that I allowed and constants that I declared. Nothing in it has the
   name of one of my function's variables.
2. A string does what my function does, with each function's name standing for the string in its
   `where` row. Its answer starts from it and my function's parameters, which include every variable
   before my `=`. It ends at my function's body if that has no inner function and nothing to
   rewrite.
3. A function has one string, which is the same in its exercise, in every `where` row and in
   `--compare`. It's one of the methods', and no method gave a shorter one.
4. Each method makes the moves that README.md gives it, and a letter that isn't allowed is spelled
   with those that are.
5. Each line of an answer follows from the last by one use of one rule on the card, for the leftmost
   letter whose rule fits.
6. A function that's named at the end of an answer is on an earlier line, and its kept string is
   exactly that answer's last line.
7. Every function that I wrote is read, or I'm told the line and column of a mistake.
8. An exercise that doesn't finish within the step limit is left off. One that finishes and fits is
   on the sheet. I'm told of each function that's left off, and why. A given function is no
   exercise, and is never reported as left off.
9. If I run again with a suggested page or letter, my file is still accepted, and that function is
   on the sheet.
10. Nothing runs off the page, and no exercise or answer is split between two pages.
11. A printed line can be read in only one way. On a sheet, a function's name belongs to that
    function alone, except where a variable of that name can be used. A letter on the card has only
    the card's rule.
12. A sheet explains the backslash just if one of its exercises shows one.

## Other rules
- A line is blank if, apart from its comment, it has only white space and the characters of no width
  U+200B to U+200D, U+2060 and U+FEFF. Only one byte order mark is passed over at the start of any
  other line, and a second is a character that can't be used.
- A function of more than 500 characters is a mistake. Spaces and `given:` don't count, and nor do
  the strings of the functions that it names.
- A constant can't have the name of a function above it, and a variable can't have the name of a
  constant above it. A constant may reuse an earlier function's variable.
- Neither `--compare` nor `given:` excuses a mistake. One about a name is reported where that name
  begins. Input that isn't UTF-8 is reported ahead of all other mistakes, at its first bad byte,
  even in a comment. Within a line, they're reported in this order:
  1. A character that can't be used.
  2. A function that's too long.
  3. A function's name that's already taken, even by a function that would be left off.
  4. A function's name that's two or more allowed letters.
  5. Any other mistake, from left to right, such as a repeated variable or a constant with a
     function's name.
  6. A function that's named with an allowed letter, and has another rule.
- Lambdas at the front of a function count as its parameters, up to the first that reuses a name.
- Where a body names a function, each method gives what it would if that function's kept string had
  been typed there in brackets.
- A method gives up on a string of more than 500 symbols, and `--compare` then shows `>500`.
- Only the kept string is tried against the step limit and the page.
- The card lists every allowed letter, in the tutor's order, even one that no answer uses.
- An exercise shows how many steps it takes, and its last line. The lines to fill in are double
  spaced, unless the exercise would then be too high for a page.
