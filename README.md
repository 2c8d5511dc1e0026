# Functions Without Variables

Turns small functions into strings of combinators, and prints them as pencil exercises.
