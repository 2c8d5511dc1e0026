#!/bin/sh
# Runs the built program, $PROGRAM, on the largest page and the longest functions that it accepts,
# on long files, and with a full disk.
set -eu

repeat() { yes "$1" | head -n "$2" | tr -d '\n'; }

{
  echo "constants: c"
  echo "long x y = $(repeat 'y x ' 246)"
  echo "deep x = $(repeat 'x (' 164)x$(repeat ')' 164)"
  echo "brackets x = $(repeat '(' 244)x$(repeat ')' 244)"
  printf '%s\n' "many = $(repeat '\a b d e f g h i j k l m n o p q r s t u v w x y z 0 1 2. ' 16)x"
  echo "wide $(seq -f 'v%g' 70 | tr '\n' ' ')= $(seq -f 'v%g' 70 -1 1 | tr '\n' ' ')"
  echo "slow = $(repeat 'I ' 240)c"
  printf '%s\n' 'loop = (\x. x x) (\x. x x)'
  echo "grow = M (B (c c c c) M)"
} > functions

"$PROGRAM" functions --letters BCIKMSTW --width 500 --height 500 --steps 500 > sheet 2> left_off
grep -qF '240 by I  c' sheet
grep -qF "left off loop: it doesn't finish within 500 steps" left_off
grep -qF 'left off wide: it needs a line of more than 500 symbols' left_off

# With these letters, some functions are tried again to find a letter that would help.
"$PROGRAM" functions --letters IMB --width 500 --height 500 --steps 500 > sheet 2> left_off
grep -qF 'left off many: no method can write it' left_off

# In a long file, K would put the first nine on the sheet, and make the rest a column too wide.
seq -f 'g%028g x y = x' 20000 > many
exit_code=0
"$PROGRAM" many --letters I --width 40 > sheet 2> left_off || exit_code=$?
[ "$exit_code" = 1 ]
[ "$(grep -c 'no method can write it' left_off)" = 20000 ]
[ "$(grep -c 'allowing K would do' left_off)" = 9 ]

# Each is told a page with room for the number that it would have there, from 1 to 100,000.
seq -f 'g%040g x = x' 100000 > wide
exit_code=0
timeout 20 "$PROGRAM" wide --width 40 > sheet 2> left_off || exit_code=$?
[ "$exit_code" = 1 ]
[ "$(grep -o '[0-9]* columns' left_off | uniq -c | awk '{ printf "%s:%s ", $2, $1 }')" \
  = '50:9 51:90 52:900 53:9000 54:90000 55:1 ' ]

# Each function uses the one before it twice. The strings soon get too long, with any extra letter.
{
  echo 'f0 x y = x'
  seq 20000 | awk '{ print "f" $1 " = f" $1 - 1 " f" $1 - 1 }'
} > chain

timeout 20 "$PROGRAM" chain --letters K > sheet 2> left_off
grep -qF 'where  f1 = K K' sheet
grep -qxF 'combinators: left off f20000: it uses f19999, which has no string' left_off
timeout 20 "$PROGRAM" chain --compare | tail -n 1 | tr -s ' ' | grep -qxF 'f20000 - - - - - - - -'

# Each of 20,000 answers ends on the string of 20,000 functions, or on that of just one.
{
  seq -f 'given: k%g x y = x' 20000
  seq -f 'f%g = I (\x y. x)' 20000
  seq 20000 | awk '{ print "constants: c" $1 "\ngiven: a" $1 " = c" $1 "\nb" $1 " = I c" $1 }'
} > alike

timeout 60 "$PROGRAM" alike --width 500 > sheet 2> left_off
[ "$(grep -c "it's too large for any page" left_off)" = 20000 ]
[ "$(grep -c '1 by I  c\([0-9]*\) = a\1$' sheet)" = 20000 ]

# K would give those answers a string, but no page would hold their names.
timeout 60 "$PROGRAM" alike --letters I --width 500 > sheet 2> left_off
[ "$(grep -c 'no method can write it with these letters$' left_off)" = 20000 ]

# The longest string, named as often as a line allows.
{
  echo "constants: c"
  echo "given: a = $(repeat 'c ' 498)"
  echo "f x = $(repeat 'a ' 496)x"
  echo "same x = x"
} > uses

"$PROGRAM" uses > sheet 2> left_off
grep -qF 'left off f: it needs a line of more than 500 symbols' left_off

# The exit code says if the sheet was lost, or the list of those left off it.
exit_code=0
"$PROGRAM" functions --letters BCIKMSTW --width 500 > /dev/full 2> left_off || exit_code=$?
[ "$exit_code" = 3 ]

exit_code=0
"$PROGRAM" functions --letters BCIKMSTW --width 500 > sheet 2> /dev/full || exit_code=$?
[ "$exit_code" = 3 ]
grep -qF '1. brackets x = x' sheet
