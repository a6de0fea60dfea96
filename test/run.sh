#!/bin/sh
# Tries the built program, $PROGRAM, in an empty folder.
set -eu

"$PROGRAM" --help | grep -q usage
"$PROGRAM" --help | grep -q -- '--study .*between rounds'

code=0
"$PROGRAM" --seed many 2> err || code=$?
[ "$code" = 2 ]
grep -q -- --seed err

# With no seed and no input, it starts some show and leaves politely.
"$PROGRAM" < /dev/null | grep -q 'You leave the studio'

# A 50 MB line and one that isn't UTF-8 are both turned away, and the show goes on.
{
  echo
  head -c 50000000 /dev/zero | tr '\0' x
  printf '\n\377\376\nvoice\r\nkipkin'
} | "$PROGRAM" --seed 7 > out
[ "$(grep -c 'Type a trait' out)" = 2 ]
grep -q 'Right! You win 10 points' out
