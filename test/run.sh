#!/bin/sh
# Tries the built program, $PROGRAM, in an empty folder.
set -eu

"$PROGRAM" --help | grep -q usage
"$PROGRAM" --help | grep -q -- '--study .*between rounds'
"$PROGRAM" --help | grep -q -- '--guest .*creature 15'
"$PROGRAM" --help | grep -q 'no spaces'

code=0
"$PROGRAM" --seed many 2> err || code=$?
[ "$code" = 2 ]
grep -q -- --seed err

# However odd or long a guest is, it's refused in one line.
words=moss,fog,gong,fan,boots,rolling
long=$(head -c 100000 /dev/zero | tr '\0' x)
for guest in '' "$long,$words" "Ace,$long$words" "$(printf 'A\nce'),$words" \
  "$(printf 'Ace\377'),$words"; do
  code=0
  "$PROGRAM" --guest "$guest" < /dev/null > out 2> err || code=$?
  [ "$code" = 2 ]
  [ ! -s out ]
  [ "$(wc -l < err)" -eq 1 ]
  grep -q -- --guest err
done

# With no seed and no input, it starts some show and leaves politely.
"$PROGRAM" < /dev/null | grep -q 'You leave the studio'

# With no seed, a guest always gets a show. Some 6 in 300 seeds would clash with it.
for _ in $(seq 300); do
  "$PROGRAM" --guest "Wuzzle,$words" < /dev/null > out
  grep -q "Tonight's guest is the Wuzzle" out
done

# A 50 MB line and one that isn't UTF-8 are both turned away, and the show goes on.
{
  echo
  head -c 50000000 /dev/zero | tr '\0' x
  printf '\n\377\376\nvoice\r\nkipkin'
} | "$PROGRAM" --seed 7 > out
[ "$(grep -c 'Type a trait' out)" = 2 ]
grep -q 'Right! You win 10 points' out
