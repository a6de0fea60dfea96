#!/bin/sh
# Tries the built program, $PROGRAM, in an empty folder.
set -eu

"$PROGRAM" --help | grep -q usage

code=0
"$PROGRAM" --seed many 2> err || code=$?
[ "$code" = 2 ]
grep -q -- --seed err
