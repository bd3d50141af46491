#!/bin/sh
# Runs the built program, $PROGRAM, in an empty folder.
set -eu

printf 'a b = x\na c = y\n' > in
test "$("$PROGRAM" in)" = "2 sentences"
