#!/bin/sh
# Runs the built program, $PROGRAM, in an empty folder.
set -eu

printf 'a b = x\na c = y\n' > in
"$PROGRAM" in -o new/cards > printed
printf 'card-1.svg: 2 sentences\n2 sentences on 1 card\n' | diff - printed

# A link that has a card's name isn't followed or removed.
ln -s ../../in new/cards/card-2.svg
code=0
"$PROGRAM" in --out new/cards 2> printed || code=$?
test "$code" = 3
grep -q "card-2.svg wasn't made by this program" printed
test -L new/cards/card-2.svg

# The Inuktitut sample has a card for each topic, and nothing to warn of.
"$PROGRAM" "$(dirname "$0")/../samples/inuktitut.txt" -o sample > printed 2>&1
diff - printed <<END
card-1.svg: 12 sentences (The present)
card-2.svg: 12 sentences (Past and future)
card-3.svg: 9 sentences (ᐆᒪᔪᑦ Animals)
33 sentences on 3 cards
END
