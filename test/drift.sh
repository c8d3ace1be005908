#!/bin/sh
# `check` agrees with the worksheet, well into a shift of 300,000 shelves.
set -eu
. "$(dirname "$0")/libraries.sh"

write_national_library
"$PROGRAM" carts . > carts.txt

# replay.sh checks that the worksheet's checkpoints expect what's really on the shelves.
cartload=$(awk '/^Cartload / { number = $2 + 0 } /^CHECKPOINT: / && ++seen == 1000 { print number }' carts.txt)
expected=$(awk '/^CHECKPOINT: / && ++seen == 1000 { print $7 }' carts.txt | tr -d ,)

"$PROGRAM" check . --after "$cartload" --measured $((expected + 50)) > verdict.txt
code=0
"$PROGRAM" check . --after "$cartload" --measured $((expected + 51)) > verdict.txt || code=$?
[ "$code" = 1 ] || { echo "expected drift, but got exit code $code: $(cat verdict.txt)"; exit 1; }
