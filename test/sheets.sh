#!/bin/sh
# A team's sheet has its stretch as the whole worksheet does, at either end of a shift of 300,000
# shelves.
set -eu
. "$(dirname "$0")/libraries.sh"

write_national_library
"$PROGRAM" carts . > carts.txt

# Prints a file's opening paragraphs and one stretch, without the waits or the closed shelves.
stretch_in() {
  awk -v wanted="$1" 'BEGIN { RS = "" } /^The shift isn.t finished/ { exit } /^STRETCH / { number = $2 }
    (number == "" || number == wanted) && !/^WAIT: /' "$2"
}

with_commas() { sed -E -e ':more' -e 's/([0-9])([0-9]{3}[ ,])/\1,\2/' -e 't more'; }

stretches=$(grep -c '^STRETCH ' carts.txt)
totals=$(awk '/^Cartload / { count++ } /^\[ \]/ && $4 == "mm" { books += $3 }
  END { printf "%d mm in %d cartloads\n", books, count }' carts.txt | with_commas)
for stretch in 1 "$stretches"; do
  "$PROGRAM" carts . --stretch "$stretch" > sheet.txt
  {
    echo "Sheet $stretch of $stretches, for a plan that moves $totals."
    echo "Don't begin unless every team's sheet has these same totals."
    stretch_in "$stretch" carts.txt
  } > expected.txt
  stretch_in "$stretch" sheet.txt | cmp - expected.txt
  [ "$(grep '^STRETCH ' sheet.txt | cut -d ' ' -f 2)" = "$stretch" ]
done
