#!/bin/sh
# Plans 270 km of shelving, and replays the printed worksheet against the input files.
set -eu

# Every seventh shelf is tall, and every tenth run needs those. Subjects are jammed or half empty.
# A few shelves are closed, alone or in pairs.
awk 'BEGIN {
  print "shelf,width_mm,clearance_mm,closed" > "shelves.csv"
  print "run,height_mm,growth_mm" > "runs.csv"
  print "shelf,run,length_mm" > "survey.csv"
  for (shelf = 0; shelf < 300000; shelf++) {
    run = int(shelf / 20)
    height = run % 10 == 3 ? 420 : 250
    clearance = shelf % 7 == 6 ? 450 : 300
    if (shelf % 20 == 0) print "R" run "," height "," run * 7919 % 1000 > "runs.csv"
    closed = shelf % 700 ~ /^(1|2|351)$/ ? "yes" : ""
    print "S" shelf ",900," clearance "," closed > "shelves.csv"
    if (height <= clearance) print "S" shelf ",R" run "," (run % 800 < 400 ? 900 : 450) > "survey.csv"
  }
}'

plan_and_replay() {
  "$PROGRAM" plan . > plan.txt
  "$PROGRAM" carts . > carts.txt
  "$PROGRAM" survey . > final.csv

  awk '
    function wrong(what) { print FILENAME ":" FNR ": " what; failed = 1; exit 1 }
    # Reads a cell such as "R1" or "R1 to R3" into first and last.
    function read_runs(cell,  names, count) {
      count = split(cell, names, " to ")
      first = place[names[1]]; last = place[names[count]]
      if (!first || !last) wrong(cell " is not a range of runs")
    }
    FNR == 1 { next }
    FILENAME == "shelves.csv" { width[$1] = $2; clearance[$1] = $3; order[$1] = FNR; shelf_at[FNR] = $1 }
    FILENAME == "shelves.csv" && $4 == "yes" { unlisted[$1] = 1 }
    FILENAME == "runs.csv" { place[$1] = ++runs; height[runs] = $2; if ($2 > tallest) tallest = $2 }
    FILENAME == "plan.txt" && $NF == "yes" { kept[place[$1]] = ++kept_count }
    FILENAME == "survey.csv" { load[$1] += $3; books[$2] += $3 }
    /^STRETCH / {
      if (unchecked) wrong("the last stretch ended without a checkpoint")
      done = 0
    }
    /^Cartload / {
      if (unchecked == 10 || (unchecked && done ~ /^[1248]$/)) wrong("a checkpoint is missing")
      cartload = $2 + 0; cart = 0; done++; unchecked++
    }
    /^CHECKPOINT: / {
      expected = $7; gsub(",", "", expected); held = 0
      for (at = order[$2]; at <= order[$4]; at++) held += load[shelf_at[at]]
      if (held != expected + 0) wrong("the shelves hold " held)
      if ($14 != 50) wrong("the tolerance is not 50 mm")
      if (from < order[$2] || from > order[$4] || to < order[$2] || to > order[$4]) {
        wrong("the shelves being worked on are left out")
      }
      print cartload, held > "checkpoints.txt"
      unchecked = 0
    }
    /^The shift isn.t finished/ { is_closing = 1 }
    /^\[ \]/ && is_closing {
      for (at = order[$3]; at <= order[$NF]; at++) {
        if (!(shelf_at[at] in unlisted) || load[shelf_at[at]]) wrong("not a closed, empty shelf")
        delete unlisted[shelf_at[at]]
      }
      next
    }
    /^\[ \]/ {
      cart += $3; load[$5] -= $3; load[$6] += $3; from = order[$5]; to = order[$6]
      if (cart > 2400) wrong("the cart is overloaded")
      if (load[$5] < 0) wrong("the books are not there")
      if (load[$6] > width[$6] - 25) wrong("there is no room, with the margin")
      if (load[$6] != $7) wrong("the shelf holds " load[$6])
      split($0, cells, /  +/)
      for (column = 6; column <= 7; column++) {  # Books, and then Allowed.
        if (cells[column] == "any") {
          if (tallest > clearance[$6]) wrong("the shelf is too low for some run")
          if (kept_count) wrong("a kept run is allowed")
          continue
        }
        read_runs(cells[column])
        for (at = first; at <= last; at++) {
          if (height[at] > clearance[$6]) wrong("the shelf is too low")
          if (at in kept) wrong("a kept run is moved or allowed")
        }
      }
    }
    FILENAME == "final.csv" { load[$1] -= $3; books[$2] -= $3 }
    END {
      if (failed) exit 1
      if (unchecked) wrong("the shift ended without a checkpoint")
      for (shelf in unlisted) wrong(shelf " is closed, and is not listed")
      for (shelf in load) if (load[shelf] != 0) wrong(shelf " does not end as planned")
      for (run in books) if (books[run] != 0) wrong(run " is not all accounted for")
    }
  ' FS=, shelves.csv runs.csv survey.csv FS=' ' plan.txt carts.txt FS=, final.csv
}

plan_and_replay

# `check` agrees with the worksheet, well into the shift.
set -- $(sed -n 1000p checkpoints.txt)
"$PROGRAM" check . --after "$1" --measured $(($2 + 50)) > verdict.txt
code=0
"$PROGRAM" check . --after "$1" --measured $(($2 + 51)) > verdict.txt || code=$?
[ "$code" = 1 ] || { echo "expected drift, but got exit code $code: $(cat verdict.txt)"; exit 1; }

# A team's sheet has its stretch as the whole worksheet does, even at the far end of the shift.
stretch_in() {
  awk -v wanted="$1" 'BEGIN { RS = "" } /^The shift isn.t finished/ { exit } /^STRETCH / { number = $2 }
    (number == "" || number == wanted) && !/^WAIT: /' "$2"
}
with_commas() { sed -E -e ':more' -e 's/([0-9])([0-9]{3}[ ,])/\1,\2/' -e 't more'; }
stretches=$(grep -c '^STRETCH ' carts.txt)
totals=$(awk '/^Cartload / { count++ } /^\[ \]/ && $4 == "mm" { books += $3 }
  END { printf "%d mm in %d cartloads\n", books, count }' carts.txt | with_commas)
for stretch in 1 "$stretches"; do
  "$PROGRAM" carts . --stretch "$stretch" > sheet.txt
  {
    echo "Sheet $stretch of $stretches, for a plan that moves $totals."
    echo "Don't begin unless every team's sheet has these same totals."
    stretch_in "$stretch" carts.txt
  } > expected.txt
  stretch_in "$stretch" sheet.txt | cmp - expected.txt
  [ "$(grep '^STRETCH ' sheet.txt | cut -d ' ' -f 2)" = "$stretch" ]
done

# With enough_years, planning still takes seconds. Sharing out each area again for every run that
# it takes in would take many minutes, most of all where the years are more than anyone can have.
for years in 0 5 1000; do
  printf 'setting,value\nenough_years,%s\n' "$years" > settings.csv
  timeout 30 "$PROGRAM" plan . > plan.txt
done

printf 'setting,value\nenough_years,3\n' > settings.csv
plan_and_replay
awk '/ (yes|no)$/ && $(NF - 1) != "-" && $(NF - 1) < 3 { short++ } / yes$/ { kept++ }
  END { if (short || kept != 2849) { print kept " runs are kept, and " short " are short"; exit 1 } }
' plan.txt
