# Follows a printed worksheet, and checks each row and checkpoint against the library's files, the
# printed plan and the final survey. replay.sh gives it those files.
function wrong(what) { print FILENAME ":" FNR ": " what; failed = 1; exit 1 }
# Reads a cell such as "R1" or "R1 to R3" into first and last.
function read_runs(cell,  names, count) {
  count = split(cell, names, " to ")
  first = place[names[1]]; last = place[names[count]]
  if (!first || !last) wrong(cell " is not a range of runs")
}
FNR == 1 { next }
FILENAME == "shelves.csv" { width[$1] = $2; clearance[$1] = $3; order[$1] = FNR; shelf_at[FNR] = $1 }
FILENAME == "shelves.csv" && $4 == "yes" { unlisted[$1] = 1 }
FILENAME == "runs.csv" { place[$1] = ++runs; height[runs] = $2; if ($2 > tallest) tallest = $2 }
FILENAME == "plan.txt" && $NF == "yes" { kept[place[$1]] = ++kept_count }
FILENAME == "survey.csv" { load[$1] += $3; books[$2] += $3 }
/^STRETCH / {
  if (unchecked) wrong("the last stretch ended without a checkpoint")
  done = 0
}
/^Cartload / {
  if (unchecked == 10 || (unchecked && done ~ /^[1248]$/)) wrong("a checkpoint is missing")
  cart = 0; done++; unchecked++
}
/^CHECKPOINT: / {
  expected = $7; gsub(",", "", expected); held = 0
  for (at = order[$2]; at <= order[$4]; at++) held += load[shelf_at[at]]
  if (held != expected + 0) wrong("the shelves hold " held)
  if ($14 != 50) wrong("the tolerance is not 50 mm")
  if (from < order[$2] || from > order[$4] || to < order[$2] || to > order[$4]) {
    wrong("the shelves being worked on are left out")
  }
  unchecked = 0
}
/^The shift isn.t finished/ { is_closing = 1 }
/^\[ \]/ && is_closing {
  for (at = order[$3]; at <= order[$NF]; at++) {
    if (!(shelf_at[at] in unlisted) || load[shelf_at[at]]) wrong("not a closed, empty shelf")
    delete unlisted[shelf_at[at]]
  }
  next
}
/^\[ \]/ {
  cart += $3; load[$5] -= $3; load[$6] += $3; from = order[$5]; to = order[$6]
  if (cart > 2400) wrong("the cart is overloaded")
  if (load[$5] < 0) wrong("the books are not there")
  if (load[$6] > width[$6] - 25) wrong("there is no room, with the margin")
  if (load[$6] != $7) wrong("the shelf holds " load[$6])
  split($0, cells, /  +/)
  for (column = 6; column <= 7; column++) {  # Books, and then Allowed.
    if (cells[column] == "any") {
      if (tallest > clearance[$6]) wrong("the shelf is too low for some run")
      if (kept_count) wrong("a kept run is allowed")
      continue
    }
    read_runs(cells[column])
    for (at = first; at <= last; at++) {
      if (height[at] > clearance[$6]) wrong("the shelf is too low")
      if (at in kept) wrong("a kept run is moved or allowed")
    }
  }
}
FILENAME == "final.csv" { load[$1] -= $3; books[$2] -= $3 }
END {
  if (failed) exit 1
  if (unchecked) wrong("the shift ended without a checkpoint")
  for (shelf in unlisted) wrong(shelf " is closed, and is not listed")
  for (shelf in load) if (load[shelf] != 0) wrong(shelf " does not end as planned")
  for (run in books) if (books[run] != 0) wrong(run " is not all accounted for")
}
