#!/bin/sh
# With enough_years, 15,000 runs on 300,000 shelves are planned in seconds.
set -eu

# Takes a kind and a seed. Growth and fullness are random.
#   tall: every seventh shelf is tall, and a tenth of the runs need those.
#   adjustable: each shelf is set a little above its books.
#   jammed: like tall, but the shelves are full, half the runs don't grow, and an empty wing comes
#     first. Thousands of small areas join the one that has the wing.
write_library() {
  library="$*"
  awk -v kind="$1" -v x="$2" 'function pick(n) { x = x * 16807 % 2147483647; return x % n }
  BEGIN {
    print "shelf,width_mm,clearance_mm" > "shelves.csv"
    print "run,height_mm,growth_mm" > "runs.csv"
    print "shelf,run,length_mm" > "survey.csv"
    if (kind == "jammed") for (shelf = 0; shelf < 30000; shelf++) print "W" shelf ",900,400" > "shelves.csv"
    for (run = 0; run < 15000; run++) {
      height = kind == "adjustable" ? 200 + pick(130) : pick(10) ? 250 : 380
      books = 500 + pick(376)
      growth = pick(1000)
      if (kind == "jammed") { books = 875; growth *= pick(2) }
      print "R" run "," height "," growth > "runs.csv"
      for (shelf = 20 * run; shelf < 20 * run + 20; shelf++) {
        clearance = kind == "adjustable" ? height + 10 + pick(50) : shelf % 7 == 6 ? 400 : 300
        print "S" shelf ",900," clearance > "shelves.csv"
        if (height <= clearance) print "S" shelf ",R" run "," books > "survey.csv"
      }
    }
  }'
}

plan_with_years() {
  for years in "$@"; do
    printf 'setting,value\nenough_years,%s\n' "$years" > settings.csv
    timeout 30 "$PROGRAM" plan . > plan.txt \
      || { echo "$library, with $years years: no plan within 30 seconds"; exit 1; }
  done
}

write_library tall 5
plan_with_years 2 5 10 1000

write_library adjustable 7
plan_with_years 2 5 6 1000

write_library adjustable 2
plan_with_years 10

write_library jammed 1
plan_with_years 5 10 1000
