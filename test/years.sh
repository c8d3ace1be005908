#!/bin/sh
# With enough_years, 15,000 runs on 300,000 shelves are planned in seconds. Sharing out each area
# again for every run that it takes in would take many minutes, most of all where the years are
# more than anyone can have.
set -eu
. "$(dirname "$0")/libraries.sh"

plan_with_years() {
  for years in "$@"; do
    set_enough_years "$years"
    timeout 30 "$PROGRAM" plan . > plan.txt \
      || { echo "$library, with $years years: no plan within 30 seconds"; exit 1; }
  done
}

write_national_library
plan_with_years 0 5 1000

write_random_library tall 5
plan_with_years 2 5 10 1000

write_random_library adjustable 7
plan_with_years 2 5 6 1000

write_random_library adjustable 2
plan_with_years 10

write_random_library jammed 1
plan_with_years 5 10 1000
