#!/bin/sh
# Plans 270 km of shelving, and replays the printed worksheet against the input files.
set -eu
. "$(dirname "$0")/libraries.sh"

plan_and_replay() {
  "$PROGRAM" plan . > plan.txt
  "$PROGRAM" carts . > carts.txt
  "$PROGRAM" survey . > final.csv
  awk -f "$(dirname "$0")/replay.awk" \
    FS=, shelves.csv runs.csv survey.csv FS=' ' plan.txt carts.txt FS=, final.csv
}

write_national_library
plan_and_replay

set_enough_years 3
plan_and_replay

# The slow model can't plan a library this large, so this count was recorded from the program. It
# shows if a change to the search alters a large plan, or if the search fails its check and the full
# shift is used, which keeps none. It would be 2,926 if large areas took in one neighbor at a time.
recorded_kept=2849
awk -v recorded="$recorded_kept" '
  / (yes|no)$/ && $(NF - 1) != "-" && $(NF - 1) < 3 { short++ }
  / yes$/ { kept++ }
  END { if (short || kept != recorded) { print kept " runs are kept, and " short " are short"; exit 1 } }
' plan.txt
