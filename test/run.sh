#!/bin/sh
# Tests the output and exit codes of the built program, $PROGRAM. It runs in an empty folder.
set -eu

# Runs a command, saves what it prints in the files out and err, and checks its exit code.
expect_exit() {
  expected_code=$1
  shift
  code=0
  "$@" > out 2> err || code=$?
  if [ "$code" != "$expected_code" ]; then
    echo "$*: expected exit code $expected_code, but got $code: $(cat err)"
    exit 1
  fi
}

expect_text() {
  grep -qF -- "$2" "$1" || { echo "expected '$2' in $1, but got: $(cat "$1")"; exit 1; }
}

printf 'shelf,width_mm,clearance_mm\nA,900,300\nB,900,300\n' > shelves.csv
printf 'run,height_mm,growth_mm\nLaw,250,100\n' > runs.csv
printf 'shelf,run,length_mm\nA,Law,800\n' > survey.csv

expect_exit 0 "$PROGRAM" plan .
expect_text out '800 mm of books on 1,750 mm of usable shelving.'

expect_exit 2 "$PROGRAM" plan missing
expect_text err 'no such file or folder'

expect_exit 0 "$PROGRAM" --help
expect_text out usage
