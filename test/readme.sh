#!/bin/sh
# The examples in README.md run as shown. Each is an indented command after "$ ", and its output.
set -eu
project=$(dirname "$0")/..

mkdir out example
cp "$project"/example/*.csv example
printf '#!/bin/sh\nexec "$PROGRAM" "$@"\n' > out/shelfshift
chmod +x out/shelfshift

# A blank line is part of the output only if more of the output follows it.
awk '/^$/ { blanks = blanks "\n"; next }
  /^    / { printf "%s%s\n", (is_example ? blanks : ""), substr($0, 5) }
  { is_example = /^    /; blanks = "" }' "$project/README.md" > shown.txt

sed -n 's/^\$ //p' shown.txt > commands.txt
[ -s commands.txt ]
while IFS= read -r command; do
  printf '$ %s\n' "$command"
  sh -c "$command" < /dev/null 2>&1 || [ $? = 1 ]  # `check` exits with 1 for drift.
done < commands.txt > printed.txt

diff shown.txt printed.txt
