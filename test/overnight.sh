#!/bin/sh
set -e

# Runs the built demo on ten million records, and repairs record nine million.
folder=$(mktemp -d)
trap 'rm -r "$folder"' EXIT
stet build demo/main.stet -o "$folder/demo"
echo "1 4200" | "$folder/demo" > "$folder/output"
cat "$folder/output"

grep -qx "Paused by malformed record (9000000)" "$folder/output"
grep -qx "  with blanks = 9000" "$folder/output"

# Whole, the records add up to 505,000,000. The 10,000 blank ones and the malformed one would each
# be worth 1.
grep -qx "The total is 504,994,199." "$folder/output"
