#!/bin/sh
set -e

# Runs long jobs whose host fails now and then. The program itself fails if one is too slow.
folder=$(mktemp -d)
trap 'cat "$folder/output"; rm -r "$folder"' EXIT
stet build bench/failing_host.stet -o "$folder/failing_host" > "$folder/output"
"$folder/failing_host" > "$folder/output"

clean="Totals { total: 37320873295, fees: 1192217250, repairs: 0, pauses: 0 } after 4999 failures"
grep -qx "clean feed: $clean" "$folder/output"
grep -qx "clean feed in slices: $clean" "$folder/output"
grep -qx "good feed: Totals { total: 37341159002, fees: 1192216750, repairs: 50000, pauses: 36 } after 499999 failures" "$folder/output"
grep -qx "example: 20000000 after 20000000 failures" "$folder/output"
