#!/bin/sh
set -e

# Runs the benchmark's 50 million records on both feeds. These are the interpreter's own answers.
folder=$(mktemp -d)
trap 'rm -r "$folder"' EXIT
stet build bench/overnight.stet -o "$folder/overnight"
"$folder/overnight" > "$folder/output"
grep feed "$folder/output"

grep -qx "good feed: Totals { total: 37341159002, fees: 1192216750, repairs: 50000, pauses: 36 }" "$folder/output"
grep -qx "bad feed: Totals { total: 24209680507, fees: 1192216750, repairs: 50000000, pauses: 36 }" "$folder/output"

# A pause shows the registers that compiled code did without.
grep -qx "  in read_field(record = 694445, field = 2, value = 0)" "$folder/output"
grep -qx "  in settle(record = 694445, field = 2, amount = 0, charged = 0, balance = 127334, rate = 316, days = 0)" "$folder/output"
grep -qx "  in overnight(count = 50000000, record = 694445, amount = 347, total = 519090522)" "$folder/output"
