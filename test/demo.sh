#!/bin/sh
set -e

# Runs the built demo on ten million records, and repairs record nine million.
folder=$(mktemp -d)
trap 'rm -r "$folder"' EXIT
stet build demo/main.stet -o "$folder/demo"
echo "1 4200" | "$folder/demo" > "$folder/output"
cat "$folder/output"

grep -qx "Paused by malformed record (9000000)" "$folder/output"
grep -qx "  with blanks = 9000" "$folder/output"

# Whole, the records add up to 505,000,000. The 10,000 blank ones and the malformed one would each
# be worth 1.
grep -qx "The total is 504,994,199." "$folder/output"

# Runs the demo with a file to save in, and checks its exit code.
save="$folder/save"
exits_with() {
  code=0
  "$folder/demo" "$2" "$save" || code=$?
  [ "$code" = "$1" ]
}

# The same night, when nobody answers until a later process.
exits_with 1 10000000 < /dev/null > "$folder/unanswered"
sed '$d' "$folder/output" | diff - "$folder/unanswered"
cp "$save" "$folder/copy"
exits_with 1 5000 < /dev/null
cmp "$save" "$folder/copy"

# A total that nobody could have seen doesn't cost the save.
if [ -c /dev/full ]; then
  echo "1 4200" | exits_with 1 10000000 > /dev/full
  cmp "$save" "$folder/copy"
fi

echo "1 4200" | exits_with 0 10000000 > "$folder/later"
diff "$folder/output" "$folder/later"
[ ! -e "$save" ]
