#!/bin/sh
set -e

# Runs the built demo beside itself, with the system's own locks and links.
folder=$(mktemp -d)
waiting=
trap '[ -z "$waiting" ] || kill "$waiting"; rm -r "$folder"' EXIT
stet build demo/main.stet -o "$folder/demo"
cd "$folder"
mkfifo typed

# Starts a run, and returns once it has asked. Its input is descriptor 3.
start() {
  : > output
  ./demo "$@" < typed > output &
  waiting=$!
  exec 3> typed
  for _ in $(seq 600); do
    if grep -q Options: output; then return; fi
    sleep 0.1
  done

  exit 1
}

# Has the waiting run skip its record, and checks its total.
finish() {
  echo 2 >&3
  wait "$waiting"
  waiting=
  grep -qx "The total is $1." output
}

refuses() {
  code=0
  echo 2 | ./demo "$@" > refused 2>&1 || code=$?
  [ "$code" = 1 ]
  echo "can't carry on: the file is in use by another run" | diff - refused
}

mkdir vol
ln -s vol/s link
start 1000 link
refuses 1000 link
refuses 1000 vol/s
refuses 2000 "$folder/vol/../vol/s"
kill -9 "$waiting"
wait "$waiting" || waiting=

# The killed run's save is taken up. Its folder is then moved, and another run saves in a new one.
start 1000 link
mv vol moved
mkdir vol
./demo 2000 vol/s < /dev/null > other || [ $? = 1 ]
finish 50,498
[ ! -e moved/s ]
[ -e vol/s ]
[ -L link ]
