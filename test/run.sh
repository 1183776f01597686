#!/bin/sh
# Tests the output and exit codes of the built program, $PROGRAM. It runs in an empty folder.
set -e

# Runs the program, saves what it prints in the file out, and checks its exit code.
expect_exit() {
  expected=$1
  shift
  code=0
  "$PROGRAM" "$@" > out 2>&1 || code=$?
  [ "$code" = "$expected" ] || { echo "$*: expected exit code $expected, but got $code"; exit 1; }
}

# The log has every acknowledged entry and none that wasn't written, and no reader disagrees.
expect_sound_seal() {
  awk '
    /^Writer:/ { written = $2; acknowledged = $4 }
    /^Reader .* the last entry is/ { last[$NF] = 1; told++ }
    /^Final length:/ { size = $3 + 0; sealed = 1 }
    END {
      for (entry in last) if (entry + 1 != size) exit 1
      exit !(sealed && told > 0 && acknowledged <= size && size <= written)
    }
  ' out || { echo "unsound seal:"; tail out; exit 1; }
}

for seed in $(seq 100); do
  expect_exit 0 --seed "$seed" --writer stall --reader-crashes 2 --failures 4 --loss 20
  expect_sound_seal
  expect_exit 0 --seed "$seed"
  expect_sound_seal
done

mv out first
expect_exit 0 --seed 100
cmp first out

expect_exit 0 --entries 100000 --nodes 100 --readers 20
expect_sound_seal

expect_exit 0 --nodes 10000 --group 10000
expect_sound_seal

# With the one above, these reach every cap.
expect_exit 0 --nodes 1000000 --readers 1000
expect_sound_seal
expect_exit 0 --nodes 100 --group 100 --copies 100
expect_sound_seal
expect_exit 0 --failures 1000000
expect_sound_seal
expect_exit 0 --entries 1000000 --nodes 10 --group 10 --copies 10 --map
expect_sound_seal
expect_exit 1 --loss 100 --patience 24h
expect_exit 3 --seed 12 --entries 30 --outage 1000h --repair --patience 24h --lost-after 24h

expect_exit 1 --loss 100
expect_exit 2 --acks 4
expect_exit 0 --help
