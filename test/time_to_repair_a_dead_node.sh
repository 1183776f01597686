#!/bin/sh
# Tests that the built program, $PROGRAM, repairs a million entries in seconds after a node dies.
. "$(dirname "$0")/timing.sh"

# A run takes under five times as long with the repair, so the limit leaves room for noise.
expect_cheap_repair() {
  plain=$(cpu_seconds 0 "$@")
  seconds=$(cpu_seconds 0 "$@" --repair)
  grep -q '^Repair: [0-9]\{6\} short before, 0 short after$' out && grep -q 'moved from' out ||
    fail "$*: not the repair that was expected"
  expect_under "$*" "$seconds" 12 "$plain" "no repair"
}

one_dead_node="--failures 1 --outage 1000h"
expect_cheap_repair $one_dead_node --entries 1000000

# Here the swaps leave over a thousand ranges to move.
expect_cheap_repair $one_dead_node --entries 500000 --loss 30

# Repairs a million entries from entry $1, which may take $2 times as long as a run with no repair.
expect_cheap_tail() {
  seconds=$(cpu_seconds 0 $one_dead_node --entries 1000000 --repair --repair-from "$1")
  grep -q "^Repair from entry $1: [1-9][0-9]* short before, 0 short after\$" out ||
    fail "from $1: not the repair that was expected"
  expect_under "from $1" "$seconds" "$2" "$plain" "no repair"
}

# A short tail adds next to nothing, where a whole repair takes about 2.5 times as long.
plain=$(cpu_seconds 0 $one_dead_node --entries 1000000)
expect_cheap_tail 999000 2

# This tail starts near the end of the range that moves, so its spare needs the earlier entries.
expect_cheap_tail 700000 12
grep -q '^  entries 0-[0-9]*: moved from' out || fail "the range didn't move"
