#!/bin/sh
# Tests that a long history of swaps doesn't slow the built program, $PROGRAM, down.
. "$(dirname "$0")/timing.sh"

size="--entries 300000 --nodes 12000 --group 10000"
calm=$(cpu_seconds 0 $size --loss 0 --failures 0)

# Each of these takes under twice as long as the calm run, so the limit leaves room for noise.
expect_cheap_swaps() {
  seconds=$(cpu_seconds 0 $size "$@")
  [ "$(grep -c 'writer saves' out)" -ge 500 ] || fail "$*: too few swaps to tell"
  expect_under "$*" "$seconds" 6 "$calm" "no faults"
}

expect_cheap_swaps --loss 0 --failures 700 --outage 1h --acks 3
expect_cheap_swaps --loss 5 --writer stall --readers 10
expect_cheap_swaps --loss 5
