#!/bin/sh
# Tests that a long history of swaps doesn't slow the built program, $PROGRAM, down.
set -e

# Prints the CPU seconds that a run takes, which a busy machine hardly changes.
cpu_seconds() {
  ("$PROGRAM" "$@" > out && times > used) || return 1
  tail -n 1 used | tr 'ms,' '  .' | awk '{ print ($1 + $3) * 60 + $2 + $4 }'
}

size="--entries 300000 --nodes 12000 --group 10000"
calm=$(cpu_seconds $size --loss 0 --failures 0)

# Each of these takes under twice as long as the calm run, so the limit leaves room for noise.
expect_cheap_swaps() {
  seconds=$(cpu_seconds $size "$@")
  [ "$(grep -c 'writer saves' out)" -ge 500 ] || { echo "$*: too few swaps to tell"; exit 1; }
  awk "BEGIN { exit !($seconds < 6 * $calm) }" ||
    { echo "$*: took $seconds s, against $calm s with no faults"; exit 1; }
}

expect_cheap_swaps --loss 0 --failures 700 --outage 1h --acks 3
expect_cheap_swaps --loss 5 --writer stall --readers 10
expect_cheap_swaps --loss 5
