#!/bin/sh
# Tests that the built program, $PROGRAM, takes seconds for a log that packet loss or failures have
# cut into very many ranges.
. "$(dirname "$0")/timing.sh"

plain=$(cpu_seconds 0 --entries 1000000)

# Usage: expect_seconds FACTOR LINE EXIT_CODE OPTIONS...
# The run may take FACTOR times as long as a plain million entries, and has to print the line.
expect_seconds() {
  factor=$1
  line=$2
  exit_code=$3
  shift 3
  seconds=$(cpu_seconds "$exit_code" "$@")
  grep -qx "$line" out || fail "$*: didn't print $line"
  expect_under "$*" "$seconds" "$factor" "$plain" "a plain million"
}

lossy="--entries 1000000 --nodes 20 --group 10 --loss 30 --failures 5 --outage 24h"
expect_seconds 6 'Final length: 999995, sealed by reader 1' 0 $lossy
expect_seconds 16 'Repair: 303790 short before, 18513 short after' 3 $lossy --repair

failing="--entries 100000 --nodes 20000 --failures 10000 --outage 1h --repair"
expect_seconds 3 'Repair: 58227 short before, 56470 short after' 3 $failing
expect_seconds 3 'Repair from entry 56483: 1744 short before, 0 short after' 0 $failing \
  --repair-from 56483
