#!/bin/sh
# Tests that the built program, $PROGRAM, takes seconds for a log with very many ranges or failures.
set -e
ulimit -t 300  # So that a run that would take an hour fails sooner.

# Prints the CPU seconds that a run takes, which a busy machine hardly changes. It has to be sealed,
# but a repair may leave it short.
cpu_seconds() {
  ("$PROGRAM" "$@" > out || [ $? = 3 ] && times > used) || { echo "$*: failed" >&2; return 1; }
  tail -n 1 used | tr 'ms,' '  .' | awk '{ print ($1 + $3) * 60 + $2 + $4 }'
}

# The run may take $1 times as long as a plain million entries, and has to print the line $2.
plain=$(cpu_seconds --entries 1000000)
expect_seconds() {
  limit=$1
  line=$2
  shift 2
  seconds=$(cpu_seconds "$@")
  grep -qx "$line" out || { echo "$*: didn't print $line"; tail out; exit 1; }
  awk "BEGIN { exit !($seconds < $limit * $plain) }" ||
    { echo "$*: took $seconds s, against $plain s for a plain million"; exit 1; }
}

lossy="--entries 1000000 --nodes 20 --group 10 --loss 30 --failures 5 --outage 24h"
expect_seconds 6 'Final length: 999995, sealed by reader 1' $lossy
expect_seconds 16 'Repair: 303790 short before, 18513 short after' $lossy --repair

failing="--entries 100000 --nodes 20000 --failures 10000 --outage 1h --repair"
expect_seconds 3 'Repair: 58227 short before, 56470 short after' $failing
expect_seconds 3 'Repair from entry 56483: 1744 short before, 0 short after' $failing \
  --repair-from 56483
