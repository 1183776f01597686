#!/bin/sh
# Tests that the built program, $PROGRAM, takes seconds for a log with very many ranges or failures.
set -e
ulimit -t 300  # So that a run that would take an hour fails sooner.

# Prints the CPU seconds that a run takes, which a busy machine hardly changes. It has to be sealed,
# but a repair may leave it short.
cpu_seconds() {
  (code=0; "$PROGRAM" "$@" > out || code=$?; times > used; [ $code = 0 ] || [ $code = 3 ]) || return 1
  tail -n 1 used | tr 'ms,' '  .' | awk '{ print ($1 + $3) * 60 + $2 + $4 }'
}

# The run may take $1 times as long as a plain million entries, and has to print the line $2.
plain=$(cpu_seconds --entries 1000000)
expect_seconds() {
  limit=$1
  line=$2
  shift 2
  seconds=$(cpu_seconds "$@")
  grep -qx "$line" out || { echo "$*: didn't print $line"; tail out; exit 1; }
  awk "BEGIN { exit !($seconds < $limit * $plain) }" ||
    { echo "$*: took $seconds s, against $plain s for a plain million"; exit 1; }
}

lossy="--entries 1000000 --nodes 20 --group 10 --loss 30 --failures 5 --outage 24h"
expect_seconds 6 'Final length: 999995, sealed by reader 1' $lossy
expect_seconds 16 'Repair: 303790 short before, 18513 short after' $lossy --repair

failing="--entries 100000 --nodes 20000 --failures 10000 --outage 1h --repair"
expect_seconds 3 'Repair: 58227 short before, 56470 short after' $failing
expect_seconds 3 'Repair from entry 56483: 1744 short before, 0 short after' $failing \
  --repair-from 56483

# Eight times the entries take about eight times as long, whoever adds ranges or goes through them.
expect_even_growth() {
  short=$(cpu_seconds "$@" --entries 62500)
  long=$(cpu_seconds "$@" --entries 500000)
  [ "$(grep -c '  nodes ' out)" -ge 20000 ] || { echo "$*: too few ranges to tell"; exit 1; }
  awk "BEGIN { exit !($long < 18 * $short) }" ||
    { echo "$*: took $long s, against $short s for an eighth of the entries"; exit 1; }
}

small="--nodes 20 --group 10 --loss 30"
expect_even_growth $small --writer stall --readers 10
expect_even_growth $small --repair

# Here most ranges have to move, and some never can.
expect_even_growth $small --repair --failures 8 --outage 24h

# The same goes for eight times the failures, which leave nearly every range on lost nodes.
expect_even_failures() {
  few=$(cpu_seconds "$@" --entries 50000 --failures 2500)
  many=$(cpu_seconds "$@" --entries 400000 --failures 20000)
  [ "$(grep -c ' unreadable$' out)" -ge 10000 ] || { echo "$*: too few stuck ranges"; exit 1; }
  awk "BEGIN { exit !($many < 18 * $few) }" ||
    { echo "$*: took $many s, against $few s for an eighth of the failures"; exit 1; }
}

expect_even_failures --nodes 100000 --outage 24h --repair
expect_even_failures --nodes 100000 --outage 24h --repair --acks 3 --loss 0
