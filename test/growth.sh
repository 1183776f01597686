#!/bin/sh
# Tests that the time that the built program, $PROGRAM, takes grows evenly with entries and failures.
set -e
ulimit -t 300  # So that a run that would take an hour fails sooner.

# Prints the CPU seconds that a run takes, which a busy machine hardly changes. It has to be sealed,
# but a repair may leave it short.
cpu_seconds() {
  ("$PROGRAM" "$@" > out || [ $? = 3 ] && times > used) || { echo "$*: failed" >&2; return 1; }
  tail -n 1 used | tr 'ms,' '  .' | awk '{ print ($1 + $3) * 60 + $2 + $4 }'
}

# Eight times the entries take about eight times as long, whoever adds ranges or goes through them.
expect_even_growth() {
  short=$(cpu_seconds "$@" --entries 62500)
  long=$(cpu_seconds "$@" --entries 500000)
  [ "$(grep -c '  nodes ' out)" -ge 20000 ] || { echo "$*: too few ranges to tell"; exit 1; }
  awk "BEGIN { exit !($long < 18 * $short) }" ||
    { echo "$*: took $long s, against $short s for an eighth of the entries"; exit 1; }
}

small="--nodes 20 --group 10 --loss 30"
expect_even_growth $small --writer stall --readers 10
expect_even_growth $small --repair

# Here most ranges have to move, and some never can.
expect_even_growth $small --repair --failures 5 --outage 24h

# The same goes for eight times the failures too, which leave nearly every range on lost nodes.
expect_even_failures() {
  few=$(cpu_seconds "$@" --entries 50000 --failures 2500)
  many=$(cpu_seconds "$@" --entries 400000 --failures 20000)
  [ "$(grep -c ' unreadable$' out)" -ge 10000 ] || { echo "$*: too few stuck ranges"; exit 1; }
  awk "BEGIN { exit !($many < 18 * $few) }" ||
    { echo "$*: took $many s, against $few s for an eighth of the failures"; exit 1; }
}

expect_even_failures --nodes 100000 --outage 24h --repair
expect_even_failures --nodes 100000 --outage 24h --repair --acks 3 --loss 0
