#!/bin/sh
# Tests that the time that the built program, $PROGRAM, takes grows evenly with entries and failures.
# Each check takes the exit code to expect, and then the options.
. "$(dirname "$0")/timing.sh"

# Eight times the entries take about eight times as long, whoever adds ranges or goes through them.
expect_even_growth() {
  short=$(cpu_seconds "$@" --entries 62500)
  long=$(cpu_seconds "$@" --entries 500000)
  shift
  [ "$(grep -c '  nodes ' out)" -ge 20000 ] || fail "$*: too few ranges to tell"
  expect_under "$*" "$long" 18 "$short" "an eighth of the entries"
}

small="--nodes 20 --group 10 --loss 30"
expect_even_growth 0 $small --writer stall --readers 10
expect_even_growth 0 $small --repair

# Here most ranges have to move, and some never can.
expect_even_growth 3 $small --repair --failures 5 --outage 24h

# The same goes for eight times the failures too, which leave nearly every range on lost nodes.
expect_even_failures() {
  few=$(cpu_seconds "$@" --entries 50000 --failures 2500)
  many=$(cpu_seconds "$@" --entries 400000 --failures 20000)
  shift
  [ "$(grep -c ' unreadable$' out)" -ge 10000 ] || fail "$*: too few stuck ranges"
  expect_under "$*" "$many" 18 "$few" "an eighth of the failures"
}

expect_even_failures 3 --nodes 100000 --outage 24h --repair
expect_even_failures 3 --nodes 100000 --outage 24h --repair --acks 3 --loss 0
