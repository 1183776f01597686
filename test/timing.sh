# What the time_*.sh scripts share. This has no #! line, so it isn't run as a test itself.
set -e
ulimit -t 300  # So that a run that would take an hour fails sooner.

fail() {
  echo "$1" >&2
  tail out >&2
  exit 1
}

# Runs $PROGRAM with the arguments after the first, which is the exit code that it has to give. Saves
# its output in the file out, and prints the CPU seconds that it took, which a busy machine hardly
# changes.
cpu_seconds() (
  expected=$1
  shift
  code=0
  "$PROGRAM" "$@" > out || code=$?
  times > used
  [ "$code" = "$expected" ] || fail "$*: expected exit code $expected, but got $code"
  tail -n 1 used | tr 'ms,' '  .' | awk '{ print ($1 + $3) * 60 + $2 + $4 }'
)

# Usage: expect_under RUN SECONDS FACTOR BASELINE_SECONDS BASELINE
# The run has to have taken under FACTOR times as long as the baseline.
expect_under() {
  awk "BEGIN { exit !($2 < $3 * $4) }" || fail "$1: took $2 s, against $4 s for $5"
}
