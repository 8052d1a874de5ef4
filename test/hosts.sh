#!/bin/sh
# Builds and runs the tests that are written in C. It runs in the package's folder.
set -eu
. test/helpers/build.sh

fail() {
  echo "hosts.sh: $1" >&2
  exit 1
}

run() {
  compile_strictly "hosts/c/tests/$1.c" "$work/$1"
  "$work/$1" || fail "$1 exited with $?"
}

# The header names each export that may abort its caller, even by testing an argument's type, which no claim covers.
if grep ' may stop: ' "$library/pool.h" | grep -v '^// Pool\.advance ' >&2; then
  fail 'only advance may abort its caller, in the ways that README.md lists'
fi

run library_tests

run old_daemon >"$work/old_daemon.txt"
diff hosts/c/tests/old_daemon.txt "$work/old_daemon.txt" || fail "the old daemon's reports have changed"

run season_tests
