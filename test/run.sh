#!/bin/sh
# Tests the output and exit codes of the built program, $PROGRAM. It runs in an empty folder.
set -e

# Runs a command, saves what it prints in the files out and err, and checks its exit code.
expect_exit() {
  expected_code=$1
  shift
  code=0
  "$@" > out 2> err || code=$?
  if [ "$code" != "$expected_code" ]; then
    echo "$*: expected exit code $expected_code, but got $code: $(cat err)"
    exit 1
  fi
}

expect_text() {
  grep -qF -- "$2" "$1" || { echo "expected '$2' in $1, but got: $(cat "$1")"; exit 1; }
}

printf 'status,age\nfailed,10\nrunning,30\n' > in
expect_exit 0 "$PROGRAM" in
expect_text out '2 records: 1 failed, 0 found dead, 1 still running'

# The mean life is the scale times tgamma(1 + 1 / shape), so this needs the C library.
printf 'status,age\nfailed,90\nfailed,100\nfailed,110\n' > worn
expect_exit 0 "$PROGRAM" --planned 1 --emergency 9 < worn
expect_text out 'Recommendation: replace at age'

printf 'status,age\nrunning,30\n' > unfailed
expect_exit 0 "$PROGRAM" unfailed --planned 1 --emergency 9
expect_text out 'No fit'

printf 'status,age\nfailed,-1\n' > bad
expect_exit 1 "$PROGRAM" bad
expect_text err 'line 2'

expect_exit 2 "$PROGRAM" missing
expect_text err 'no such file or folder'

expect_exit 0 "$PROGRAM" --help
expect_text out usage
