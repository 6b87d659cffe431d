#!/bin/sh
# Tests the output and exit codes of the built program, $PROGRAM. It runs in an empty folder.
set -eu

# Runs a command, saves what it prints in the files out and err, and checks its exit code.
expect_exit() {
  expected_code=$1
  shift
  code=0
  "$@" > out 2> err || code=$?
  if [ "$code" != "$expected_code" ]; then
    echo "$*: expected exit code $expected_code, but got $code: $(cat err)"
    exit 1
  fi
}

expect_text() {
  grep -qF -- "$2" "$1" || { echo "expected '$2' in $1, but got: $(cat "$1")"; exit 1; }
}

printf 'invoice,line,quantity,value\nA,1,5,0.10\nA,2,7,0.20\n' > in
expect_exit 0 "$PROGRAM" in -q 12 -v 0.30
expect_text out 'Unique match.'

expect_exit 1 "$PROGRAM" -q 12 -v 0.31 < in
expect_text out 'No match.'

expect_exit 2 "$PROGRAM" missing -q 1 -v 1
expect_text err 'no such file or folder'

# Runs the program with the arguments and the redirection in $1.
expect_lost_output() {
  expect_exit 2 sh -c "\"\$PROGRAM\" $1"
  expect_text err 'the output is incomplete'
}

# These print each kind of report, one that's longer than any buffer, and the help.
{ echo invoice,line,quantity,value; seq -f 'A,%g,1,1' 20; } > equal
for arguments in 'in -q 12 -v 0.30' 'in -q 12 -v 0.31' 'equal -q 1 -v 1' 'equal -q 10 -v 10 --all' \
  --help -h 'in -q 12 -v 0.30 --help'; do
  if [ -c /dev/full ]; then expect_lost_output "$arguments > /dev/full"; fi
  expect_lost_output "$arguments >&-"
done

expect_exit 0 "$PROGRAM" --help
expect_text out usage
