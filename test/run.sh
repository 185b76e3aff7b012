#!/bin/sh
# Tests the output and exit codes of the built program, $PROGRAM. It runs in an empty folder.
set -eu

# Runs a command, saves what it prints in the files out and err, and checks its exit code.
expect_exit() {
  expected_code=$1
  shift
  code=0
  "$@" > out 2> err || code=$?
  if [ "$code" != "$expected_code" ]; then
    echo "$*: expected exit code $expected_code, but got $code: $(cat err)"
    exit 1
  fi
}

expect_text() {
  grep -qF -- "$2" "$1" || { echo "expected '$2' in $1, but got: $(cat "$1")"; exit 1; }
}

printf 'x,y\n1,1\n2,1\n-1,0\n-2,0\n' > table.csv
expect_exit 0 "$PROGRAM" train table.csv --bound 1000
expect_text out 'total        80         0'

# The fast worker sends its 39 gradients while the slow one holds its first.
expect_exit 0 "$PROGRAM" train table.csv --workers 2 --bound 2 --slow 2=3s --out model.json
expect_text out '     1        39         0'
expect_text out '     2         0         1'
expect_text err 'stale: warning: 1 of 2 workers had every gradient rejected, so 2 of 4 rows were'

expect_exit 0 "$PROGRAM" score model.json table.csv
expect_text err '4 of 4 predictions are right'

expect_exit 1 "$PROGRAM" train missing
expect_text err 'no such file or folder'

# If both the model and the report are lost, it says so of each.
if [ -c /dev/full ]; then
  expect_exit 1 sh -c '"$PROGRAM" train table.csv --out gone/model.json > /dev/full'
  expect_text err '"gone/model.json": no such file or folder'
  expect_text err '"standard output": the disk is full'

  # A warning that can't be printed costs neither the model nor the report.
  expect_exit 0 sh -c '"$PROGRAM" train table.csv --bound 0 --passes 1 --out kept.json 2> /dev/full'
  expect_text out 'total         1         3'
  expect_text kept.json bias
fi

expect_exit 0 "$PROGRAM" --help
expect_text out usage
