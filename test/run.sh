#!/bin/sh
# Runs the built program, $PROGRAM, on the example, and checks its output and exit codes.
set -eu
example=$(dirname "$0")/../example

# Runs a command, saves what it prints in the files out and err, and checks its exit code.
expect_exit() {
  expected_code=$1
  shift
  code=0
  "$@" > out 2> err || code=$?
  if [ "$code" != "$expected_code" ]; then
    echo "$*: expected exit code $expected_code, but got $code: $(cat err)"
    exit 1
  fi
}

expect_text() {
  grep -qF -- "$2" "$1" || { echo "expected '$2' in $1, but got: $(cat "$1")"; exit 1; }
}

expect_exit 0 "$PROGRAM" "$example/criteria.json" "$example/plots.csv"
diff "$example/verdicts.txt" out

expect_exit 0 "$PROGRAM" "$example/criteria.json" "$example/plots.csv" --plan "$example/fields.json"
diff "$example/plan.txt" out

# The same sheet, as a spreadsheet in Brazil saves it.
tr ',.' ';,' < "$example/plots.csv" > brazilian.csv
expect_exit 0 "$PROGRAM" "$example/criteria.json" brazilian.csv
diff "$example/verdicts.txt" out

sed 's/lost/0/' "$example/plots.csv" > zeros.csv
expect_exit 1 "$PROGRAM" "$example/criteria.json" zeros.csv
expect_text err 'should be lost if'

expect_exit 2 "$PROGRAM" "$example/criteria.json" missing
expect_text err 'no such file or folder'

expect_exit 2 "$PROGRAM" "$example/criteria.json" "$example/plots.csv" --varieties C21-230
expect_text err --varieties

if [ -e /dev/full ]; then
  expect_exit 3 sh -c '"$@" > /dev/full' sh "$PROGRAM" "$example/criteria.json" "$example/plots.csv"
  expect_text err 'the output is incomplete'
fi

expect_exit 0 "$PROGRAM" --help
expect_text out usage
