#!/bin/sh
# Tests the output and exit codes of the built program, $PROGRAM. It runs in an empty folder.
set -eu

# Runs a command, saves what it prints in the files out and err, and checks its exit code.
expect_exit() {
  expected_code=$1
  shift
  code=0
  "$@" > out 2> err || code=$?
  if [ "$code" != "$expected_code" ]; then
    echo "$*: expected exit code $expected_code, but got $code: $(cat err)"
    exit 1
  fi
}

expect_text() {
  grep -qF -- "$2" "$1" || { echo "expected '$2' in $1, but got: $(cat "$1")"; exit 1; }
}

cat > table.csv <<END
customer,network,kind,campus,building,floor,room
acme,10.1.0.0/16,office,Main,North,,
END
expect_exit 0 "$PROGRAM" locate table.csv acme 10.1.2.3
expect_text out 'campus Main, building North'

expect_exit 2 "$PROGRAM" locate missing acme 10.1.2.3
expect_text err 'no such file or folder'

echo 'acme,10.1.2.0/24,office,Main,South,,' >> table.csv
expect_exit 1 "$PROGRAM" check table.csv
expect_text out 'conflict: acme 10.1.2.0/24 is claimed by 2 buildings'

expect_exit 0 "$PROGRAM" export table.csv
expect_text out 'acme,10.1.2.0/24,conflict,Main,,,'
expect_text err '2 faults'

if [ -w /dev/full ]; then
  expect_exit 3 sh -c '"$PROGRAM" check table.csv > /dev/full'
  expect_text err 'the output is incomplete'

  expect_exit 3 sh -c '"$PROGRAM" export table.csv > /dev/full'
  expect_text err 'the output is incomplete'
  test "$(wc -l < err)" -eq 1

  head -n 1 table.csv > empty.csv
  expect_exit 3 sh -c '"$PROGRAM" export table.csv --previous empty.csv > /dev/full'
  test "$(wc -l < err)" -eq 1
fi

expect_exit 0 "$PROGRAM" --help
expect_text out usage
