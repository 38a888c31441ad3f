#!/bin/sh
# Tests the output and exit codes of the built program, $PROGRAM. It runs in an empty folder.
set -eu

# Runs a command, saves what it prints in the files out and err, and checks its exit code.
expect_exit() {
  expected_code=$1
  shift
  code=0
  "$@" > out 2> err || code=$?
  if [ "$code" != "$expected_code" ]; then
    echo "$*: expected exit code $expected_code, but got $code: $(cat err)"
    exit 1
  fi
}

expect_text() {
  grep -qF -- "$2" "$1" || { echo "expected '$2' in $1, but got: $(cat "$1")"; exit 1; }
}

cat > layout <<'END'
anchor fix
  field collar 8
  field day 8 scale 86400
  field lat 8 signed
  field lon 8 signed
  animal collar
  identify day
  position day lat lon
END

printf '07013DF6\n07013DF7\n07013CF6\n' > heard
expect_exit 0 "$PROGRAM" layout heard
expect_text out '7,1970-01-02T00:00:00Z,61,-10,'
expect_text err 'positions: 1 placed, 0 withheld'

printf 'animal,collar,start,end\nAda,7,1970-01-01T00:00:00Z,\n' > worn.csv
expect_exit 0 "$PROGRAM" --deployments worn.csv layout heard
expect_text out 'Ada,1970-01-02T00:00:00Z,61,-10,'

expect_exit 2 "$PROGRAM" layout missing
expect_text err 'no such file or folder'

expect_exit 0 "$PROGRAM" --help
expect_text out usage
