#!/bin/sh
# Tests the output and exit codes of the built program, $PROGRAM. It runs in an empty folder.
set -eu

# Runs a command, saves what it prints in the files out and err, and checks its exit code.
expect_exit() {
  expected_code=$1
  shift
  code=0
  "$@" > out 2> err || code=$?
  if [ "$code" != "$expected_code" ]; then
    echo "$*: expected exit code $expected_code, but got $code: $(cat err)"
    exit 1
  fi
}

expect_text() {
  grep -qF -- "$2" "$1" || { echo "expected '$2' in $1, but got: $(cat "$1")"; exit 1; }
}

printf 'date,change,unit,name,parent,into\n2020-01-01,open,A,Alpha,,\n' > chart.csv
printf 'employee,unit,type,start,end\nann,A,staff,2020-02-03,\n' > jobs.csv
expect_exit 0 "$PROGRAM" jobs.csv chart.csv --from 2020-01-01
expect_text out '  Alpha [A]  '

expect_exit 1 "$PROGRAM" chart.csv jobs.csv
expect_text err 'jobs.csv:1: the header has no column for date'

expect_exit 2 "$PROGRAM" missing chart.csv
expect_text err 'no such file or folder'

expect_exit 0 "$PROGRAM" --help
expect_text out usage
