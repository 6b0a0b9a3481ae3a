#!/bin/sh
# Runs the built program, $PROGRAM, on the README's example and for each exit code.
set -eu
examples=$(dirname "$0")/../examples

# Runs a command, saves what it prints in the files out and err, and checks its exit code.
expect_exit() {
  expected_code=$1
  shift
  code=0
  "$@" > out 2> err || code=$?
  if [ "$code" != "$expected_code" ]; then
    echo "$*: expected exit code $expected_code, but got $code: $(cat err)"
    exit 1
  fi
}

expect_text() {
  grep -qF -- "$2" "$1" || { echo "expected '$2' in $1, but got: $(cat "$1")"; exit 1; }
}

expect_exit 1 "$PROGRAM" "$examples/parcels.csv" "$examples/ground.tariff"
diff "$examples/report.txt" out

printf 'size limit 108\ndivisor 139\nzones 2\nup to 10 8.50\n' > tariff
printf 'id,weight,length,width,height,zone\nA,4,5,5,5,2\n' > parcels
expect_exit 0 "$PROGRAM" parcels tariff
expect_text out '1 priced, 0 refused. Total postage: 8.50'

expect_exit 0 "$PROGRAM" --csv parcels tariff
expect_text out 'A,line 2,tariff,2,8.50,'

expect_exit 2 "$PROGRAM" missing tariff
expect_text err 'no such file or folder'

if [ -w /dev/full ]; then
  expect_exit 3 sh -c '"$PROGRAM" parcels tariff > /dev/full'
  expect_text err 'the report is incomplete'
  expect_exit 3 sh -c '"$PROGRAM" --csv parcels tariff > /dev/full'
  expect_text err 'the report is incomplete'
fi

expect_exit 0 "$PROGRAM" --help
expect_text out usage
