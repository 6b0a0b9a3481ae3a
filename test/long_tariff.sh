#!/bin/sh
# Prices 1,000 parcels by tariffs that are long in each way that a tariff can be. Each takes a few
# seconds at most, but minutes if a parcel's work grows with the square of the tariff's length.
set -eu

# Takes a tariff, each parcel's weight, zone and marks, and the total postage.
expect_total() {
  printf 'size limit 108\ndivisor 139\n' | cat - "$1" > tariff
  echo 'id,length,width,height,weight,zone,marks' > parcels
  seq 1000 | sed "s/$/,1,1,1,$2/" >> parcels
  timeout 60 "$PROGRAM" parcels tariff > out || { echo "$1: exit code $?"; exit 1; }
  test "$(tail -n 1 out)" = "1000 priced, 0 refused. Total postage: $3"
}

# Writes the text 20,000 times, with a count in place of its &.
repeat() { seq 20000 | sed "s/.*/$1/"; }
one_line() { tr '\n' ' '; echo; }

{ echo 'zones 2'; repeat 'up to & 8'; } > bands
expect_total bands 20000,2, 8000.00

{ echo zones; repeat '&'; } | one_line > zones
{ echo 'up to 10'; repeat 8; } | one_line >> zones
expect_total zones 1,20000, 8000.00

printf 'zones 2\nup to 10 8\n' | tee surcharges thresholds > postcodes
repeat 'surcharge Remote: 6 if marked &' >> surcharges
expect_total surcharges 1,2,20000 14000.00

repeat 'surcharge Long: 6 if length over 1.&1' >> thresholds
expect_total thresholds 1,2, 8000.00

{ echo 'surcharge Remote: 6 if marked 0'; repeat 'or marked &'; } | one_line >> postcodes
expect_total postcodes 1,2,20000 14000.00
