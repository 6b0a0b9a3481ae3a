#!/bin/sh
# Runs 50,000 joined exports through the built program, and then with a different header at the end.
set -eu
tariff=$(dirname "$0")/../examples/ground.tariff

# Each has a byte-order mark, a quoted header, and a parcel of 26.25 with an address of two lines.
printf '\357\273\277"id","weight","length","width","height","zone","marks","to"\r\n' > export
printf 'A,4.2,12.2,10,8.5,5,residential,"Mill Yard\r\nYork"\r\n' >> export
yes "$(cat export)" | head -n 150000 > parcels

timeout 60 "$PROGRAM" parcels "$tariff" > out
test "$(grep '^A ' out | tail -n 1)" = 'A (lines 149999-150000)'
test "$(tail -n 1 out)" = '50000 priced, 0 refused. Total postage: 1312500.00'

echo 'id,length,width,height,weight,zone,marks,to' >> parcels
code=0
timeout 60 "$PROGRAM" parcels "$tariff" > out 2> err || code=$?
test "$code" = 2
test ! -s out
grep -q 'line 150001: this looks like a different header' err

# Now each export starts with an empty row, and follows one that's only a byte-order mark.
printf '\357\273\277\357\273\277"",""\r\n' | cat - export > padded
yes "$(cat padded)" | head -n 200000 > parcels
timeout 60 "$PROGRAM" parcels "$tariff" > out
test "$(grep '^A ' out | tail -n 1)" = 'A (lines 199999-200000)'
test "$(tail -n 1 out)" = '50000 priced, 0 refused. Total postage: 1312500.00'
