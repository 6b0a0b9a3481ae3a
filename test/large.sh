#!/bin/sh
# Runs 100,000 parcels, far more than a day's pickup, through the built program.
set -eu

# These are the README's two parcels, over and over. One costs 26.25, and the other is too big.
awk 'BEGIN {
  print "id,weight,length,width,height,zone,marks"
  for (i = 0; i < 50000; i++) print "A" i ",4.2,12.2,10,8.5,5,residential\nB" i ",22,30,80.5,14,2,"
}' > parcels

code=0
"$PROGRAM" parcels "$(dirname "$0")/../examples/ground.tariff" > out || code=$?
test "$code" = 1
test "$(grep -c '(line ' out)" = 100000
test "$(tail -n 1 out)" = '50000 priced, 50000 refused. Total postage: 1312500.00'

code=0
"$PROGRAM" --csv parcels "$(dirname "$0")/../examples/ground.tariff" > list || code=$?
test "$code" = 1
test "$(grep -c '' list)" = 100001
test "$(grep -c '^A[0-9]*,line [0-9]*,ground,5,26\.25,$' list)" = 50000
test "$(grep -c '^B[0-9]*,line [0-9]*,,,,"too big: .*"$' list)" = 50000
