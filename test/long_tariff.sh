#!/bin/sh
# Prices parcels by a tariff that lists 20,000 remote postcodes as marks.
set -eu

awk 'BEGIN {
  print "size limit 108\ndivisor 139\nzones 2\nup to 10 8"
  printf "surcharge Remote: 6 if marked 10000"
  for (i = 10001; i < 30000; i++) printf " or marked %d", i
  print ""
}' > tariff

awk 'BEGIN {
  print "id,weight,length,width,height,zone,marks"
  for (i = 0; i < 1000; i++) print "A" i ",1,1,1,1,2," (29000 + i)
}' > parcels

timeout 60 "$PROGRAM" parcels tariff > out
test "$(tail -n 1 out)" = '1000 priced, 0 refused. Total postage: 14000.00'
