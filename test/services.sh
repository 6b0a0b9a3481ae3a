#!/bin/sh
# Runs 100,000 parcels by three tariffs, each with 20,000 entries, through the built program.
set -eu

# Takes the service's number, and a step that sets the order of its entries, which are ranges of
# five postcodes. Every third range is in its cheap zone, and no two services share one of those.
tariff() {
  printf 'size limit 108\ndivisor 139\nzones cheap dear\nup to 10 %s 20\npostcode digits 5 9\n' "$1"
  awk -v service="$1" -v step="$2" 'BEGIN {
    for (i = 0; i < 20000; i++) {
      range = (i * step) % 20000
      zone = range % 3 + 1 == service ? "cheap" : "dear"
      printf "zone %s for %05d-%05d\n", zone, range * 5, range * 5 + 4
    }
  }'
}

tariff 1 1 > rising.tariff
tariff 2 19999 > falling.tariff
tariff 3 7919 > scattered.tariff
awk 'BEGIN {
  print "id,weight,length,width,height,postcode"
  for (i = 0; i < 100000; i++) printf "P%d,4.2,12.2,10,8.5,%05d-1234\n", i, i
}' > parcels

timeout 60 "$PROGRAM" parcels rising.tariff falling.tariff scattered.tariff > out
tail -n 4 out > summary
diff - summary <<END
rising: 33335 priced, postage 33335.00
falling: 33335 priced, postage 66670.00
scattered: 33330 priced, postage 99990.00
100000 priced, 0 refused. Total postage: 199995.00
END

# The list's parcels, sorted into a pile for each service, come to the same counts and postage.
timeout 60 "$PROGRAM" --csv parcels rising.tariff falling.tariff scattered.tariff > list
awk -F, 'NR > 1 { count[$3]++; postage[$3] += $5 } END {
  for (name in count) printf "%s: %d priced, postage %.2f\n", name, count[name], postage[name]
}' list | sort > piles
head -n 3 summary | sort | diff - piles
