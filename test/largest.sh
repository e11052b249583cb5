#!/bin/sh
# Runs a table with a route for every code, and a flight for every minute of the night.
set -eu

awk 'BEGIN {
  for (minute = 0; minute < 1440; minute++) {
    printf "flight F%d %d %02d:%02d\n", minute, minute + 1, (12 + int(minute / 60)) % 24, minute % 60
  }

  symbols = "0123456789ABCDEFGHIJKLMNOPQRSTUVWXYZ"
  for (n = 0; n < 1296000; n++) {
    area = substr(symbols, int(n / 36000) + 1, 1) substr(symbols, int(n / 1000) % 36 + 1, 1)
    printf "route %s%03d all F%d\n", area, n % 1000, n % 1440
  }
}' > table

printf 'ZZ999,economy,11:58\nZZ999,economy,11:59\n' | "$PROGRAM" sort table > sorted
printf 'ZZ999,economy,11:58 -> chute 1440\nZZ999,economy,11:59 -> hold\n' | diff - sorted

# No flight here has both the chute and the closing time of an old one, and no two neighbors share
# a flight.
"$PROGRAM" compare table > report
test "$(head -n 1 report)" = \
  '1,296,000 of 1,296,000 codes would go down a different chute, in 1,296,000 ranges.'

# Renaming every flight changes each code whose flight ever opens, and a million parcels are replayed.
sed 's/^flight F/flight G/; s/all F/all G/' table > renamed
awk '$1 == "route" && ++n <= 1000000 { print $2 ",standard,12:00" }' table > parcels
"$PROGRAM" compare renamed --from table --parcels parcels > report
test "$(head -n 1 report)" = \
  '1,295,100 of 1,296,000 codes would get a different chute or flight, in 1,295,100 ranges.'

# F0 closes at 12:00, so its 695 parcels are held on both sides.
grep -qx 'Changed, in the ranges: 999,305' report
grep -qx 'hold  *695  *695' report

# A cutoff for every flight and service closes each one a minute early, which changes every code
# whose flight ever opens.
cp table cut
awk '$1 == "flight" {
  split("express standard economy", services)
  for (n in services) print "cutoff", $2, services[n], (NR == 1 ? $4 : earlier)
  earlier = $4
}' table >> cut
"$PROGRAM" compare cut --from table > report
test "$(head -n 1 report)" = \
  '1,295,100 of 1,296,000 codes would get a different chute or flight, in 1,295,100 ranges.'
tail -n 1 report | grep -qx 'ZZ999  *1  all  *11:58-11:58  chute 1440 (F1439)  hold'
