# chutes

Sends an overnight hub's parcels down sorting chutes by a table of postal code rules, and lists
exactly which codes the table sends somewhere other than the older C routine does. That routine
(legacy/chute.c) reads a code as a number, so it loses leading zeros and stops at letters.

## Running it
Build it with `stet build`, which needs a C compiler. That writes tmp/main, and tmp/main.foreign,
which has to stay beside it.

    $ echo 04123,express,23:10 | tmp/main legacy
    04123,express,23:10 -> chute 2
    $ printf '04123,express,23:10\n04123,express,01:30\n4123,express,23:10\n' | tmp/main sort hub.table
    04123,express,23:10 -> chute 1
    04123,express,01:30 -> chute 6
    4123,express,23:10 -> hand
    $ tmp/main compare hub.table | head -n 14
    1,151,771 of 1,296,000 codes would go down a different chute, in 21 ranges.

    Codes          Count  Services          Arriving     Old routine  New table

    00000              1  express           12:00-01:29  hand         chute 1 (EAST)
                                            01:30-03:29  hand         chute 6 (LATE)
                                            03:30-11:59  hand         hold
                          standard,economy  12:00-01:29  hand         chute 1 (EAST)
                                            01:30-11:59  hand         hold

    00030-00049       20  express           12:00-01:29  chute 2      chute 1 (EAST)
                                            01:30-01:59  chute 2      chute 6 (LATE)
                          standard,economy  12:00-01:29  chute 2      chute 1 (EAST)
                                            01:30-01:59  chute 2      hold

A parcel is a line of `CODE,SERVICE,HH:MM`, from standard input or a file. A code is two digits or
capital letters and then three digits. The service is express, standard or economy. A night runs
from 12:00 to 11:59.

In the report, each changed code is in one range, and the range's rows give every service and
arrival time at which its chute differs. Ranges of codes and of times include both ends.

The exit code is 1 if a parcel's line couldn't be read, and 2 for a wrong command, table or file.

## The table
hub.table is a whole one.

    flight EAST 1 01:30                   # name, chute, and the first minute at which it's closed
    flight LATE 6 03:30
    route *            all      EAST      # codes, services, and flights in order of preference
    route 0*           express  EAST LATE
    route 04000-0B499  express  LATE

A route's codes are a prefix, a range or a single code, and digits come before letters. Its services
are `all` or a list such as `standard,economy`. A parcel takes the first of its route's flights that's
still open, and goes to `hold` if none is.

For each service, a route that lies inside another is an exception to it, wherever it stands. A table
is refused if two routes overlap in any other way, or if it leaves a code with no route.

## What's proved
These hold for every table, from the flights and routes that were read from it:

- Every valid code gets exactly one chute, for each service and at every minute. That's the first
  open flight of its narrowest route, or hold if they've all closed.
- Malformed codes go to hand sorting, and valid ones don't. No two codes are read as the same one.
- A parcel is never sent to a flight that has closed, on either side of midnight.
- A gap or a clash that a table is refused for is a real one.
- The ranges contain all the codes whose chute differs from the old routine's surveyed answers, and
  no others. Each range's times and chutes are right for every code in it. The ranges are in order,
  and two that touch have different changes.
- The comparison uses the same chutes for the table as `sort` does.

## What's only tested
- Reading the table, its prefixes and ranges, and the parcels' lines, and printing the results.
  test/every_code.py checks what `sort` and `compare` print against a separate model, on all
  1,296,000 codes and three tables.
- The C routine, and the survey that runs it on every code, for each service, at noon and at each of
  its cutoffs. test/cutoffs.sh checks that its answers change at no other minute. The routine runs in
  a sandbox, and that it gives one answer for each code is checked on every call.
- Size. Comparing hub.table takes half a second. A table with a route for each of the 1,296,000 codes
  (test/largest.sh) takes about 6 seconds and 2 GB.
