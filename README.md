# chutes

Sends an overnight hub's parcels down sorting chutes by a table of postal code rules, and lists
exactly which codes the table sends somewhere other than the older C routine does. That routine
(legacy/chute.c) reads a code as a number, so it loses leading zeros and stops at letters. It can also
show what an edit to the table does, in codes and in parcels.

## Running it
Build it with `stet build`, which needs a C compiler. That writes tmp/main, and tmp/main.foreign,
which has to stay beside it.

    $ echo 04123,express,23:10 | tmp/main legacy
    04123,express,23:10 -> chute 2
    $ printf '04123,express,23:10\n04123,express,01:30\n4123,express,23:10\n' | tmp/main sort hub.table
    04123,express,23:10 -> chute 1
    04123,express,01:30 -> chute 6
    4123,express,23:10 -> hand
    $ tmp/main compare hub.table | head -n 14
    1,151,771 of 1,296,000 codes would go down a different chute, in 21 ranges.

    Codes          Count  Services          Arriving     Old routine  New table

    00000              1  express           12:00-01:29  hand         chute 1 (EAST)
                                            01:30-03:29  hand         chute 6 (LATE)
                                            03:30-11:59  hand         hold
                          standard,economy  12:00-01:29  hand         chute 1 (EAST)
                                            01:30-11:59  hand         hold

    00030-00049       20  express           12:00-01:29  chute 2      chute 1 (EAST)
                                            01:30-01:59  chute 2      chute 6 (LATE)
                          standard,economy  12:00-01:29  chute 2      chute 1 (EAST)
                                            01:30-01:59  chute 2      hold

A parcel is a line of `CODE,SERVICE,HH:MM`, from standard input or a file. A code is two digits or
capital letters and then three digits. The service is express, standard or economy. A night runs
from 12:00 to 11:59. Byte-order marks at the very start of a line are no part of it, so files that a
spreadsheet saved can be joined with `cat`.

A line with more than two commas can't be read, since it may be one that was cut short and ran into
the next. It goes to hand sorting as a whole, with a message. But a line that's cut before its first
comma, as in `04171230,express,23:10`, passes for one parcel with a malformed code, and gets no message.

`sort` reads the table once, when it starts. Restart it to take up an edit, such as a canceled flight.
Lines that are added to a parcels file after it's opened aren't read, so a growing log has to come
through a pipe.

In the report, each changed code is in one range, and the range's rows give every service and
arrival time at which its answer differs. Ranges of codes and of times include both ends.

The exit code is 1 if a parcel's line couldn't be read, and 2 for a wrong command, table or file.
An option that's given twice is a wrong command, even with the same file. If the output can't be
written, as on a full disk, the command says so and stops at once, with 2.

## What an edit does
`compare TABLE --from OLD` compares with the table OLD, in place of the older routine. An answer has
changed if its chute's number or its flight's name differs.

    $ sed 's/00:45/01:15/' hub.table > tonight.table
    $ tmp/main compare tonight.table --from hub.table | head -n 6
    1,008,000 of 1,296,000 codes would get a different chute or flight, in 4 ranges.

    Codes          Count  Services          Arriving     Old table       New table

    70000-96699   78,700  express           00:45-01:14  chute 6 (LATE)  chute 4 (WEST)
                          standard,economy  00:45-01:14  hold            chute 4 (WEST)

`--parcels FILE` replays a night's parcels through both sides, with or without `--from`. Its lines are
those that `sort` reads.

    $ printf '71230,express,00:50\n71230,economy,01:00\n04123,express,23:10\n' > night.csv
    $ tmp/main compare tonight.table --from hub.table --parcels night.csv
    1,008,000 of 1,296,000 codes would get a different chute or flight, in 4 ranges.

    Codes          Count  Services          Arriving     Old table       New table       Parcels

    70000-96699   78,700  express           00:45-01:14  chute 6 (LATE)  chute 4 (WEST)        1
                          standard,economy  00:45-01:14  hold            chute 4 (WEST)        1
    ...

    Parcels read: 3
    Changed, in the ranges: 2
    Changed, with a malformed code: 0

    Chute           Before  After
    chute 1 (EAST)       1      1
    chute 4 (WEST)       0      2
    chute 6 (LATE)       1      0
    hold                 1      0

Each row gains a count of the parcels with its codes, services and times. No range shows a malformed
code such as 4123, which the older routine may fly or hold and a table sends to hand, so those changes
have a line of their own. Last come the loads: how many parcels each side sends to each destination.
A line that can't be read gets a message and counts as hand on both sides. The report is still printed
whole, and the exit code is 1.

## The table
A table is UTF-8 text. One that isn't, even in a comment, is refused by its first such line. hub.table
is a whole one.

    flight EAST 1 01:30                   # name, chute, and the first minute at which it's closed
    flight LATE 6 03:30
    route *            all      EAST      # codes, services, and flights in order of preference
    route 0*           express  EAST LATE
    route 04000-0B499  express  LATE
    cutoff EAST standard,economy 01:00    # flight, services, and the first minute that's too late

A route's codes are a prefix, a range or a single code, and digits come before letters. Its services
are `all` or a list such as `standard,economy`. A parcel takes the first of its route's flights that's
still open, and goes to `hold` if none is.

For each service, a route that lies inside another is an exception to it, wherever it stands. A table
is refused if two routes overlap in any other way, or if it leaves a code with no route.

A cutoff closes a flight early for some services, on every route that names it, whether as first
choice or as a fallback. Above, the last economy parcel for EAST arrives at 00:59, and the last express
one at 01:29. A cutoff of 12:00 keeps its services off the flight all night. The line may stand anywhere
below its flight's, and a table is refused if two lines give a flight a cutoff for the same service.

A cutoff never keeps a flight open past the time on the flight's own line, so put the latest service's
time there. Each cutoff line that's later in the night than that gets a message on standard error,
before any parcel is read, from `sort` and from `compare`, and for the `--from` table too. The table is
still used, and the exit code doesn't change. A flight that's canceled with 12:00 takes no parcels,
whatever cutoffs it has, and they get no message.

A table needs no closing line, so one that's cut short may be accepted, without its last exceptions,
fallbacks or cutoffs. Check it against the table before it, with `compare --from`.

## What's proved
These rules hold for every table and parcel. They're about the answers that the program works out.
Reading files, passing what was read from one step to the next, and printing are only tested. That
includes the report's rows, its flights' names and its counts of codes.

**Reading**
- A prefix covers exactly the codes that start with it, a range exactly those between its ends, and a
  single code only itself. Each is accepted as long as some code matches it. No two codes are read as
  the same one.
- An accepted table has just the flights, routes and cutoffs that its lines give. No two flights share
  a chute or a name, and no two lines give a flight a cutoff for the same service.
- A table's routes are refused exactly when they leave a gap or overlap wrongly, even where a narrower
  route covers the overlap. The fault that's found is real.
- Three things about tables are only tested: that every well-written line is accepted, that a cutoff
  above its flight's line is refused, and that no comment hides the next line.
- A table is refused for its encoding exactly when it isn't UTF-8. Which line is named is only tested.
- A line with more than two commas is never taken for a parcel. So one that's whole, or cut short
  after its first comma, never swallows a whole parcel. Any other line is read exactly when it has a
  code field, a service and an HH:MM time, and no field is altered beyond trimming its spaces.
- Dropping a line's byte-order marks drops all those at its very start, and nothing else. That each
  command does so, and then answers as it would without them, is only tested.

**Sorting by a table** (`legacy` makes none of these promises)
- Every valid code gets exactly one chute, for each service and at every minute. That's the first open
  flight of its narrowest route, or hold if none is open. A flight is open until its own time or its
  cutoff for that service, whichever comes first.
- Malformed codes go to hand sorting, and valid ones on a readable line don't.
- A parcel is never sent to a flight that has closed, nor to one at or after its service's cutoff.
  Both go by the time on the parcel's line, within one night: every flight opens again at 12:00.

**Comparing** (valid codes only)
- Against the C routine, a parcel is listed exactly when `sort` would send it down a different chute,
  and then with both chutes. No proof can see into C, so this assumes that the routine's answer depends
  only on the code, service and time, and changes only at noon and at the closing times that it lists.
- Between two tables, a parcel is listed exactly when `sort` would give it a different chute or a
  flight with a different name, and then with both chutes.
- So the ranges contain all the changed codes and no others, and a range's changes are right for every
  code in it.
- The ranges are in order and don't overlap, and two that touch have different changes. The same goes
  for a range's times, for each service.

**Replaying**
- A parcel that's counted adds one to Before and one to After, just where `sort` or `legacy` would send
  it. An unreadable line adds one to hand in both. Each column adds up to the parcels read. That every
  line of the file is counted, and just once, is only tested.
- A parcel counts as changed in the ranges exactly when they list it, and then under its own range,
  service and times. Those counts add up to the total. Adding up the services that share a row is only
  tested.
- A parcel counts as changed with a malformed code exactly when its code is malformed and the two sides
  send it to different places.

**Finishing**
- Three steps are proved to finish without a crash: finding each code's route, choosing a parcel's
  chute from a table, and turning the two sides' chutes into ranges. So is working out all of a
  table's chutes for `compare`, apart from looking up each flight. The other steps are proved right
  if they finish, and that they do is only tested.

## What's only tested
- The C routine, the glue that calls it, and reading its 0 and 99 as hand and hold. test/closing_times.sh
  checks the assumption about its closing times, on every code, service and minute.
- The commands around the proved parts: reading files, passing each line on, sending an unreadable
  one to hand sorting, printing, messages and exit codes. The proofs stop before anything is printed.
  test/every_code.py checks the output against a separate model, on all 1,296,000 codes and for each
  service. It runs `legacy`, and runs `sort` and `compare` on hub.table, two tables of ranges and two
  of prefixes. Its times are those on either side of each closing time. test/edits.py edits each of those
  tables, and checks `--from` in the same way, and `--parcels` on up to a million parcels.
  test/cutoffs.py adds cutoff lines to three of them, and checks `sort` and each form of
  `compare`.
- Which cutoffs get a message, and that it comes before any parcel is read. The tests draw flights and
  cutoffs around noon and midnight, and test/cutoffs.py checks the messages against the model.
- The order of the loads, and that none has two zeros.
- Size. Comparing hub.table takes under half a second. A table with a route for each of the 1,296,000
  codes (test/largest.sh) takes about 6 seconds and 2 GB, and so does comparing two of them. A million
  parcels add under a second between tables, and about 2 seconds with the C routine.

## What's checked as it runs
The C routine runs in a sandbox. `compare` stops unless the routine gives one answer for each code, and
its closing times are clock times.
