# chutes

At an overnight hub, each parcel goes down a chute to an aircraft. Its postal code, its service and
the time at which it arrives decide which one. This command makes that choice from a table that a
supervisor can edit, in place of an older C routine that had the ranges of codes written into it.

Before a table is put to use, the command can list exactly which codes it would send somewhere other
than the older routine does, or than last night's table did.

## Sorting parcels
Build the program with `stet build`, which needs a C compiler. That writes tmp/main, and
tmp/main.foreign, which has to stay beside it. Then write a table, and give `sort` some parcels.

    $ cat > tmp/small.table <<END
    flight EAST 1 01:30
    flight WEST 4 00:45
    flight LATE 6 03:30
    route *  all              EAST
    route 7* express          WEST LATE
    route 7* standard,economy WEST
    END
    $ cat > tmp/night.csv <<END
    04123,express,23:10
    71230,express,00:44
    71230,express,00:50
    71230,economy,01:00
    4123,express,23:10
    END
    $ tmp/main sort tmp/small.table tmp/night.csv
    04123,express,23:10 -> chute 1
    71230,express,00:44 -> chute 4
    71230,express,00:50 -> chute 6
    71230,economy,01:00 -> hold
    4123,express,23:10 -> hand

This table sends codes that start with 7 to the flight WEST, which loads from chute 4, and all others
to EAST. Once WEST closes at 00:45, express parcels fall back on LATE, and the slower ones are held
for the next night. The last parcel's code is malformed, so it goes to be sorted by hand.

A parcel is a line of `CODE,SERVICE,HH:MM`. A code is two digits or capital letters and then three
digits, as in 04123 or 4A123. The service is express, standard or economy. A parcel has no date, so a
night runs from 12:00 to 11:59, and one at 23:50 is in time for a flight that closes at 01:30.

If no file is named, `sort` reads standard input and answers each parcel as it arrives.

## Writing a table
A table has three kinds of line, and `#` starts a comment. hub.table is a whole hub's table.

    flight EAST 1 01:30                   # name, chute, and the first minute at which it's closed
    flight LATE 6 03:30
    route *            all      EAST      # codes, services, and flights in order of preference
    route 0*           express  EAST LATE
    route 04000-0B499  express  LATE
    cutoff EAST standard,economy 01:00    # flight, services, and the first minute that's too late

**A flight** has a name and a chute of its own, and its line stands above the routes and cutoffs that
name it. To cancel a flight, make it close at 12:00, so that it's closed all night.

**A route** has a prefix, a range or a single code, and digits come before letters. Its services are
`all` or a list such as `standard,economy`. A parcel takes the first of its route's flights that's
still open, and goes to `hold` if none is.

For each service, a route that lies inside another is an exception to it, wherever it stands. The
exception replaces the wider route whole, and doesn't fall back on that route's flights. A table is
refused if two routes overlap in any other way, or if it leaves a code with no route.

**A cutoff** closes a flight early for some services, on every route that names it, whether as first
choice or as a fallback. Above, the last economy parcel for EAST arrives at 00:59, and the last express
one at 01:29. A cutoff of 12:00 keeps its services off the flight all night. A table is refused if two
lines give a flight a cutoff for the same service.

A cutoff never keeps a flight open past its closing time, so put the latest service's time on the
flight's own line. Each cutoff line that's later in the night than that gets a message on standard
error before any parcel is read, from any command that reads the table. The table is still used, and
the exit code doesn't change. A canceled flight takes no parcels, whatever cutoffs it has, and they get
no message.

A table is UTF-8 text. One that isn't, even in a comment, is refused by its first such line.

## Seeing what an edit does
`compare TABLE --from OLD` lists the codes that TABLE would treat differently from the table OLD. An
answer has changed if its chute's number or its flight's name differs. Here WEST closes half an hour
later.

    $ sed 's/00:45/01:15/' tmp/small.table > tmp/tonight.table
    $ tmp/main compare tmp/tonight.table --from tmp/small.table
    36,000 of 1,296,000 codes would get a different chute or flight, in 1 range.

    Codes         Count  Services          Arriving     Old table       New table

    70000-7Z999  36,000  express           00:45-01:14  chute 6 (LATE)  chute 4 (WEST)
                         standard,economy  00:45-01:14  hold            chute 4 (WEST)

Each changed code is in one range, and the range's rows give every service and arrival time at which
its answer differs. Ranges of codes and of times include both ends.

`--parcels FILE` also replays a night's parcels through both sides. Its lines are those that `sort`
reads.

    $ tmp/main compare tmp/tonight.table --from tmp/small.table --parcels tmp/night.csv
    36,000 of 1,296,000 codes would get a different chute or flight, in 1 range.

    Codes         Count  Services          Arriving     Old table       New table       Parcels

    70000-7Z999  36,000  express           00:45-01:14  chute 6 (LATE)  chute 4 (WEST)        1
                         standard,economy  00:45-01:14  hold            chute 4 (WEST)        1

    Parcels read: 5
    Changed, in the ranges: 2
    Changed, with a malformed code: 0

    Chute           Before  After
    chute 1 (EAST)       1      1
    chute 4 (WEST)       1      3
    chute 6 (LATE)       1      0
    hold                 1      0
    hand                 1      1

Each row gains a count of the parcels with its codes, services and times. Last come the loads, which
say how many parcels each side sends to each destination.

## Comparing with the older routine
The older routine is legacy/chute.c, which was written for this project with two faults that are kept
on purpose. It reads a code as a number, so it loses leading zeros and stops at letters. `legacy` sorts
parcels by it, and `compare` compares with it when there's no `--from`.

    $ echo 04123,express,23:10 | tmp/main legacy
    04123,express,23:10 -> chute 2
    $ tmp/main compare hub.table | head -n 14
    1,151,771 of 1,296,000 codes would go down a different chute, in 21 ranges.

    Codes          Count  Services          Arriving     Old routine  New table

    00000              1  express           12:00-01:29  hand         chute 1 (EAST)
                                            01:30-03:29  hand         chute 6 (LATE)
                                            03:30-11:59  hand         hold
                          standard,economy  12:00-01:29  hand         chute 1 (EAST)
                                            01:30-11:59  hand         hold

    00030-00049       20  express           12:00-01:29  chute 2      chute 1 (EAST)
                                            01:30-01:59  chute 2      chute 6 (LATE)
                          standard,economy  12:00-01:29  chute 2      chute 1 (EAST)
                                            01:30-01:59  chute 2      hold

The routine knows no flights' names, so this comparison is by chute number alone. If two flights swap
their chutes and their routes, that only shows between two tables.

The ranges cover valid codes only. The routine may fly or hold a malformed one such as 4123, which a
table sends to hand sorting. `--parcels` works here too, and counts those changes on a line of their own.

## Bad lines and exit codes
A line whose service or time can't be read goes to hand sorting with a message, and the rest are still
sorted. A replay counts it as hand on both sides, and still prints its whole report. A malformed code
alone is routine, and gets no message.

A line with more than two commas can't be read either, since it may be one that was cut short and ran
into the next. Byte-order marks at the very start of a line are no part of it, so files that a
spreadsheet saved can be joined with `cat`.

The exit code is 1 if a parcel's line couldn't be read, and 2 for a wrong command, table or file.
Otherwise it's 0, whether or not `compare` finds changes. An option that's given twice is a wrong
command, even with the same file. If the output can't be written, as on a full disk, the command says
so and stops at once, with 2.

## Limits
- `sort` reads the table once, when it starts. Restart it to take up an edit, such as a canceled flight.
- Lines that are added to a parcels file after it's opened aren't read, so a growing log has to come
  through a pipe.
- A line that's cut before its first comma and runs into the next, as in `04171230,express,23:10`,
  passes for one parcel with a malformed code, and gets no message.
- A table needs no closing line, so one that's cut short may be accepted, without its last exceptions,
  fallbacks or cutoffs. Check it against the table before it, with `compare --from`.
- Comparing hub.table takes under half a second. A table with a route for each of the 1,296,000 codes
  takes about 6 seconds and 2 GB, and so does comparing two of them.
- With hub.table, replaying a million parcels adds under a second between tables, and about 2 seconds
  with the C routine. With two tables of 100,000 routes and parcels in random order, it adds about 3
  seconds.

## What's proved
These rules hold for every table and parcel, and `stet prove` checks them. They're about the answers
that the program works out. The proofs don't cover reading files or printing, and the next section lists
what they leave out.

**Reading**
- A prefix covers exactly the codes that start with it, a range exactly those between its ends, and a
  single code only itself. Each is accepted as long as some code matches it. No two codes are read as
  the same one.
- An accepted table has just the flights, routes and cutoffs that its lines give. No two flights share
  a chute or a name, and no two lines give a flight a cutoff for the same service.
- A table's routes are refused exactly when they leave a gap or overlap wrongly, even where a narrower
  route covers the overlap. The fault that's found is real.
- A table is refused for its encoding exactly when it isn't UTF-8.
- A line with more than two commas is never taken for a parcel. So one that's whole, or cut short
  after its first comma, never swallows a whole parcel. Any other line is read exactly when it has a
  code field, a service and an HH:MM time, and no field is altered beyond trimming its spaces.
- Dropping a line's byte-order marks drops all those at its very start, and nothing else.

**Sorting by a table** (`legacy` makes none of these promises)
- Every valid code gets exactly one chute, for each service and at every minute. That's the first open
  flight of its narrowest route, or hold if none is open. A flight is open until its own time or its
  cutoff for that service, whichever comes first.
- Malformed codes go to hand sorting, and valid ones on a readable line don't.
- A parcel is never sent to a flight that has closed, nor to one at or after its service's cutoff.
  Both go by the time on the parcel's line, within one night: every flight opens again at 12:00.

**Comparing** (valid codes only)
- Against the C routine, a parcel is listed exactly when `sort` would send it down a different chute,
  and then with both chutes. No proof can see into C, so this assumes that the routine's answer depends
  only on the code, service and time, and changes only at noon and at the closing times that it lists.
- Between two tables, a parcel is listed exactly when `sort` would give it a different chute or a
  flight with a different name, and then with both chutes.
- So the ranges contain all the changed codes and no others, and a range's changes are right for every
  code in it.
- The ranges are in order and don't overlap, and two that touch have different changes. The same goes
  for a range's times, for each service.

**Replaying**
- A parcel that's counted adds one to Before and one to After, just where `sort` or `legacy` would send
  it. An unreadable line adds one to hand in both. Each column adds up to the parcels read.
- A parcel counts as changed in the ranges exactly when they list it, and then under its own range,
  service and times. Those counts add up to the total.
- A parcel counts as changed with a malformed code exactly when its code is malformed and the two sides
  send it to different places.

**Finishing**
- Three steps are proved to finish without a crash: finding each code's route, choosing a parcel's
  chute from a table, and turning the two sides' chutes into ranges. So is working out all of a
  table's chutes for `compare`, apart from looking up each flight. The other steps are proved right
  if they finish.

## What's only tested
`stet test --scripts` runs these tests.

- **The commands around the proved parts.** Tests alone cover reading files, passing what was read from
  one step to the next, printing, messages and exit codes. That includes the report's rows, its flights'
  names and its counts of codes.
- **Tables.** Tests show that every well-written line is accepted, that a route or a cutoff above its
  flight's line is refused, and that no comment hides the next line. They check which line is named as
  not UTF-8, which cutoffs get a message, and that it comes before any parcel is read.
- **Parcels' lines.** Tests show that an unreadable line goes to hand sorting, and that each command
  drops a line's byte-order marks and then answers as it would without them.
- **Replays.** Tests show that every line of the file is counted, and just once, and that the services
  that share a row are added up. They check the order of the loads, and that none has two zeros.
- **The C routine.** Tests alone cover the routine, the glue that calls it, and reading its 0 and 99 as
  hand and hold. test/closing_times.sh checks the assumption about its closing times, on every code,
  service and minute.
- **Finishing.** That the other steps finish without a crash is only tested. test/largest.sh runs a
  table with a route for every code. The times and the memory under Limits were measured by hand.

Three scripts check the printed output against a separate model, on all 1,296,000 codes and for each
service. Their times are those on either side of each closing time and cutoff.

- test/every_code.py runs `legacy`, and runs `sort` and `compare` on hub.table, two tables of ranges and
  two of prefixes.
- test/edits.py edits each of those tables, and checks `--from` in the same way, and `--parcels` on up to
  a million parcels.
- test/cutoffs.py adds cutoff lines to three of them, and checks `sort`, each form of `compare`, and the
  messages about cutoffs.

## What's checked as it runs
The C routine runs in a sandbox. `compare` stops unless the routine gives one answer for each code, and
its closing times are clock times.

## Finding your way in the code
src/main.stet is the command, and each other module in src/ begins by saying what it's for. A module's
own tests are beside it. The tests of whole commands are in src/commands/, with a file for each subject,
and src/main.tests has the tables and helpers that they share. The scripts in test/ run the built
program, and test/support/ has their model and their checks. NOTES.md lists the rules that must always
hold.
