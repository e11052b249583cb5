# Notes

## Open questions about the spec
SPEC.md is a brief, so these were decided without the owner.

- **When does one night end and the next begin?** A parcel has a time and no date, so a night runs
  from 12:00 to 11:59. A parcel at 23:50 is in time for a flight that closes at 01:30. One at 12:00
  counts toward the coming night, when every flight is open again.
- **Is a flight open in the minute that it closes?** No. The last parcel for 01:30 arrives at 01:29.
- **Where does a parcel go when its fallbacks have closed too?** Down the hold chute, to wait for
  the next night. Hand sorting is kept for what can't be read.
- **Which rule wins when two cover a code?** The one that lies inside the other, wherever it stands
  in the table. A table is refused if two rules overlap in any other way, or if a code has no rule.
- **What do the codes look like?** Two digits or capital letters, then three digits, as in 04123 or
  4A123. Small letters are malformed.
- **What does the older routine do?** None was given, so legacy/ holds one that was written for this
  project, with the two faults that the spec names. They are kept on purpose.
- **Should the report mention malformed codes?** It covers valid codes only. The older routine lets
  some malformed ones fly, such as 4123, and the table sends them all to hand sorting. A supervisor
  isn't told of that change. A line in the report could say so.
- **Is it a change when a chute goes to another flight?** No. The comparison is by chute number, since
  the older routine gives nothing else. So if two flights swap chutes and routes, none is reported.
- **Is 99 a real chute?** The older routine answers 99 for hold, but a table may give chute 99 to a
  flight, and the report then lists hold to chute 99 as a change. If 99 is the hold chute on the
  floor, held parcels would reach that flight after it closes, and such a table should be refused.
- **Does any scanner end its lines with CR alone?** Only LF or CR LF ends a line. So such parcels get
  no answer until an LF or the end of the input, and are then reported as having run together.
- **Should `sort` notice a change to the table?** It reads the table once. A flight that's canceled
  during the night goes on getting parcels until `sort` is started again.

## Rules that must always hold
1. Every valid code gets exactly one chute, for each service and at every time of night.
2. A parcel with a malformed code goes to hand sorting, and no readable parcel with a valid one does.
3. A parcel is never sent to a flight that has closed.
4. A parcel isn't held, or sent to a fallback, while an earlier choice of its rule is still open.
5. The reported ranges contain all the changed codes and no others.
6. What the report says about a range is true of every code in it, at every minute that it names.
7. A prefix covers exactly the codes that start with it, and a range exactly those between its ends.
8. A table with a gap or a clash is refused, even if a narrower route covers all of the overlap.
9. No whole parcel, and no answer, is lost without a message.

## Other rules that a user would notice
- A parcel whose service or time can't be read goes to hand sorting, with a message, and the rest are
  still sorted. A malformed code alone is routine, and gets no message.
- A line with four or more commas is taken for parcels that have run together. It goes to hand sorting
  as a whole, with a message. One stray comma in a code just makes it malformed.
- Blank lines among the parcels are skipped, and spaces around a field are ignored.
- Each parcel's line is echoed with its chute, with control characters and invalid bytes replaced.
- A table is refused if a comment runs on past a line break other than LF or CR LF, such as CR alone.
- Each flight has a name and a chute of its own, and is declared above the routes that name it.
- A flight that closes at 12:00 is closed all night, which is how to cancel one.
- A fallback may close before the flights ahead of it. It's then never used.
- An exception replaces the wider route whole. It doesn't fall back on that route's flights.
- `compare` exits with 0 whether or not it finds changes.
