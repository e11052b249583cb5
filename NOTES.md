# Notes

## Open questions about the spec
None.

## Rules that must always hold
1. Every valid code gets exactly one chute, for each service and at every time of night.
2. A parcel with a malformed code goes to hand sorting, and no readable parcel with a valid one does.
3. A parcel is never sent to a flight that has closed, whatever cutoffs the flight has.
4. A parcel isn't held, or sent to a fallback, while an earlier choice of its rule is still open for
   its service.
5. The reported ranges contain all the changed codes and no others. Between two tables, a code has
   changed if its chute's number or its flight's name has.
6. What the report says about a range is true of every code in it, at every minute that it names.
7. A prefix covers exactly the codes that start with it, and a range exactly those between its ends.
8. A table with a gap or a clash is refused, even if a narrower route covers all of the overlap.
9. No whole parcel, and no answer, is lost without a message. The owner allows two exceptions: a parcel
   that follows a line cut before its first comma, and lines added to a file after it's opened.
10. A replay counts each parcel once on each side, just where `sort` or `legacy` would send it. So
    Before and After each add up to the parcels read, and the Parcels column adds up to those changed
    in the ranges.
11. A parcel that arrives at or after its service's cutoff for a flight isn't sent to that flight, on
    any route, whether as first choice or as a fallback.
12. A table without cutoffs goes by its flights' times alone, and a cutoff touches no other service
    and no other flight.
13. A parcel gets the same answer with or without byte-order marks at the start of its line.
14. A line with more than two commas is never taken for one parcel.

## Decided by the owner
- A parcel has a time and no date, so a night runs from 12:00 to 11:59. A parcel at 23:50 is in time
  for a flight that closes at 01:30. One at 12:00 counts toward the coming night, when every flight is
  open again.
- A flight is closed in the minute that it closes. The last parcel for 01:30 arrives at 01:29.
- A parcel whose fallbacks have closed too goes down the hold chute, to wait for the next night. Hand
  sorting is kept for what can't be read.
- Of two rules that cover a code, the one that lies inside the other wins, wherever it stands in the
  table. A table is refused if two rules overlap in any other way, or if a code has no rule.
- An exception replaces the wider route whole. It doesn't fall back on that route's flights.
- A code is two digits or capital letters, then three digits, as in 04123 or 4A123. Small letters are
  malformed.
- The older routine is the one in legacy/, which was written for this project. The two faults that the
  spec names are kept on purpose.
- The ranges cover valid codes only. The older routine flies or holds some malformed ones, such as
  4123, which a table sends to hand sorting. Only `--parcels` shows that, as a count.
- The comparison with the older routine is by chute number, since it gives nothing else. So if two
  flights swap chutes and routes, that only shows between two tables.
- 99 is only the older routine's word for hold. A table may give chute 99 to a flight.
- No scanner ends its lines with CR alone, so only LF or CR LF ends a line.
- `sort` reads the table once, and has to be restarted to take up an edit.
- A cutoff can't keep a flight open past the time on the flight's own line. A table with such a cutoff
  is accepted, the earlier time counts, and the line gets a message unless the flight is canceled.

## Other rules that a user would notice
- A parcel whose service or time can't be read goes to hand sorting, with a message, and the rest are
  still sorted. A malformed code alone is routine, and gets no message.
- Blank lines among the parcels are skipped, and spaces around a field are ignored.
- Byte-order marks at the very start of a parcel's line aren't echoed, and a line that's blank without
  them is skipped. A mark anywhere else, even after a space, is part of its field.
- Each parcel's line is echoed with its chute, with control characters and invalid bytes replaced.
- A table is refused if a comment runs on past a line break other than LF or CR LF, such as CR alone.
- Each flight has a name and a chute of its own, and is declared above the routes that name it.
- A flight that closes at 12:00 is closed all night, which is how to cancel one.
- A cutoff's time is read within the night, so 12:00 keeps its services off the flight all night.
- A cutoff that no route makes use of is allowed. It still gets its message if it's too late.
- Messages about cutoffs come in the order of the lines. The `--from` table's follow, even if it's the
  same file. A table that's refused gets none.
- A table is refused, by the line's number, if a cutoff names no flight above it, has a wrong service
  or time, or has too few or too many words. So is a second line for the same flight and service, even
  with the same time. One line may name a service twice, as a route may.
- A fallback may close before the flights ahead of it. It's then never used.
- `compare` exits with 0 whether or not it finds changes.
- Flights' names are compared exactly, so West and WEST are different flights.
- A replay skips blank lines, and counts a repeated line each time. A line that can't be read gets
  `sort`'s message, counts as read and as hand on both sides, and makes the exit code 1.
- A row of the ranges stays if it has no parcels, but a row of the loads doesn't.
- If two tables give a chute to different flights, the loads have a row for each, the old one first.
  The older routine's chute 4 shares the row of the table's chute 4, or has no name if there's none.
