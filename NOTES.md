# Notes

## Rules that must always hold
1. Every valid code gets exactly one chute, for each service and at every time of night.
2. A parcel with a malformed code goes to hand sorting, and no readable parcel with a valid one does.
3. A parcel is never sent to a flight at or after its closing time, or its cutoff for that parcel's
   service, whether as first choice or as a fallback.
4. A parcel isn't held, or sent to a fallback, while an earlier choice of its route is still open for
   its service. So a cutoff touches no other service and no other flight.
5. A prefix covers exactly the codes that start with it, and a range exactly those between its ends.
6. A table with a gap or a clash is refused, even if a narrower route covers all of the overlap.
7. The reported ranges contain all the changed codes and no others, and what the report says about a
   range is true of every code in it, at every minute that it names.
8. A replay counts each parcel once on each side, just where `sort` or `legacy` would send it. So
   Before and After each add up to the parcels read, and the Parcels column adds up to those changed
   in the ranges.
9. No whole parcel, and no answer, is lost without a message, so a line with more than two commas is
   never taken for one parcel. The owner allows two exceptions: a parcel that follows a line cut before
   its first comma, and lines added to a file after it's opened.
10. A parcel gets the same answer with or without byte-order marks at the start of its line.

## Other rules that a user would notice
**Parcels**
- Only LF or CR LF ends a line, since no scanner ends its lines with CR alone.
- Blank lines are skipped, and spaces around a field are ignored.
- Byte-order marks at the very start of a line aren't echoed, and a line that's blank without them is
  skipped. A mark anywhere else, even after a space, is part of its field.
- Control characters and invalid bytes are replaced when a line is echoed.

**Tables**
- One byte-order mark at the very start of a table is dropped.
- A table is refused if a comment runs on past a line break other than LF or CR LF, such as CR alone.
- Flights' names are compared exactly, so West and WEST are different flights.
- A table may give chute 99 to a flight, though that's the older routine's word for hold.
- A fallback may close before the flights ahead of it. It's then never used.
- A table is refused, by the line's number, if a cutoff names no flight above it, has a wrong service
  or time, or has too few or too many words. So is a second line for the same flight and service, even
  with the same time. One line may name a service twice, as a route may.
- A cutoff that no route makes use of is allowed. It still gets its message if it's too late.
- Messages about cutoffs come in the order of the lines. The `--from` table's follow, even if it's the
  same file. A table that's refused gets none.

**Replays**
- A repeated line is counted each time, and a line that can't be read counts among the parcels read.
- A row of the ranges stays if it has no parcels, but a row of the loads doesn't.
- If two tables give a chute to different flights, the loads have a row for each, the old one first.
  The older routine's chute 4 shares the row of the table's chute 4, or has no name if there's none.
