# Reviews

## 2027-01-09, at f6e982e: no bug found

### For the owner to decide
1. **A cutoff that's later than its flight's time is ignored, with no message.** Add
   `cutoff WEST express 01:00` to hub.table, where WEST closes at 00:45. `71230,express,00:50` still
   goes to chute 6 (LATE), and `compare --from hub.table` finds no change. By the ticket's "in place
   of the time on the flight's line" it would go to chute 4, but by the spec's "never sent to a flight
   that has closed" it mustn't. NOTES.md asks which you want. If the earlier time is to count, should
   such a line be refused, or get a message? A slip is silent too: with `cutoff WEST economy 11:50`,
   meant as 23:50, `71230,economy,00:30` goes to chute 4.
2. **A parcel's line that's cut short can swallow the next parcel, with no message.** README.md names
   this gap. `04123,exp71230,express,23:10` gets one answer and exit code 0. `sort` says hand, a replay
   counts one parcel, and `legacy` says chute 2, where 71230 alone gets chute 4. Should a comma in a
   code get a message?
3. **A table that's cut short may still be accepted,** since exceptions, fallbacks and cutoffs are all
   optional. Cut hub.table just after `route Q* express NORTH`, and `Q1230,express,02:30` is held,
   though LATE is open. Cutoffs at the foot of a table are lost in the same way. `compare --from` is
   the only check. Should a table have to end with a closing line?
4. **Some parcels can go unread, with no message.** `--parcels a.csv --parcels b.csv` replays b.csv
   alone. Lines that are added to a parcels file after the command has opened it aren't read, so a
   scanner's growing log has to come through a pipe. Should the first be refused, and README.md give
   the second?

### What was tried
- The 15 given cases, and 900 random tables against a model written for this review. They had cutoffs
  around noon, midnight and the flights' own times, nested and clashing routes, swapped chutes, chutes
  99 and 2^63 - 1, and flights named `hold`, `all` or `cutoff`. The same 211 were refused. The rest
  agreed on `sort`, and on every row, count and load of `compare --parcels`, with 1,500 parcels each:
  524 with `--from`, and 165 against the C routine.
- Wrong cutoff lines, cutoffs inside comments, byte-order marks, CR LF, CR alone, UTF-16, invalid and
  zero bytes, escape codes, a 100 MB code, and a table cut short at every byte.
- A parcels file emptied, replaced or added to while in use. Links, pipes, `sort` fed its own output,
  closed and full outputs, a slow reader, a line that arrives in pieces, and 300,000 bad lines. Killing
  the C routine's process stops `legacy` with a panic and exit code 101, and gives no wrong chute.
- Size: 648,000 nested routes, 200,000 flights with a cutoff each, a route of 30 flights with 100,000
  exceptions, and a million parcels. The worst runs took 12 seconds and 2.3 GB.
