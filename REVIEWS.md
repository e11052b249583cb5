# Reviews

The owner has decided questions 1 to 7 below. README.md and NOTES.md say what holds now.

## 2027-01-09, at f6e982e: no bug found

### For the owner to decide
1. **A cutoff that's later than its flight's time is ignored, with no message.** Add
   `cutoff WEST express 01:00` to hub.table, where WEST closes at 00:45. `71230,express,00:50` still
   goes to chute 6 (LATE), and `compare --from hub.table` finds no change. By the ticket's "in place
   of the time on the flight's line" it would go to chute 4, but by the spec's "never sent to a flight
   that has closed" it mustn't. NOTES.md asks which you want. If the earlier time is to count, should
   such a line be refused, or get a message? A slip is silent too: with `cutoff WEST economy 11:50`,
   meant as 23:50, `71230,economy,00:30` goes to chute 4.
2. **A parcel's line that's cut short can swallow the next parcel, with no message.** README.md names
   this gap. `04123,exp71230,express,23:10` gets one answer and exit code 0. `sort` says hand, a replay
   counts one parcel, and `legacy` says chute 2, where 71230 alone gets chute 4. Should a comma in a
   code get a message?
3. **A table that's cut short may still be accepted,** since exceptions, fallbacks and cutoffs are all
   optional. Cut hub.table just after `route Q* express NORTH`, and `Q1230,express,02:30` is held,
   though LATE is open. Cutoffs at the foot of a table are lost in the same way. `compare --from` is
   the only check. Should a table have to end with a closing line?
4. **Some parcels can go unread, with no message.** `--parcels a.csv --parcels b.csv` replays b.csv
   alone. Lines that are added to a parcels file after the command has opened it aren't read, so a
   scanner's growing log has to come through a pipe. Should the first be refused, and README.md give
   the second?

### What was tried
- The 15 given cases, and 900 random tables against a model written for this review. They had cutoffs
  around noon, midnight and the flights' own times, nested and clashing routes, swapped chutes, chutes
  99 and 2^63 - 1, and flights named `hold`, `all` or `cutoff`. The same 211 were refused. The rest
  agreed on `sort`, and on every row, count and load of `compare --parcels`, with 1,500 parcels each:
  524 with `--from`, and 165 against the C routine.
- Wrong cutoff lines, cutoffs inside comments, byte-order marks, CR LF, CR alone, UTF-16, invalid and
  zero bytes, escape codes, a 100 MB code, and a table cut short at every byte.
- A parcels file emptied, replaced or added to while in use. Links, pipes, `sort` fed its own output,
  closed and full outputs, a slow reader, a line that arrives in pieces, and 300,000 bad lines. Killing
  the C routine's process stops `legacy` with a panic and exit code 101, and gives no wrong chute.
- Size: 648,000 nested routes, 200,000 flights with a cutoff each, a route of 30 flights with 100,000
  exceptions, and a million parcels. The worst runs took 12 seconds and 2.3 GB.

## 2027-01-09, at 567239c: a second look, and no bug found

### For the owner to decide
The four questions above are still open. These are new.

5. **Joining two parcels files can send a good parcel to hand sorting, with no message.** A file that's
   saved with a byte-order mark is read properly, but only the first mark is dropped. Put the mark and
   `71230,express,23:10` in a.csv, and run `cat a.csv a.csv | tmp/main sort hub.table`. The two lines
   look the same, but the first gets chute 4 and the second gets hand, with exit code 0. A replay
   counts the second as hand on both sides. Joining files is the way around question 4. Should a mark
   be dropped at the start of any line?
6. **With `--from` given twice, only the last table counts,** as with `--parcels` in question 4. With
   README.md's tonight.table, `compare tonight.table --from hub.table --from tonight.table` says that 0
   codes change, with no message, though 1,008,000 differ from hub.table. Should it be refused?
7. **One byte in a comment can stop a table, and the message names no line.** Add `# Zürich` to
   hub.table and save it as Windows-1252. It's refused with "it isn't UTF-8 text" and exit code 2.
   Should the message name the line, or README.md say that a table has to be UTF-8?

### What was tried
- The report, read back as a supervisor would read it, at every minute and for each service: 150 random
  tables, each with 12 codes at the edges of routes, which makes 7.8 million parcels. `sort` and the
  report's rows, counts and loads all matched a new model, or `legacy` for the C routine's side. Flights
  had names such as `東京`, `A,B`, `00:15` and `hand`.
- On those tables, swapping the two sides swapped the answers, and shuffling the routes and cutoffs
  changed nothing. Without their cutoffs, `sort` and `compare` printed the same bytes as the program
  from before the ticket (0f5d9e9).
- Wrong, repeated, empty and misplaced arguments, folders, file names that aren't UTF-8, and one pipe
  named as two files. Starting through a link or the PATH, with no environment, or without main.foreign.
- Terminals, a hang-up, sockets, non-blocking pipes, a stalled or full standard error, signals, `nohup`,
  and output added to the file being read. No answer was lost without a message or a failing exit code.
- Ten million parcels through each command, with no growth in memory. `legacy` left idle for five
  minutes, on one core, and eight at once. A route with a flight for every minute and 2,000 exceptions
  gave a report of 5.8 million lines in 6 seconds.
- A route or a cutoff above its flight's line, a table given twice, no-break spaces, and odd chute
  numbers, times and patterns. Quoted CSV, headers and a scanner's framing bytes go to hand sorting.
- With files limited to 1 KB (`ulimit -f 1`), calling the C routine panics, and wrongly blames too many
  open files. It works with 1 MB, so this isn't counted as a bug.
