// The ranges that `compare` lists.
import server/scenarios { CommandResult }
import /src/main { compare_tables, hub_table, no_changes, run_chutes, small_table, tidied }

test "compare finds the codes with a leading zero or a letter that the routine misreads"
    with scenarios {
  set_time_limit(120s)
  outcome = run_chutes("compare hub.table", [("hub.table", hub_table)])
  expect outcome.exit_code == 0 and outcome.stderr == ""

  [summary, _, _, ..] = outcome.stdout.lines() else panic("the report has headings")
  expect summary == "1,151,771 of 1,296,000 codes would go down a different chute, in 21 ranges."

  rows = outcome.stdout.lines()[3..].filter(line => line != "" and not line.starts_with(" "))
  expect rows.map(row => row.cut(' ').0).join(" ")
    == "00000 00030-00049 00050-00069 00070-00099 00300-00499 00500-00699 00700-00999 "
      + "03000-04999 05000-06999 07000-09999 0A000-0Z999 3A000-3Z999 4A000-4Z999 5A000-5Z999 "
      + "6A000-6Z999 7A000-7Z999 8A000-8Z999 9A000-9Z999 A0000-PZ999 Q0000-QZ999 R0000-ZZ999"
}

// It copies the C routine, faults and all, but a table can't send a valid code to hand sorting.
const like_routine: Str = embed "like_routine.table"

test "a table that copies the routine differs only where the routine sorts by hand" with scenarios {
  set_time_limit(120s)
  stdout = """
    962,001 of 1,296,000 codes would go down a different chute, in 3 ranges.

    Codes          Count  Services  Arriving     Old routine  New table

    00000              1  all       12:00-11:59  hand         hold

    0A000-0Z999   26,000  all       12:00-11:59  hand         hold

    A0000-ZZ999  936,000  all       12:00-11:59  hand         hold

    """
  expect run_chutes("compare t.table", [("t.table", like_routine)]) == CommandResult { stdout }
}

test "--from shows just what moving a closing time does" with scenarios {
  stdout = """
    1,008,000 of 1,296,000 codes would get a different chute or flight, in 4 ranges.

    Codes          Count  Services          Arriving     Old table       New table

    70000-96699   78,700  express           00:45-01:14  chute 6 (LATE)  chute 4 (WEST)
                          standard,economy  00:45-01:14  hold            chute 4 (WEST)

    96700-96999      300  express           00:45-01:14  chute 6 (LATE)  chute 4 (WEST)
                          standard          00:45-01:14  hold            chute 4 (WEST)

    97000-PZ999  605,000  express           00:45-01:14  chute 6 (LATE)  chute 4 (WEST)
                          standard,economy  00:45-01:14  hold            chute 4 (WEST)

    R0000-ZZ999  324,000  express           00:45-01:14  chute 6 (LATE)  chute 4 (WEST)
                          standard,economy  00:45-01:14  hold            chute 4 (WEST)

    """
  expect compare_tables(hub_table, hub_table.replace("00:45", "01:15")) == CommandResult { stdout }
}

test "a chute that's given to another flight is a change, and so is a flight's new chute"
    with scenarios {
  old_table = "flight EAST 1 01:30\nflight WEST 4 01:30\nroute * all EAST\nroute 7* all WEST\n"
  new_table = "flight WEST 1 01:30\nflight EAST 4 01:30\nroute * all WEST\nroute 7* all EAST\n"
    + "route 75* all WEST\n"
  stdout = """
    1,296,000 of 1,296,000 codes would get a different chute or flight, in 5 ranges.

    Codes            Count  Services  Arriving     Old table       New table

    00000-6Z999    252,000  all       12:00-01:29  chute 1 (EAST)  chute 1 (WEST)

    70000-74999      5,000  all       12:00-01:29  chute 4 (WEST)  chute 4 (EAST)

    75000-75999      1,000  all       12:00-01:29  chute 4 (WEST)  chute 1 (WEST)

    76000-7Z999     30,000  all       12:00-01:29  chute 4 (WEST)  chute 4 (EAST)

    80000-ZZ999  1,008,000  all       12:00-01:29  chute 1 (EAST)  chute 1 (WEST)

    """
  expect compare_tables(old_table, new_table) == CommandResult { stdout }
}

test "an edit that alters no answer is no change, even if it renames a flight that's never used"
    with scenarios {
  expect compare_tables(small_table + "flight IDLE 9 04:00", tidied)
    == CommandResult { stdout: no_changes }
}

test "cutoffs that alter no answer are no change" with scenarios {
  old_table = small_table.replace("01:30", "01:00")
  new_table = small_table + "cutoff EAST all 01:00\ncutoff LATE economy 02:00\n"
  expect compare_tables(old_table, new_table) == CommandResult { stdout: no_changes }
}
