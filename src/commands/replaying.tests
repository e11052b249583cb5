// What `compare --parcels` counts.
import server/scenarios { CommandResult }
import /src/main {
  Files, bagged, hub_table, later_west, mark, no_changes, run_chutes, small_table, tidied,
}

fn replay_by_tables(old_table: Str, new_table: Str, night: Str) -> CommandResult {
  files: Files = [("old.table", old_table), ("new.table", new_table), ("night.csv", night)]
  run_chutes("compare new.table --from old.table --parcels night.csv", files)
}

fn replay_by_routine(table: Str, night: Str) -> CommandResult {
  run_chutes("compare new.table --parcels night.csv", [("new.table", table), ("night.csv", night)])
}

test "--parcels counts each row's parcels and each chute's load, despite a line that can't be read"
    with scenarios {
  // Chute 10 has to be listed after chute 4, though its text comes first.
  old_table = small_table.replace("LATE 6", "LATE 10")
  storm = old_table.replace("WEST", "STORM").replace("00:45", "00:15") + "route 04123 economy LATE"
  night = """
    70000,express,00:14
    7Z999,express,00:15
    7Z999,express,00:15

    71230,express,00:45
    71230,economy,00:44
     71230 , standard , 00:15
    80000,standard,23:10
    04123,economy,01:30
    04123,standard,01:30
    4123,economy,23:10
    71230,overnight,23:10

    """
  stdout = """
    36,001 of 1,296,000 codes would get a different chute or flight, in 2 ranges.

    Codes         Count  Services          Arriving     Old table       New table        Parcels

    04123             1  economy           12:00-01:29  chute 1 (EAST)  chute 10 (LATE)        0
                                           01:30-03:29  hold            chute 10 (LATE)        1

    70000-7Z999  36,000  express,standard  12:00-00:14  chute 4 (WEST)  chute 4 (STORM)        1
                                           00:15-00:44  chute 4 (WEST)  chute 10 (LATE)        3
                         economy           12:00-00:14  chute 4 (WEST)  chute 4 (STORM)        0
                                           00:15-00:44  chute 4 (WEST)  hold                   1

    Parcels read: 11
    Changed, in the ranges: 6
    Changed, with a malformed code: 0

    Chute            Before  After
    chute 1 (EAST)        1      1
    chute 4 (WEST)        5      0
    chute 4 (STORM)       0      1
    chute 10 (LATE)       1      5
    hold                  2      2
    hand                  2      2

    """
  stderr = "chutes: line 12: the service isn't express, standard or economy\n"
  expect replay_by_tables(old_table, storm, night) == CommandResult { exit_code: 1, stdout, stderr }
}

test "compare shows what a cutoff does, in codes and in parcels" with scenarios {
  night = """
    70000,standard,00:14
    70000,standard,00:15
    7Z999,economy,00:44
    7Z999,economy,00:44
    71230,economy,00:45
    71230,express,00:30

    """
  stdout = """
    36,000 of 1,296,000 codes would get a different chute or flight, in 1 range.

    Codes         Count  Services  Arriving     Old table       New table       Parcels

    70000-7Z999  36,000  standard  00:15-00:44  chute 4 (WEST)  chute 6 (LATE)        1
                         economy   00:15-00:44  chute 4 (WEST)  hold                  2

    Parcels read: 6
    Changed, in the ranges: 3
    Changed, with a malformed code: 0

    Chute           Before  After
    chute 4 (WEST)       5      2
    chute 6 (LATE)       0      1
    hold                 1      3

    """
  expect replay_by_tables(small_table, bagged, night) == CommandResult { stdout }
}

test "a replay counts a line with three commas once, as hand on both sides" with scenarios {
  night = """
    {mark}71230,express,00:50
    {mark}71230,economy,01:00
    {mark}
    04123,exp71230,express,00:50
    04123,express,23:10

    """
  stdout = """
    36,000 of 1,296,000 codes would get a different chute or flight, in 1 range.

    Codes         Count  Services          Arriving     Old table       New table       Parcels

    70000-7Z999  36,000  express,standard  00:45-01:14  chute 6 (LATE)  chute 4 (WEST)        1
                         economy           00:45-01:14  hold            chute 4 (WEST)        1

    Parcels read: 4
    Changed, in the ranges: 2
    Changed, with a malformed code: 0

    Chute           Before  After
    chute 1 (EAST)       1      1
    chute 4 (WEST)       0      2
    chute 6 (LATE)       1      0
    hold                 1      0
    hand                 1      1

    """
  stderr = "chutes: line 4: the line has the fields of more than one parcel\n"
  expect replay_by_tables(small_table, later_west, night)
    == CommandResult { exit_code: 1, stdout, stderr }
}

test "with no changed codes, there are loads but no ranges" with scenarios {
  night = "04123,express,23:10\n75000,express,00:45\n74999,economy,00:45\n"
  files: Files = [("old.table", small_table), ("new.table", tidied), ("night.csv", night)]
  counts = """
    Parcels read: 3
    Changed, in the ranges: 0
    Changed, with a malformed code: 0

    Chute           Before  After
    chute 1 (EAST)       1      1
    chute 6 (LATE)       1      1
    hold                 1      1

    """
  expect run_chutes("compare new.table --parcels night.csv --from old.table", files)
    == CommandResult { stdout: "{no_changes}\n{counts}" }
}

test "with no parcels, there are no loads" with scenarios {
  counts = """
    Parcels read: 0
    Changed, in the ranges: 0
    Changed, with a malformed code: 0

    """
  expect replay_by_tables(small_table, small_table, each("\n", ""))
    == CommandResult { stdout: "{no_changes}\n{counts}" }
}

test "there's no report if the parcels can't be read" with scenarios {
  files: Files = [("old.table", small_table), ("new.table", later_west), ("folder/x", "")]
  (name, reason) = each(("night.csv", "no such file or folder"), ("folder", "it's a folder"))
  expect run_chutes("compare new.table --from old.table --parcels {name}", files)
    == CommandResult { exit_code: 2, stderr: "chutes: \"{name}\": {reason}\n" }
}

const routine_report: Str = embed "routine_report.txt"

test "the old routine's chutes take the table's names, and malformed codes are counted apart"
    with scenarios {
  set_time_limit(120s)
  night = """
    04123,express,23:10
    04123,economy,01:30
    41230,standard,23:10
    96700,economy,23:29
    QA123,express,02:00
    4123,express,23:10
    4123,economy,02:00
    qa123,express,23:10

    """
  expect replay_by_routine(hub_table.replace("ISLANDS  5", "ISLANDS  7"), night)
    == CommandResult { stdout: routine_report }
}

test "a table's chute 99 isn't the old routine's hold" with scenarios {
  set_time_limit(120s)
  ending = """
    Changed, in the ranges: 1
    Changed, with a malformed code: 0

    Chute            Before  After
    chute 99 (DAWN)       0      1
    hold                  1      0

    """
  outcome = replay_by_routine("flight DAWN 99 06:00\nroute * all DAWN\n", "71230,economy,05:00\n")
  expect outcome.stdout.ends_with(ending)
}
