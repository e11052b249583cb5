// Most of these tests run the real main on a simulated machine.
import system { FakeStdin, FakeStdout }
import server/scenarios { CommandResult, run_command, write_file }

pub const hub_table: Str = embed "../hub.table"

pub const small_table = """
  flight EAST 1 01:30
  flight WEST 4 00:45
  flight LATE 6 03:30
  route * all EAST
  route 7* express,standard WEST LATE
  route 7* economy WEST

  """

// It gives the same answers as small_table.
pub const tidied = """
  # Tidied.
  flight SPARE 9 04:00
  flight LATE 6 03:30
  flight WEST 4 00:45
  flight EAST 1 01:30
  route 70000-7Z999 all WEST
  route 70000-74999 express,standard WEST LATE
  route 75000-7Z999 express,standard WEST LATE
  route 00000-6Z999 all EAST
  route 80000-ZZ999 all EAST
  """

pub const bagged = small_table + "cutoff WEST standard,economy 00:15  # bagged\n"

pub const later_west = small_table.replace("00:45", "01:15")

pub const mark = "\u{feff}"  // a byte-order mark

// All that `compare --from` prints if two tables give the same answers.
pub const no_changes = "0 of 1,296,000 codes would get a different chute or flight, in 0 ranges.\n"

// Each file's name, and its text or bytes.
pub type Files = List<(Str, [u8])>

// Runs the real main on a simulated machine that has these files.
pub fn run_chutes(command: Str, files: [(Str, [u8])] = [], input: [u8] = []) -> CommandResult {
  var outcome = CommandResult {}
  scenarios.run(main, autostart: false, files: files, () => {
    outcome = run_command(command, input)
  })

  outcome
}

// Checks that a table sends each parcel to the chute beside it, with just these messages.
pub fn check_sorted(table: Str, sorted: [(Str, Str)], stderr: Str = "") {
  input = sorted.map(row => "{row.0}\n").join("")
  stdout = sorted.map(row => "{row.0} -> {row.1}\n").join("")
  expect run_chutes("sort t.table", [("t.table", table)], input) == CommandResult { stdout, stderr }
}

pub fn compare_tables(old_table: Str, new_table: Str) -> CommandResult {
  files: Files = [("old.table", old_table), ("new.table", new_table)]
  run_chutes("compare new.table --from old.table", files)
}

// Runs a test's commands on a machine that starts with these files.
fn with_tool(scene: fn()) {
  scenarios.run(
    main,
    autostart: false,
    files: [("hub.table", hub_table), ("parcels", "04123,express,23:10\n")],
    scene,
  )
}

test "a missing file or a wrong command exits with 2" with scenarios {
  with_tool(() => {
    expect run_command("legacy x")
      == CommandResult { exit_code: 2, stderr: "chutes: \"x\": no such file or folder\n" }
    expect run_command("launch").exit_code == 2
  })
}

// Runs `compare new.table` with these options, on a machine that has these files.
fn compare_with(options: Str, files: [(Str, Text)], check: fn(CommandResult)) {
  with_tool(() => {
    for (name, text) in files { write_file(name, text) }
    check(run_command("compare new.table {options}"))
  })
}

test "--parcels counts each row's parcels and each chute's load, despite a line that can't be read"
    with scenarios {
  // Chute 10 has to be listed after chute 4, though its text comes first.
  old_table = small_table.replace("LATE 6", "LATE 10")
  storm = old_table.replace("WEST", "STORM").replace("00:45", "00:15") + "route 04123 economy LATE"
  night = """
    70000,express,00:14
    7Z999,express,00:15
    7Z999,express,00:15

    71230,express,00:45
    71230,economy,00:44
     71230 , standard , 00:15
    80000,standard,23:10
    04123,economy,01:30
    04123,standard,01:30
    4123,economy,23:10
    71230,overnight,23:10

    """
  files: List<(Str, Text)> = [("old.table", old_table), ("new.table", storm), ("night.csv", night)]
  expected = """
    36,001 of 1,296,000 codes would get a different chute or flight, in 2 ranges.

    Codes         Count  Services          Arriving     Old table       New table        Parcels

    04123             1  economy           12:00-01:29  chute 1 (EAST)  chute 10 (LATE)        0
                                           01:30-03:29  hold            chute 10 (LATE)        1

    70000-7Z999  36,000  express,standard  12:00-00:14  chute 4 (WEST)  chute 4 (STORM)        1
                                           00:15-00:44  chute 4 (WEST)  chute 10 (LATE)        3
                         economy           12:00-00:14  chute 4 (WEST)  chute 4 (STORM)        0
                                           00:15-00:44  chute 4 (WEST)  hold                   1

    Parcels read: 11
    Changed, in the ranges: 6
    Changed, with a malformed code: 0

    Chute            Before  After
    chute 1 (EAST)        1      1
    chute 4 (WEST)        5      0
    chute 4 (STORM)       0      1
    chute 10 (LATE)       1      5
    hold                  2      2
    hand                  2      2

    """
  stderr = "chutes: line 12: the service isn't express, standard or economy\n"
  compare_with("--from old.table --parcels night.csv", files, outcome => {
    expect outcome == CommandResult { exit_code: 1, stdout: expected, stderr }
  })
}

test "with no changed codes, there are loads but no ranges" with scenarios {
  night = "04123,express,23:10\n75000,express,00:45\n74999,economy,00:45\n"
  files: List<(Str, Text)> = [
    ("old.table", small_table),
    ("new.table", tidied),
    ("night.csv", night),
  ]
  expected = """
    0 of 1,296,000 codes would get a different chute or flight, in 0 ranges.

    Parcels read: 3
    Changed, in the ranges: 0
    Changed, with a malformed code: 0

    Chute           Before  After
    chute 1 (EAST)       1      1
    chute 6 (LATE)       1      1
    hold                 1      1

    """
  compare_with("--parcels night.csv --from old.table", files, outcome => {
    expect outcome == CommandResult { stdout: expected }
  })
}

test "with no parcels, there are no loads" with scenarios {
  files: List<(Str, Text)> = [
    ("old.table", small_table),
    ("new.table", small_table),
    ("night.csv", each("\n", "")),
  ]
  expected = """
    0 of 1,296,000 codes would get a different chute or flight, in 0 ranges.

    Parcels read: 0
    Changed, in the ranges: 0
    Changed, with a malformed code: 0

    """
  compare_with("--from old.table --parcels night.csv", files, outcome => {
    expect outcome == CommandResult { stdout: expected }
  })
}

test "there's no report if the parcels can't be read" with scenarios {
  files: List<(Str, Text)> = [
    ("old.table", small_table),
    ("new.table", later_west),
    ("folder/x", ""),
  ]
  (name, reason) = each(("night.csv", "no such file or folder"), ("folder", "it's a folder"))
  stderr = "chutes: \"{name}\": {reason}\n"
  compare_with("--from old.table --parcels {name}", files, outcome => {
    expect outcome == CommandResult { exit_code: 2, stderr }
  })
}

const routine_report: Str = embed "routine_report.txt"

test "the old routine's chutes take the table's names, and malformed codes are counted apart"
    with scenarios {
  set_time_limit(120s)
  night = """
    04123,express,23:10
    04123,economy,01:30
    41230,standard,23:10
    96700,economy,23:29
    QA123,express,02:00
    4123,express,23:10
    4123,economy,02:00
    qa123,express,23:10

    """
  files: List<(Str, Text)> = [
    ("new.table", hub_table.replace("ISLANDS  5", "ISLANDS  7")),
    ("night.csv", night),
  ]
  compare_with("--parcels night.csv", files, outcome => {
    expect outcome == CommandResult { stdout: routine_report }
  })
}

test "a table's chute 99 isn't the old routine's hold" with scenarios {
  set_time_limit(120s)
  files: List<(Str, Text)> = [
    ("new.table", "flight DAWN 99 06:00\nroute * all DAWN\n"),
    ("night.csv", "71230,economy,05:00\n"),
  ]
  ending = """
    Changed, in the ranges: 1
    Changed, with a malformed code: 0

    Chute            Before  After
    chute 99 (DAWN)       0      1
    hold                  1      0

    """
  compare_with("--parcels night.csv", files, outcome => { expect outcome.stdout.ends_with(ending) })
}

test "compare shows what a cutoff does, in codes and in parcels" with scenarios {
  night = """
    70000,standard,00:14
    70000,standard,00:15
    7Z999,economy,00:44
    7Z999,economy,00:44
    71230,economy,00:45
    71230,express,00:30

    """
  files: List<(Str, Text)> = [
    ("old.table", small_table),
    ("new.table", bagged),
    ("night.csv", night),
  ]
  expected = """
    36,000 of 1,296,000 codes would get a different chute or flight, in 1 range.

    Codes         Count  Services  Arriving     Old table       New table       Parcels

    70000-7Z999  36,000  standard  00:15-00:44  chute 4 (WEST)  chute 6 (LATE)        1
                         economy   00:15-00:44  chute 4 (WEST)  hold                  2

    Parcels read: 6
    Changed, in the ranges: 3
    Changed, with a malformed code: 0

    Chute           Before  After
    chute 4 (WEST)       5      2
    chute 6 (LATE)       0      1
    hold                 1      3

    """
  compare_with("--from old.table --parcels night.csv", files, outcome => {
    expect outcome == CommandResult { stdout: expected }
  })
}

test "an option that's given twice is refused, even with the same file" with scenarios {
  files: List<(Str, Text)> = [
    ("old.table", small_table),
    ("new.table", later_west),
    ("a.csv", "71230,express,00:50\n"),
    ("b.csv", "04123,express,23:10\n"),
  ]
  (options, repeated) = each(
    ("--parcels a.csv --from old.table --parcels b.csv", "--parcels"),
    ("--from old.table --parcels=a.csv --parcels a.csv", "--parcels"),
    ("--from old.table --from=new.table", "--from"),
    ("--from old.table --from old.table", "--from"),
  )
  compare_with(options, files, outcome => {
    expect outcome.exit_code == 2 and outcome.stdout == ""
    expect outcome.stderr.contains("{repeated} was given twice")
  })
}

test "a replay counts a line with three commas once, as hand on both sides" with scenarios {
  night = """
    {mark}71230,express,00:50
    {mark}71230,economy,01:00
    {mark}
    04123,exp71230,express,00:50
    04123,express,23:10

    """
  files: List<(Str, Text)> = [
    ("old.table", small_table),
    ("new.table", later_west),
    ("night.csv", night),
  ]
  stdout = """
    36,000 of 1,296,000 codes would get a different chute or flight, in 1 range.

    Codes         Count  Services          Arriving     Old table       New table       Parcels

    70000-7Z999  36,000  express,standard  00:45-01:14  chute 6 (LATE)  chute 4 (WEST)        1
                         economy           00:45-01:14  hold            chute 4 (WEST)        1

    Parcels read: 4
    Changed, in the ranges: 2
    Changed, with a malformed code: 0

    Chute           Before  After
    chute 1 (EAST)       1      1
    chute 4 (WEST)       0      2
    chute 6 (LATE)       1      0
    hold                 1      0
    hand                 1      1

    """
  stderr = "chutes: line 4: the line has the fields of more than one parcel\n"
  compare_with("--from old.table --parcels night.csv", files, outcome => {
    expect outcome == CommandResult { exit_code: 1, stdout, stderr }
  })
}

test "the help shows both of compare's options" with scenarios {
  with_tool(() => {
    help = run_command(each("--help", "compare --help")).stdout
    expect help.contains("--from OLD") and help.contains("--parcels FILE")
  })
}

// What a scanner may have sent by the time that the belt pauses.
table Scan   | text: Str {
  parcel     | "04123,express,23:10\n"
  unreadable | "04123\n"
  blank      | "\r\n"
  unfinished | "04123,exp"
}

test "a lost answer stops the sorting, without waiting for another parcel" (later: List<Scan>)
    with Stdin = FakeStdin.new([]), Stdout, Console = FakeStdout { lost: true } {
  Stdin.input = concat([Scan.parcel.text, later.map(scan => scan.text).join("")])
  Stdin.stays_open = each(false, true)
  expect sort_parcels(Parcels { file: none }, _ => :hold) fails io.Error {
    path: "standard output",
    ..,
  }
}
