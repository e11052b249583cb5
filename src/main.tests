// Most of these tests run the real main on a simulated machine.
import system { FakeStdin, FakeStdout }
import server/scenarios { CommandResult, run_command, write_file }

pub const hub_table: Str = embed "../hub.table"

pub const small_table = """
  flight EAST 1 01:30
  flight WEST 4 00:45
  flight LATE 6 03:30
  route * all EAST
  route 7* express,standard WEST LATE
  route 7* economy WEST

  """

pub const bagged = small_table + "cutoff WEST standard,economy 00:15  # bagged\n"

pub const later_west = small_table.replace("00:45", "01:15")

pub const mark = "\u{feff}"  // a byte-order mark

// Each file's name, and its text or bytes.
pub type Files = List<(Str, [u8])>

// Runs the real main on a simulated machine that has these files.
pub fn run_chutes(command: Str, files: [(Str, [u8])] = [], input: [u8] = []) -> CommandResult {
  var outcome = CommandResult {}
  scenarios.run(main, autostart: false, files: files, () => {
    outcome = run_command(command, input)
  })

  outcome
}

// Checks that a table sends each parcel to the chute beside it, with just these messages.
pub fn check_sorted(table: Str, sorted: [(Str, Str)], stderr: Str = "") {
  input = sorted.map(row => "{row.0}\n").join("")
  stdout = sorted.map(row => "{row.0} -> {row.1}\n").join("")
  expect run_chutes("sort t.table", [("t.table", table)], input) == CommandResult { stdout, stderr }
}

// Runs a test's commands on a machine that starts with these files.
fn with_tool(scene: fn()) {
  scenarios.run(
    main,
    autostart: false,
    files: [("hub.table", hub_table), ("parcels", "04123,express,23:10\n")],
    scene,
  )
}

test "a missing file or a wrong command exits with 2" with scenarios {
  with_tool(() => {
    expect run_command("legacy x")
      == CommandResult { exit_code: 2, stderr: "chutes: \"x\": no such file or folder\n" }
    expect run_command("launch").exit_code == 2
  })
}

test "compare finds the codes with a leading zero or a letter that the routine misreads"
    with scenarios {
  set_time_limit(120s)
  with_tool(() => {
    outcome = run_command("compare hub.table")
    expect outcome.exit_code == 0 and outcome.stderr == ""

    [summary, _, _, ..] = outcome.stdout.lines() else panic("the report has headings")
    expect summary == "1,151,771 of 1,296,000 codes would go down a different chute, in 21 ranges."

    rows = outcome.stdout.lines()[3..].filter(line => line != "" and not line.starts_with(" "))
    expect rows.map(row => row.cut(' ').0).join(" ")
      == "00000 00030-00049 00050-00069 00070-00099 00300-00499 00500-00699 00700-00999 "
        + "03000-04999 05000-06999 07000-09999 0A000-0Z999 3A000-3Z999 4A000-4Z999 5A000-5Z999 "
        + "6A000-6Z999 7A000-7Z999 8A000-8Z999 9A000-9Z999 A0000-PZ999 Q0000-QZ999 R0000-ZZ999"
  })
}

const last_night = """
  flight EAST 1 01:30
  flight WEST 4 00:45
  flight LATE 10 03:30
  route * all EAST
  route 7* express WEST LATE
  route 7* standard,economy WEST
  """

const storm = """
  flight EAST 1 01:30
  flight STORM 4 00:15
  flight LATE 10 03:30
  route * all EAST
  route 7* express STORM LATE
  route 7* standard,economy STORM
  route 04123 economy LATE
  """

// It gives the same answers as last_night.
const tidied = """
  # Tidied.
  flight SPARE 9 04:00
  flight LATE 10 03:30
  flight WEST 4 00:45
  flight EAST 1 01:30
  route 70000-7Z999 all WEST
  route 70000-74999 express WEST LATE
  route 75000-7Z999 express WEST LATE
  route 00000-6Z999 all EAST
  route 80000-ZZ999 all EAST
  """

// Runs `compare new.table` with these options, on a machine that has these files.
fn compare_with(options: Str, files: [(Str, Text)], check: fn(CommandResult)) {
  with_tool(() => {
    for (name, text) in files { write_file(name, text) }
    check(run_command("compare new.table {options}"))
  })
}

test "--from shows just what moving a closing time does" with scenarios {
  files: List<(Str, Text)> = [
    ("old.table", hub_table),
    ("new.table", hub_table.replace("00:45", "01:15")),
  ]
  expected = """
    1,008,000 of 1,296,000 codes would get a different chute or flight, in 4 ranges.

    Codes          Count  Services          Arriving     Old table       New table

    70000-96699   78,700  express           00:45-01:14  chute 6 (LATE)  chute 4 (WEST)
                          standard,economy  00:45-01:14  hold            chute 4 (WEST)

    96700-96999      300  express           00:45-01:14  chute 6 (LATE)  chute 4 (WEST)
                          standard          00:45-01:14  hold            chute 4 (WEST)

    97000-PZ999  605,000  express           00:45-01:14  chute 6 (LATE)  chute 4 (WEST)
                          standard,economy  00:45-01:14  hold            chute 4 (WEST)

    R0000-ZZ999  324,000  express           00:45-01:14  chute 6 (LATE)  chute 4 (WEST)
                          standard,economy  00:45-01:14  hold            chute 4 (WEST)

    """
  compare_with("--from old.table", files, outcome => {
    expect outcome == CommandResult { stdout: expected }
  })
}

test "a chute that's given to another flight is a change, and so is a flight's new chute"
    with scenarios {
  files: List<(Str, Text)> = [
    (
      "old.table",
      "flight EAST 1 01:30\nflight WEST 4 01:30\nroute * all EAST\nroute 7* all WEST\n",
    ),
    (
      "new.table",
      "flight WEST 1 01:30\nflight EAST 4 01:30\nroute * all WEST\nroute 7* all EAST\nroute 75* all WEST\n",
    ),
  ]
  expected = """
    1,296,000 of 1,296,000 codes would get a different chute or flight, in 5 ranges.

    Codes            Count  Services  Arriving     Old table       New table

    00000-6Z999    252,000  all       12:00-01:29  chute 1 (EAST)  chute 1 (WEST)

    70000-74999      5,000  all       12:00-01:29  chute 4 (WEST)  chute 4 (EAST)

    75000-75999      1,000  all       12:00-01:29  chute 4 (WEST)  chute 1 (WEST)

    76000-7Z999     30,000  all       12:00-01:29  chute 4 (WEST)  chute 4 (EAST)

    80000-ZZ999  1,008,000  all       12:00-01:29  chute 1 (EAST)  chute 1 (WEST)

    """
  compare_with("--from old.table", files, outcome => {
    expect outcome == CommandResult { stdout: expected }
  })
}

test "an edit that alters no answer is no change, even if it renames a flight that's never used"
    with scenarios {
  files: List<(Str, Text)> = [
    ("old.table", last_night + "\nflight IDLE 9 04:00"),
    ("new.table", tidied),
  ]
  expected = "0 of 1,296,000 codes would get a different chute or flight, in 0 ranges.\n"
  compare_with("--from old.table", files, outcome => {
    expect outcome == CommandResult { stdout: expected }
  })
}

test "--parcels counts each row's parcels and each chute's load, despite a line that can't be read"
    with scenarios {
  night = """
    70000,express,00:14
    7Z999,express,00:15
    7Z999,express,00:15

    71230,express,00:45
    71230,economy,00:44
     71230 , standard , 00:15
    80000,standard,23:10
    04123,economy,01:30
    04123,standard,01:30
    4123,economy,23:10
    71230,overnight,23:10

    """
  files: List<(Str, Text)> = [("old.table", last_night), ("new.table", storm), ("night.csv", night)]
  expected = """
    36,001 of 1,296,000 codes would get a different chute or flight, in 2 ranges.

    Codes         Count  Services          Arriving     Old table       New table        Parcels

    04123             1  economy           12:00-01:29  chute 1 (EAST)  chute 10 (LATE)        0
                                           01:30-03:29  hold            chute 10 (LATE)        1

    70000-7Z999  36,000  express           12:00-00:14  chute 4 (WEST)  chute 4 (STORM)        1
                                           00:15-00:44  chute 4 (WEST)  chute 10 (LATE)        2
                         standard,economy  12:00-00:14  chute 4 (WEST)  chute 4 (STORM)        0
                                           00:15-00:44  chute 4 (WEST)  hold                   2

    Parcels read: 11
    Changed, in the ranges: 6
    Changed, with a malformed code: 0

    Chute            Before  After
    chute 1 (EAST)        1      1
    chute 4 (WEST)        5      0
    chute 4 (STORM)       0      1
    chute 10 (LATE)       1      4
    hold                  2      3
    hand                  2      2

    """
  stderr = "chutes: line 12: the service isn't express, standard or economy\n"
  compare_with("--from old.table --parcels night.csv", files, outcome => {
    expect outcome == CommandResult { exit_code: 1, stdout: expected, stderr }
  })
}

test "with no changed codes, there are loads but no ranges" with scenarios {
  night = "04123,express,23:10\n75000,express,00:45\n74999,economy,00:45\n"
  files: List<(Str, Text)> = [
    ("old.table", last_night),
    ("new.table", tidied),
    ("night.csv", night),
  ]
  expected = """
    0 of 1,296,000 codes would get a different chute or flight, in 0 ranges.

    Parcels read: 3
    Changed, in the ranges: 0
    Changed, with a malformed code: 0

    Chute            Before  After
    chute 1 (EAST)        1      1
    chute 10 (LATE)       1      1
    hold                  1      1

    """
  compare_with("--parcels night.csv --from old.table", files, outcome => {
    expect outcome == CommandResult { stdout: expected }
  })
}

test "with no parcels, there are no loads" with scenarios {
  files: List<(Str, Text)> = [
    ("old.table", last_night),
    ("new.table", last_night),
    ("night.csv", each("\n", "")),
  ]
  expected = """
    0 of 1,296,000 codes would get a different chute or flight, in 0 ranges.

    Parcels read: 0
    Changed, in the ranges: 0
    Changed, with a malformed code: 0

    """
  compare_with("--from old.table --parcels night.csv", files, outcome => {
    expect outcome == CommandResult { stdout: expected }
  })
}

test "there's no report if the parcels can't be read" with scenarios {
  files: List<(Str, Text)> = [("old.table", last_night), ("new.table", storm), ("folder/x", "")]
  (name, reason) = each(("night.csv", "no such file or folder"), ("folder", "it's a folder"))
  stderr = "chutes: \"{name}\": {reason}\n"
  compare_with("--from old.table --parcels {name}", files, outcome => {
    expect outcome == CommandResult { exit_code: 2, stderr }
  })
}

const routine_report: Str = embed "routine_report.txt"

test "the old routine's chutes take the table's names, and malformed codes are counted apart"
    with scenarios {
  set_time_limit(120s)
  night = """
    04123,express,23:10
    04123,economy,01:30
    41230,standard,23:10
    96700,economy,23:29
    QA123,express,02:00
    4123,express,23:10
    4123,economy,02:00
    qa123,express,23:10

    """
  files: List<(Str, Text)> = [
    ("new.table", hub_table.replace("ISLANDS  5", "ISLANDS  7")),
    ("night.csv", night),
  ]
  compare_with("--parcels night.csv", files, outcome => {
    expect outcome == CommandResult { stdout: routine_report }
  })
}

test "a table's chute 99 isn't the old routine's hold" with scenarios {
  set_time_limit(120s)
  files: List<(Str, Text)> = [
    ("new.table", "flight DAWN 99 06:00\nroute * all DAWN\n"),
    ("night.csv", "71230,economy,05:00\n"),
  ]
  ending = """
    Changed, in the ranges: 1
    Changed, with a malformed code: 0

    Chute            Before  After
    chute 99 (DAWN)       0      1
    hold                  1      0

    """
  compare_with("--parcels night.csv", files, outcome => { expect outcome.stdout.ends_with(ending) })
}

test "a flight that's brought forward or canceled isn't kept open by its cutoffs" with scenarios {
  (closes, stderr): (Str, Text) =
    each(("23:50", closes_first("t.table", 7, "23:50")), ("12:00", ""))
  check_sorted(
    bagged.replace("00:45", closes),
    [("71230,economy,{closes}", "hold"), ("71230,standard,00:14", "chute 6")],
    stderr,
  )
}

fn closes_first(table: Str, line: Int, closes: Str) -> Text {
  "chutes: {table}: line {line}: the cutoff has no effect, since the flight closes first, "
    + "at {closes}\n"
}

test "sort reports a cutoff that's later than its flight's time, and goes by the earlier"
    with scenarios {
  table = small_table + "cutoff WEST standard 23:50\ncutoff WEST express,economy 11:50\n"
  input = "71230,economy,00:30\n71230,economy,00:45\n71230,express,00:50\n71230,standard,23:50\n"
  stdout = """
    71230,economy,00:30 -> chute 4
    71230,economy,00:45 -> hold
    71230,express,00:50 -> chute 6
    71230,standard,23:50 -> chute 6

    """
  with_tool(() => {
    write_file("t.table", table)
    expect run_command("sort t.table", input)
      == CommandResult { stdout, stderr: closes_first("t.table", 8, "00:45") }
  })
}

test "compare reports a later cutoff in the old table, and not one at its flight's own time"
    with scenarios {
  files: List<(Str, Text)> = [
    ("old.table", small_table + "cutoff WEST express 01:00\n"),
    ("new.table", small_table + "cutoff WEST express 00:45\n"),
  ]
  stdout = "0 of 1,296,000 codes would get a different chute or flight, in 0 ranges.\n"
  stderr = closes_first("old.table", 7, "00:45")
  compare_with("--from old.table", files, outcome => {
    expect outcome == CommandResult { stdout, stderr }
  })
}

// These are in the order of the night.
table Time        | text: Str {
  noon            | "12:00"
  after_noon      | "12:01"
  before_midnight | "23:59"
  midnight        | "00:00"
  after_midnight  | "00:01"
  last            | "11:59"
}

data DrawnFlight { closes: Time, express: Time?, slower: Time? }
type DrawnFlights = List<DrawnFlight> where 1 <= it.size <= 3

// Writes a table whose route uses only the first flight, and returns the messages that it's due.
fn write_cutoffs(name: Str, flights: [DrawnFlight]) -> Text {
  var lines: List<Text> = ["# Tonight", ""], messages = ""
  for at, flight in flights { lines.push("flight F{at} {at + 1} {flight.closes.text}") }

  lines.push("route * all F0")
  for at, flight in reverse flights {
    for (services, drawn) in [("express", flight.express), ("standard,economy", flight.slower)] {
      cutoff = drawn else continue
      lines.push("cutoff F{at} {services} {cutoff.text}")
      if flight.closes != :noon and Int(cutoff) > Int(flight.closes) {
        messages.add(closes_first(name, lines.size, flight.closes.text))
      }
    }
  }

  write_file(name, lines.join("\n"))
  messages
}

test "just the cutoffs that are too late get a message, one each, ahead of the parcels'" (
  before: DrawnFlights,
  tonight: DrawnFlights,
) with scenarios {
  unreadable = "chutes: line 1: expected CODE,SERVICE,HH:MM\n"
  with_tool(() => {
    old_messages = write_cutoffs("old.table", before)
    new_messages = write_cutoffs("new.table", tonight)
    write_file("night.csv", "04123\n")
    expect run_command("sort new.table night.csv").stderr == new_messages + unreadable
    expect run_command("compare new.table --from old.table --parcels night.csv").stderr
      == new_messages + old_messages + unreadable
  })
}

test "compare shows what a cutoff does, in codes and in parcels" with scenarios {
  night = """
    70000,standard,00:14
    70000,standard,00:15
    7Z999,economy,00:44
    7Z999,economy,00:44
    71230,economy,00:45
    71230,express,00:30

    """
  files: List<(Str, Text)> = [
    ("old.table", small_table),
    ("new.table", bagged),
    ("night.csv", night),
  ]
  expected = """
    36,000 of 1,296,000 codes would get a different chute or flight, in 1 range.

    Codes         Count  Services  Arriving     Old table       New table       Parcels

    70000-7Z999  36,000  standard  00:15-00:44  chute 4 (WEST)  chute 6 (LATE)        1
                         economy   00:15-00:44  chute 4 (WEST)  hold                  2

    Parcels read: 6
    Changed, in the ranges: 3
    Changed, with a malformed code: 0

    Chute           Before  After
    chute 4 (WEST)       5      2
    chute 6 (LATE)       0      1
    hold                 1      3

    """
  compare_with("--from old.table --parcels night.csv", files, outcome => {
    expect outcome == CommandResult { stdout: expected }
  })
}

test "cutoffs that alter no answer are no change" with scenarios {
  files: List<(Str, Text)> = [
    ("old.table", small_table.replace("01:30", "01:00")),
    ("new.table", small_table + "cutoff EAST all 01:00\ncutoff LATE economy 02:00\n"),
  ]
  expected = "0 of 1,296,000 codes would get a different chute or flight, in 0 ranges.\n"
  compare_with("--from old.table", files, outcome => {
    expect outcome == CommandResult { stdout: expected }
  })
}

test "an option that's given twice is refused, even with the same file" with scenarios {
  files: List<(Str, Text)> = [
    ("old.table", small_table),
    ("new.table", later_west),
    ("a.csv", "71230,express,00:50\n"),
    ("b.csv", "04123,express,23:10\n"),
  ]
  (options, repeated) = each(
    ("--parcels a.csv --from old.table --parcels b.csv", "--parcels"),
    ("--from old.table --parcels=a.csv --parcels a.csv", "--parcels"),
    ("--from old.table --from=new.table", "--from"),
    ("--from old.table --from old.table", "--from"),
  )
  compare_with(options, files, outcome => {
    expect outcome.exit_code == 2 and outcome.stdout == ""
    expect outcome.stderr.contains("{repeated} was given twice")
  })
}

test "a replay counts a line with three commas once, as hand on both sides" with scenarios {
  night = """
    {mark}71230,express,00:50
    {mark}71230,economy,01:00
    {mark}
    04123,exp71230,express,00:50
    04123,express,23:10

    """
  files: List<(Str, Text)> = [
    ("old.table", small_table),
    ("new.table", later_west),
    ("night.csv", night),
  ]
  stdout = """
    36,000 of 1,296,000 codes would get a different chute or flight, in 1 range.

    Codes         Count  Services          Arriving     Old table       New table       Parcels

    70000-7Z999  36,000  express,standard  00:45-01:14  chute 6 (LATE)  chute 4 (WEST)        1
                         economy           00:45-01:14  hold            chute 4 (WEST)        1

    Parcels read: 4
    Changed, in the ranges: 2
    Changed, with a malformed code: 0

    Chute           Before  After
    chute 1 (EAST)       1      1
    chute 4 (WEST)       0      2
    chute 6 (LATE)       1      0
    hold                 1      0
    hand                 1      1

    """
  stderr = "chutes: line 4: the line has the fields of more than one parcel\n"
  compare_with("--from old.table --parcels night.csv", files, outcome => {
    expect outcome == CommandResult { exit_code: 1, stdout, stderr }
  })
}

test "the help shows both of compare's options" with scenarios {
  with_tool(() => {
    help = run_command(each("--help", "compare --help")).stdout
    expect help.contains("--from OLD") and help.contains("--parcels FILE")
  })
}

// What a scanner may have sent by the time that the belt pauses.
table Scan   | text: Str {
  parcel     | "04123,express,23:10\n"
  unreadable | "04123\n"
  blank      | "\r\n"
  unfinished | "04123,exp"
}

test "a lost answer stops the sorting, without waiting for another parcel" (later: List<Scan>)
    with Stdin = FakeStdin.new([]), Stdout, Console = FakeStdout { lost: true } {
  Stdin.input = concat([Scan.parcel.text, later.map(scan => scan.text).join("")])
  Stdin.stays_open = each(false, true)
  expect sort_parcels(Parcels { file: none }, _ => :hold) fails io.Error {
    path: "standard output",
    ..,
  }
}
