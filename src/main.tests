// What the tests in commands/ share. Each file there has one subject, and each of its tests gives a
// command and its files to `run_chutes`, or to a helper that calls it, and checks the result.
import system { FakeStdin, FakeStdout }
import server/scenarios { CommandResult, run_command }

pub const hub_table: Str = embed "../hub.table"

pub const small_table = """
  flight EAST 1 01:30
  flight WEST 4 00:45
  flight LATE 6 03:30
  route * all EAST
  route 7* express,standard WEST LATE
  route 7* economy WEST

  """

// It gives the same answers as small_table.
pub const tidied = """
  # Tidied.
  flight SPARE 9 04:00
  flight LATE 6 03:30
  flight WEST 4 00:45
  flight EAST 1 01:30
  route 70000-7Z999 all WEST
  route 70000-74999 express,standard WEST LATE
  route 75000-7Z999 express,standard WEST LATE
  route 00000-6Z999 all EAST
  route 80000-ZZ999 all EAST
  """

pub const bagged = small_table + "cutoff WEST standard,economy 00:15  # bagged\n"

pub const later_west = small_table.replace("00:45", "01:15")

pub const mark = "\u{feff}"  // a byte-order mark

// All that `compare --from` prints if two tables give the same answers.
pub const no_changes = "0 of 1,296,000 codes would get a different chute or flight, in 0 ranges.\n"

// Each file's name, and its text or bytes.
pub type Files = List<(Str, [u8])>

// Runs the real main on a simulated machine that has these files.
pub fn run_chutes(command: Str, files: [(Str, [u8])] = [], input: [u8] = []) -> CommandResult {
  var outcome = CommandResult {}
  scenarios.run(main, autostart: false, files: files, () => {
    outcome = run_command(command, input)
  })

  outcome
}

// Checks that a table sends each parcel to the chute beside it, with just these messages.
pub fn check_sorted(table: Str, sorted: [(Str, Str)], stderr: Str = "") {
  input = sorted.map(row => "{row.0}\n").join("")
  stdout = sorted.map(row => "{row.0} -> {row.1}\n").join("")
  expect run_chutes("sort t.table", [("t.table", table)], input) == CommandResult { stdout, stderr }
}

pub fn compare_tables(old_table: Str, new_table: Str) -> CommandResult {
  files: Files = [("old.table", old_table), ("new.table", new_table)]
  run_chutes("compare new.table --from old.table", files)
}

// What a scanner may have sent by the time that the belt pauses.
table Scan   | text: Str {
  parcel     | "04123,express,23:10\n"
  unreadable | "04123\n"
  blank      | "\r\n"
  unfinished | "04123,exp"
}

// This test isn't in commands/, since it calls a private function with an output that fails.
test "a lost answer stops the sorting, without waiting for another parcel" (later: List<Scan>)
    with Stdin = FakeStdin.new([]), Stdout, Console = FakeStdout { lost: true } {
  Stdin.input = concat([Scan.parcel.text, later.map(scan => scan.text).join("")])
  Stdin.stays_open = each(false, true)
  expect sort_parcels(Parcels { file: none }, _ => :hold) fails io.Error {
    path: "standard output",
    ..,
  }
}
