import cli
import io
import printf
import ./baseline { Baseline }
import ./changes { Change }
import ./destinations { Chute }
import ./old_routine
import ./parcels { Parcel }
import ./plan { Plan }
import ./replay { Replay }
import ./report
import ./table_file
import ./table_messages { Invalid }
import ./table_text

// Sends parcels down sorting chutes, by postal code, service and arrival time. Each parcel is a
// line such as 04123,express,23:10.
type Command =
  // sort parcels by a table
  | sort(table: cli.File, Parcels)
  // sort parcels by the older C routine
  | legacy(Parcels)
  // list the ranges of codes that a table would send elsewhere [--from OLD] [--parcels FILE]
  | compare(table: cli.File, Comparison)

// Parcels come from standard input if there's no file.
data Parcels { file: cli.File? }

data Comparison {
  from: cli.File?,     // compare with the table OLD, in place of the older C routine
  parcels: cli.File?,  // count where each side sends the parcels in FILE
}

Command is cli.Cli
Parcels is cli.Cli { file as "PARCELS" }
Comparison is cli.Cli { from as "--from OLD", parcels as "--parcels FILE" }

// Reads a table, and reports its cutoffs that can have no effect.
fn read_plan(file: cli.File) -> Plan {
  contents = io.read(file.path())
  table = table_file.parse(table_text.decode(contents)) catch Invalid(e) {
    fail Invalid { message: "{file}: {e.message}" }
  }

  for cutoff in table.late_cutoffs { Log.line("chutes: {file}: {cutoff.message()}") }

  table.plan
}

// Printing doesn't report output that's lost, so this checks before it waits for more input.
fn next_line(edit input: io.Reader) -> List<u8>? {
  if not input.buffered().has('\n') and Stdout.flush() is :failed(reason) {
    fail io.Error { path: "standard output", reason }
  }

  input.read_line()
}

// Passes on each line that isn't blank, with its parcel, and returns the exit code. A line that
// can't be read doesn't stop the rest. It gets a message and has no parcel, and the exit code is 1.
fn read_parcels(file: cli.File?, handle: fn([u8], Parcel?)) -> u8 {
  var input = io.reader_or_stdin(file?.path())
  var line_number = 0, exit_code: u8 = 0
  while next_line(edit input) is some(raw_line) {
    line_number += 1
    line = parcels.without_marks(raw_line)
    if line.trim().is_empty() { continue }

    parcel: Parcel? = Parcel.parse(line) catch problem {
      exit_code = io.report(1, "chutes: line {line_number}: {problem.message}")
      none
    }

    handle(line, parcel)
  }

  exit_code
}

// Prints each parcel with its chute, as it arrives. A line that can't be read goes to hand sorting.
fn sort_parcels(source: Parcels, choose: fn(Parcel) -> Chute) -> u8 {
  read_parcels(source.file, (line, scanned) => {
    chute: Chute = if scanned is some(parcel) { choose(parcel) } else { :hand }
    Console.print("{printf.replace_control_chars(line.utf8_lossy())} -> {chute}")
  })
}

// Sends each parcel in `file` through both sides, and returns the counts and the exit code.
fn replay_parcels(
  file: cli.File,
  baseline: Baseline,
  tonight: Plan,
  found: [Change],
) -> (Replay, u8) {
  proved require changes.is_ordered(found)

  // On each side, a parcel is counted just where `sort` or `legacy` would send it.
  claim before Replay.add(_, parcel, from, to, _) {
    to == tonight.destination(tonight.chute(parcel)) and match baseline {
      :old_routine =>
        last old_routine.chute(parcel) returned chute and from == tonight.destination(chute)
      :old_table(last_night) => from == last_night.destination(last_night.chute(parcel))
    }
  }

  var counts = Replay()
  exit_code = read_parcels(file, (_, scanned) => match scanned {
    some(parcel) => {
      to = tonight.destination(tonight.chute(parcel))
      counts.add(parcel, baseline.counted_as(parcel, tonight), to, found)
    }
    none => counts.add_unreadable()
  })

  (counts, exit_code)
}

fn compare(table: cli.File, options: Comparison) -> u8 {
  tonight = read_plan(table)
  baseline: Baseline = if options.from is some(file) {
    :old_table(read_plan(file))
  } else {
    :old_routine
  }

  found = baseline.find_changes(tonight)
  (counts, exit_code): (Replay?, u8) = match options.parcels {
    some(file) => replay_parcels(file, baseline, tonight, found)
    none => (none, 0)
  }

  io.with_stdout(add => add(report.text(found, baseline, tonight, counts)))
  exit_code
}

fn run(command: Command) -> u8 {
  match command {
    :sort(file, source) => {
      tonight = read_plan(file)
      sort_parcels(source, parcel => tonight.chute(parcel))
    }
    :legacy(source) => sort_parcels(source, parcel => old_routine.chute(parcel))
    :compare(file, options) => compare(file, options)
  }
}

fn main() -> u8 {
  command = cli.read<Command>("chutes", reject_repeats: true) catch e { return cli.report(e) }
  run(command) catch failure {
    match failure {
      Invalid(e) => io.report(2, "chutes: {e.message}")
      io.Error(e) => io.report(2, "chutes: {e}")
    }
  }
}
