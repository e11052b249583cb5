// The message about a cutoff that's later in the night than its flight's closing time.
import server/scenarios { CommandResult }
import /src/main {
  Files, bagged, check_sorted, compare_tables, no_changes, run_chutes, small_table,
}

fn closes_first(table: Str, line: Int, closes: Str) -> Text {
  "chutes: {table}: line {line}: the cutoff has no effect, since the flight closes first, "
    + "at {closes}\n"
}

test "sort reports a cutoff that's later than its flight's time, and goes by the earlier"
    with scenarios {
  table = small_table + "cutoff WEST standard 23:50\ncutoff WEST express,economy 11:50\n"
  sorted = [
    ("71230,economy,00:30", "chute 4"),
    ("71230,economy,00:45", "hold"),
    ("71230,express,00:50", "chute 6"),
    ("71230,standard,23:50", "chute 6"),
  ]
  check_sorted(table, sorted, closes_first("t.table", 8, "00:45"))
}

test "a flight that's brought forward or canceled isn't kept open by its cutoffs" with scenarios {
  (closes, stderr): (Str, Text) =
    each(("23:50", closes_first("t.table", 7, "23:50")), ("12:00", ""))
  check_sorted(
    bagged.replace("00:45", closes),
    [("71230,economy,{closes}", "hold"), ("71230,standard,00:14", "chute 6")],
    stderr,
  )
}

test "compare reports a later cutoff in the old table, and not one at its flight's own time"
    with scenarios {
  old_table = small_table + "cutoff WEST express 01:00\n"
  new_table = small_table + "cutoff WEST express 00:45\n"
  expect compare_tables(old_table, new_table)
    == CommandResult { stdout: no_changes, stderr: closes_first("old.table", 7, "00:45") }
}

// These are in the order of the night.
table Time        | text: Str {
  noon            | "12:00"
  after_noon      | "12:01"
  before_midnight | "23:59"
  midnight        | "00:00"
  after_midnight  | "00:01"
  last            | "11:59"
}

data DrawnFlight { closes: Time, express: Time?, slower: Time? }
type DrawnFlights = List<DrawnFlight> where 1 <= it.size <= 3

// Returns a table whose route uses only the first flight, and the messages that it's due.
fn table_and_messages(name: Str, flights: [DrawnFlight]) -> (Text, Text) {
  var lines: List<Text> = ["# Tonight", ""], messages = ""
  for at, flight in flights { lines.push("flight F{at} {at + 1} {flight.closes.text}") }

  lines.push("route * all F0")
  for at, flight in reverse flights {
    for (services, drawn) in [("express", flight.express), ("standard,economy", flight.slower)] {
      cutoff = drawn else continue
      lines.push("cutoff F{at} {services} {cutoff.text}")
      if flight.closes != :noon and Int(cutoff) > Int(flight.closes) {
        messages.add(closes_first(name, lines.size, flight.closes.text))
      }
    }
  }

  (lines.join("\n"), messages)
}

test "just the cutoffs that are too late get a message, one each, ahead of the parcels'" (
  last_night: DrawnFlights,
  tonight: DrawnFlights,
) with scenarios {
  (old_table, old_messages) = table_and_messages("old.table", last_night)
  (new_table, new_messages) = table_and_messages("new.table", tonight)
  files: Files = [("old.table", old_table), ("new.table", new_table), ("night.csv", "04123\n")]
  unreadable = "chutes: line 1: expected CODE,SERVICE,HH:MM\n"
  expect run_chutes("sort new.table night.csv", files).stderr == new_messages + unreadable
  expect run_chutes("compare new.table --from old.table --parcels night.csv", files).stderr
    == new_messages + old_messages + unreadable
}
