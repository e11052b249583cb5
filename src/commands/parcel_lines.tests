// Parcels' lines that are garbled, run together or start with byte-order marks.
import server/scenarios { CommandResult }
import /src/main { Files, hub_table, later_west, mark, run_chutes, small_table }

test "an unreadable line goes to hand sorting, and the rest are still sorted" with scenarios {
  input = "12345,air\x1b,23:10\r\n\n12345,economy,23:10"
  stdout = "12345,air\u{fffd},23:10 -> hand\n12345,economy,23:10 -> chute 1\n"
  stderr = "chutes: line 1: the service isn't express, standard or economy\n"
  expect run_chutes("legacy", input: input) == CommandResult { exit_code: 1, stdout, stderr }
}

test "a wrong service, time or count of fields gets a message, and a malformed code doesn't"
    with scenarios {
  input = """
     04123 , express , 23:10\x20
    4a123,express,23:10
    04\x1b23,express,23:10
    04123,Express,23:10
    04123,express,24:00
    04123,express
    04123,economy,01:29

    """
  stdout = """
     04123 , express , 23:10  -> chute 1
    4a123,express,23:10 -> hand
    04\u{fffd}23,express,23:10 -> hand
    04123,Express,23:10 -> hand
    04123,express,24:00 -> hand
    04123,express -> hand
    04123,economy,01:29 -> chute 1

    """
  stderr = """
    chutes: line 4: the service isn't express, standard or economy
    chutes: line 5: the arrival time isn't HH:MM
    chutes: line 6: expected CODE,SERVICE,HH:MM

    """
  expect run_chutes("sort t.table", [("t.table", "flight EAST 1 01:30\nroute * all EAST\n")], input)
    == CommandResult { exit_code: 1, stdout, stderr }
}

test "a code that isn't even UTF-8 goes to hand sorting" with scenarios {
  garbled = concat(["04", [0xff], "23,express,23:10\n"])
  expect run_chutes("sort t.table night.csv", [("t.table", hub_table), ("night.csv", garbled)])
    == CommandResult { stdout: "04\u{fffd}23,express,23:10 -> hand\n" }
}

test "parcels that run together on one line are reported" with scenarios {
  // A line may end with CR alone, and `cat` joins files with nothing between them.
  input = "04123,express,23:10{each("\r", "")}71230,economy,23:10\n"
  outcome = run_chutes(each("sort t.table", "legacy"), [("t.table", hub_table)], input)
  expect outcome.stdout.ends_with("71230,economy,23:10 -> hand\n")
  expect outcome.stderr == "chutes: line 1: the line has the fields of more than one parcel\n"
  expect outcome.exit_code == 1
}

test "a line that's cut short and runs into the next is reported, unless it's cut in its code"
    with scenarios {
  input = "04171230,express,23:10\n{mark}\n04123,exp71230,express,23:10\n71230,express,00:45\n"
  stdout = """
    04171230,express,23:10 -> hand
    04123,exp71230,express,23:10 -> hand
    71230,express,00:45 -> chute 6

    """
  stderr = "chutes: line 3: the line has the fields of more than one parcel\n"
  expect run_chutes("sort t.table", [("t.table", small_table)], input)
    == CommandResult { exit_code: 1, stdout, stderr }
}

test "legacy doesn't give the routine a line with three commas" with scenarios {
  input = "04123,express,23:10\n04123,71230,express,23:10\n{mark}71230,express,23:10\n"
  stdout = """
    04123,express,23:10 -> chute 2
    04123,71230,express,23:10 -> hand
    71230,express,23:10 -> chute 4

    """
  stderr = "chutes: line 2: the line has the fields of more than one parcel\n"
  expect run_chutes("legacy", input: input) == CommandResult { exit_code: 1, stdout, stderr }
}

test "byte-order marks at the start of a line are no part of its parcel" with scenarios {
  input = "{mark}{mark}71230,express,23:10\r\n{mark}71230,express,23:10\r\n{mark}\r\n"
    + "{mark}{mark}{mark}04123,economy,01:29\n712{mark}30,express,23:10\n {mark}71230,express,23:10"
  stdout = """
    71230,express,23:10 -> chute 4
    71230,express,23:10 -> chute 4
    04123,economy,01:29 -> chute 1
    712{mark}30,express,23:10 -> hand
     {mark}71230,express,23:10 -> hand

    """
  expect run_chutes("sort t.table", [("t.table", small_table)], input) == CommandResult { stdout }
}

// Every kind of line that a file of parcels can have.
table Line     | text: Str {
  flown        | "04123,express,23:10"
  moved        | "71230,economy,01:00"
  padded       | " 71230 ,express,00:50\r"
  malformed    | "4123,express,23:10"
  no_code      | ",express,23:10"
  unreadable   | "04123"
  run_together | "04123,express,23:1071230,express,23:10"
  empty        | ""
  blank        | " \r"
}

type MarkCount = Int where 0 <= it <= 3
type MarkedLines = List<(MarkCount, Line)> where it.size <= 6

test "every command answers alike with or without marks at the starts of lines" (lines: MarkedLines)
    with scenarios {
  plain = lines.map(((_, line)) => line.text).join("\n")
  marked = lines.map(((count, line)) => mark.repeat(count) + line.text).join("\n")
  tables: Files = [("old.table", small_table), ("new.table", later_west)]
  for command in ["sort new.table", "legacy", "compare new.table --from old.table --parcels"] {
    expected = run_chutes("{command} night.csv", tables + [("night.csv", plain)])
    expect run_chutes("{command} night.csv", tables + [("night.csv", marked)]) == expected
    expect expected.exit_code <= 1
  }
}
