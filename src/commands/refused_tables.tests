// Tables that are refused, so that no parcel is sorted and no report is printed.
import server/scenarios { CommandResult }
import /src/main { Files, hub_table, mark, run_chutes, small_table }

fn sort_one_parcel(table: [u8]) -> CommandResult {
  run_chutes("sort t.table", [("t.table", table)], input: "04123,express,23:10\n")
}

fn refusal(reason: Str) -> CommandResult {
  CommandResult { exit_code: 2, stderr: "chutes: t.table: {reason}\n" }
}

test "no parcel is sorted by a table with a flaw" with scenarios {
  expect sort_one_parcel("flight A 1 23:00\nroute 00001-ZZ999 all A\n")
    == refusal("no route covers 00000 for express")
}

test "a route is refused if it stands above the line of a flight that it names" with scenarios {
  expect sort_one_parcel("flight EAST 1 01:30\nroute * all EAST WEST\nflight WEST 4 00:45\n")
    == refusal("line 2: no flight above this line is named WEST")
}

test "routes that cross are refused, even if a narrower one covers all that they share"
    with scenarios {
  table = """
    flight EAST 1 01:30
    route * all EAST
    route 30000-4Z999 all EAST
    route 40000-5Z999 all EAST
    route 4* all EAST

    """
  expect sort_one_parcel(table) == refusal(
    "lines 3 and 4 both cover 40000-4Z999 for express, and neither is an exception within the other"
  )
}

test "a comment that hides a route behind CR alone is refused" with scenarios {
  table =
    "flight EAST 1 01:30\nflight WEST 4 00:45\nroute * all EAST # the rest\rroute 7* all WEST\n"
  expect sort_one_parcel(table)
    == refusal("line 3: the comment has a line break in it that isn't LF or CR LF")
}

test "no parcel is sorted by a table with a wrong cutoff" with scenarios {
  (table, reason): (Text, Str) = each(
    (
      small_table + "cutoff WEST standard,economy 00:15\ncutoff WEST economy 00:15\n",
      "line 8: there's already a cutoff for economy on WEST",
    ),
    (
      "flight EAST 1 01:30\ncutoff WEST economy 00:15\nflight WEST 4 00:45\nroute * all EAST WEST\n",
      "line 2: no flight above this line is named WEST",
    ),
    (small_table + "cutoff WEST economy 0015\n", "line 7: \"0015\" isn't a time, as HH:MM"),
  )
  expect sort_one_parcel(table) == refusal(reason)
}

test "an old table that's flawed or missing is refused by name" with scenarios {
  files: Files = [
    ("old.table", "flight EAST 1 01:30\nroute 00001-ZZ999 all EAST\n"),
    ("new.table", small_table),
  ]
  (name, stderr) = each(
    ("old.table", "chutes: old.table: no route covers 00000 for express\n"),
    ("x", "chutes: \"x\": no such file or folder\n"),
  )
  expect run_chutes("compare new.table --from {name}", files)
    == CommandResult { exit_code: 2, stderr }
}

test "a table that isn't UTF-8 is refused by its name and its line" with scenarios {
  table = concat([hub_table, "# Z", [0xfc], "rich\r\n"])  // Windows-1252
  files: Files = [
    ("t.table", table),
    ("hub.table", hub_table),
    ("night.csv", "04123,express,23:10\n"),
  ]
  command = each("sort t.table night.csv", "compare t.table", "compare hub.table --from t.table")
  expect run_chutes(command, files) == refusal("line 28: it isn't UTF-8 text")
}

type Spelling = ascii | utf8 | windows_1252 | cut_off | surrogate

table Spelling.bytes(self) -> List<u8> {
  :ascii        => concat(["# Zurich"])
  :utf8         => concat(["# Zürich \u{fffd}"])
  :windows_1252 => concat(["# Z", [0xfc], "rich"])
  :cut_off      => concat(["# Z", [0xc3]])
  :surrogate    => concat([[0xed, 0xa0, 0x80], "# Zurich"])
}

data CommentLine { spelling: Spelling, has_cr: Bool, has_gap: Bool }
type CommentLines = List<CommentLine> where it.size <= 5

test "a table is used if it's all UTF-8, and else refused by the first line that isn't" (
  has_mark: Bool,
  comments: CommentLines,
) with scenarios {
  var lines = List<List<u8>>()
  for comment in comments {
    if comment.has_gap { lines.push([]) }
    lines.push(concat([comment.spelling.bytes(), if comment.has_cr { "\r" } else { "" }]))
  }

  expected = match lines.find_where(line => line.utf8() is none) {
    some(at) => refusal("line {at + 1}: it isn't UTF-8 text")
    none => CommandResult { stdout: "04123,express,23:10 -> chute 1\n" }
  }

  start = if has_mark { mark } else { "" }
  expect sort_one_parcel(concat([start, lines.join("\n"), "\n", small_table])) == expected
}
