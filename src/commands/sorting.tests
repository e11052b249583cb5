// Which chute `sort` and `legacy` give a parcel.
import server/scenarios { CommandResult }
import /src/main { bagged, check_sorted, hub_table, mark, run_chutes }

test "legacy sorts a file of parcels by the C routine" with scenarios {
  expect run_chutes("legacy night.csv", [("night.csv", "04123,express,23:10\n")])
    == CommandResult { stdout: "04123,express,23:10 -> chute 2\n" }
}

test "legacy keeps the routine's faults and its fallbacks" with scenarios {
  night = """
    00000,express,23:10
    00501,standard,23:10
    7A123,standard,23:10
    QA123,express,23:10
    4123,express,23:10
    96700,standard,23:30
    96700,economy,23:30
    96700,express,00:45
    96700,express,03:30

    """
  stdout = """
    00000,express,23:10 -> hand
    00501,standard,23:10 -> chute 3
    7A123,standard,23:10 -> chute 1
    QA123,express,23:10 -> hand
    4123,express,23:10 -> chute 2
    96700,standard,23:30 -> chute 4
    96700,economy,23:30 -> hold
    96700,express,00:45 -> chute 6
    96700,express,03:30 -> hold

    """
  expect run_chutes("legacy night.csv", [("night.csv", night)]) == CommandResult { stdout }
}

test "sort sends each parcel where the table says" with scenarios {
  check_sorted(hub_table, [
    ("04123,express,23:10", "chute 1"),
    ("7A123,economy,00:44", "chute 4"),
    ("7A123,economy,00:45", "hold"),
    ("QA123,standard,00:45", "chute 3"),
    ("96700,express,23:29", "chute 5"),
    ("96700,express,23:30", "chute 4"),
    ("96700,express,00:45", "chute 6"),
    ("4123,express,23:10", "hand"),
    (",express,23:10", "hand"),
  ])
}

test "an exception replaces the wider route whole, wherever it stands" with scenarios {
  table = """
    # Tonight
    flight EAST 1 01:30
    flight WEST 4 00:45
    flight ISLANDS 5 23:30
    route 96701 express EAST
    route 967* all ISLANDS  # no fallback
    route * all EAST
    route 90000-9A499 all WEST EAST

    """

  // A spreadsheet or an editor may save it with a byte-order mark, and with CR LF.
  check_sorted(mark + table.replace("\n", "\r\n"), [
    ("8Z999,express,23:10", "chute 1"),
    ("96699,express,23:10", "chute 4"),
    ("96700,express,23:29", "chute 5"),
    ("96700,express,23:30", "hold"),
    ("96701,express,23:10", "chute 1"),
    ("96701,economy,23:10", "chute 5"),
    ("9A499,standard,00:44", "chute 4"),
    ("9A499,standard,00:45", "chute 1"),
    ("9A500,standard,00:44", "chute 1"),
  ])
}

test "a canceled flight is never used, and nor is a fallback that closes too soon" with scenarios {
  table = """
    flight WEST 4 12:00
    flight DAWN 99 11:59
    flight EARLY 2 22:00
    cutoff WEST express 01:00
    route * all WEST DAWN EARLY

    """
  check_sorted(table, [
    ("71230,express,12:00", "chute 99"),
    ("71230,express,21:59", "chute 99"),
    ("71230,express,00:30", "chute 99"),
    ("71230,economy,11:58", "chute 99"),
    ("71230,economy,11:59", "hold"),
  ])
}

test "from its cutoff on, a service takes the next open flight or is held" with scenarios {
  check_sorted(bagged, [
    ("71230,economy,00:14", "chute 4"),
    ("71230,economy,00:15", "hold"),
    ("71230,standard,00:14", "chute 4"),
    ("71230,standard,00:15", "chute 6"),
    ("71230,express,00:44", "chute 4"),
    ("71230,express,00:45", "chute 6"),
    ("04123,economy,01:29", "chute 1"),
    ("7123,economy,00:14", "hand"),
  ])
}

test "cutoffs are read within the night, above or below the routes, and apply to fallbacks"
    with scenarios {
  table = """
    flight EAST 1 01:30
    flight WEST 4 00:45
    flight LATE 6 03:30
    cutoff WEST economy 23:50
    cutoff WEST standard 00:15
    route * all EAST
    route 7* express,standard WEST LATE
    route 7* economy WEST
    cutoff LATE standard 12:00
    cutoff EAST all 01:00

    """
  check_sorted(table, [
    ("71230,economy,23:49", "chute 4"),
    ("71230,economy,23:50", "hold"),
    ("71230,economy,00:10", "hold"),
    ("71230,standard,23:50", "chute 4"),
    ("71230,standard,00:15", "hold"),
    ("71230,express,03:29", "chute 6"),
    ("04123,express,00:59", "chute 1"),
    ("04123,express,01:00", "hold"),
  ])
}
