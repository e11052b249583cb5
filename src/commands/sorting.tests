// Which chute `sort` and `legacy` give a parcel.
import server/scenarios { CommandResult }
import /src/main { bagged, check_sorted, hub_table, run_chutes }

test "legacy sorts a file of parcels by the C routine" with scenarios {
  expect run_chutes("legacy night.csv", [("night.csv", "04123,express,23:10\n")])
    == CommandResult { stdout: "04123,express,23:10 -> chute 2\n" }
}

test "sort sends each parcel where the table says" with scenarios {
  check_sorted(hub_table, [
    ("04123,express,23:10", "chute 1"),
    ("7A123,economy,00:44", "chute 4"),
    ("7A123,economy,00:45", "hold"),
    ("QA123,standard,00:45", "chute 3"),
    ("96700,express,23:29", "chute 5"),
    ("96700,express,23:30", "chute 4"),
    ("96700,express,00:45", "chute 6"),
    ("4123,express,23:10", "hand"),
    (",express,23:10", "hand"),
  ])
}

test "from its cutoff on, a service takes the next open flight or is held" with scenarios {
  check_sorted(bagged, [
    ("71230,economy,00:14", "chute 4"),
    ("71230,economy,00:15", "hold"),
    ("71230,standard,00:14", "chute 4"),
    ("71230,standard,00:15", "chute 6"),
    ("71230,express,00:44", "chute 4"),
    ("71230,express,00:45", "chute 6"),
    ("04123,economy,01:29", "chute 1"),
    ("7123,economy,00:14", "hand"),
  ])
}

test "cutoffs are read within the night, above or below the routes, and apply to fallbacks"
    with scenarios {
  table = """
    flight EAST 1 01:30
    flight WEST 4 00:45
    flight LATE 6 03:30
    cutoff WEST economy 23:50
    cutoff WEST standard 00:15
    route * all EAST
    route 7* express,standard WEST LATE
    route 7* economy WEST
    cutoff LATE standard 12:00
    cutoff EAST all 01:00

    """
  check_sorted(table, [
    ("71230,economy,23:49", "chute 4"),
    ("71230,economy,23:50", "hold"),
    ("71230,economy,00:10", "hold"),
    ("71230,standard,23:50", "chute 4"),
    ("71230,standard,00:15", "hold"),
    ("71230,express,03:29", "chute 6"),
    ("04123,express,00:59", "chute 1"),
    ("04123,express,01:00", "hold"),
  ])
}
