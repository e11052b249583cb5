// These tests run the real main on a simulated machine.
import server/scenarios { CommandResult, run_command, write_file }

const hub_table: Str = embed "../hub.table"

// Runs a test's commands on a machine that starts with these files.
fn with_tool(scene: fn()) {
  scenarios.run(
    main,
    autostart: false,
    files: [("hub.table", hub_table), ("parcels", "04123,express,23:10\n")],
    scene,
  )
}

test "legacy sorts a file of parcels by the C routine" with scenarios {
  with_tool(() => {
    expect run_command("legacy parcels")
      == CommandResult { stdout: "04123,express,23:10 -> chute 2\n" }
  })
}

test "an unreadable line goes to hand sorting, and the rest are still sorted" with scenarios {
  with_tool(() => {
    expect run_command("legacy", input: "12345,air\x1b,23:10\r\n\n12345,economy,23:10")
      == CommandResult {
        exit_code: 1,
        stdout: "12345,air\u{fffd},23:10 -> hand\n12345,economy,23:10 -> chute 1\n",
        stderr: "chutes: line 1: the service isn't express, standard or economy\n",
      }
  })
}

test "a missing file or a wrong command exits with 2" with scenarios {
  with_tool(() => {
    expect run_command("legacy x")
      == CommandResult { exit_code: 2, stderr: "chutes: \"x\": no such file or folder\n" }
    expect run_command("launch").exit_code == 2
  })
}

test "sort sends each parcel where the table says" with scenarios {
  sorted = [
    ("04123,express,23:10", "chute 1"),
    ("7A123,economy,00:44", "chute 4"),
    ("7A123,economy,00:45", "hold"),
    ("QA123,standard,00:45", "chute 3"),
    ("96700,express,23:29", "chute 5"),
    ("96700,express,23:30", "chute 4"),
    ("96700,express,00:45", "chute 6"),
    ("4123,express,23:10", "hand"),
    (",express,23:10", "hand"),
  ]
  with_tool(() => {
    expect run_command("sort hub.table", input: sorted.map(row => row.0).join("\n"))
      == CommandResult { stdout: sorted.map(row => "{row.0} -> {row.1}\n").join("") }
  })
}

test "a code that isn't even UTF-8 goes to hand sorting" with scenarios {
  with_tool(() => {
    write_file("garbled", concat(["04", [0xff], "23,express,23:10\n"]))
    expect run_command("sort hub.table garbled")
      == CommandResult { stdout: "04\u{fffd}23,express,23:10 -> hand\n" }
  })
}

test "no parcel is sorted by a table with a flaw" with scenarios {
  with_tool(() => {
    write_file("gap", "flight A 1 23:00\nroute 00001-ZZ999 all A\n")
    expect run_command("sort gap parcels")
      == CommandResult { exit_code: 2, stderr: "chutes: gap: no route covers 00000 for express\n" }
  })
}
