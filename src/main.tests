// These tests run the real main on a simulated machine.
import server/scenarios { CommandResult, run_command }

// Runs a test's commands on a machine that starts with these files.
fn with_tool(scene: fn()) {
  scenarios.run(main, autostart: false, files: [("parcels", "04123,express,23:10\n")], scene)
}

test "legacy sorts a file of parcels by the C routine" with scenarios {
  with_tool(() => {
    expect run_command("legacy parcels")
      == CommandResult { stdout: "04123,express,23:10 -> chute 2\n" }
  })
}

test "an unreadable line goes to hand sorting, and the rest are still sorted" with scenarios {
  with_tool(() => {
    expect run_command("legacy", input: "12345,air\x1b,23:10\r\n\n12345,economy,23:10")
      == CommandResult {
        exit_code: 1,
        stdout: "12345,air\u{fffd},23:10 -> hand\n12345,economy,23:10 -> chute 1\n",
        stderr: "chutes: line 1: the service isn't express, standard or economy\n",
      }
  })
}

test "a missing file or a wrong command exits with 2" with scenarios {
  with_tool(() => {
    expect run_command("legacy x")
      == CommandResult { exit_code: 2, stderr: "chutes: \"x\": no such file or folder\n" }
    expect run_command("launch").exit_code == 2
  })
}
