// The command line and its help.
import server/scenarios { CommandResult }
import /src/main { Files, later_west, run_chutes, small_table }

test "a missing file or a wrong command exits with 2" with scenarios {
  expect run_chutes("legacy x")
    == CommandResult { exit_code: 2, stderr: "chutes: \"x\": no such file or folder\n" }
  expect run_chutes("launch").exit_code == 2
}

test "an option that's given twice is refused, even with the same file" with scenarios {
  files: Files = [
    ("old.table", small_table),
    ("new.table", later_west),
    ("a.csv", "71230,express,00:50\n"),
    ("b.csv", "04123,express,23:10\n"),
  ]
  (options, repeated) = each(
    ("--parcels a.csv --from old.table --parcels b.csv", "--parcels"),
    ("--from old.table --parcels=a.csv --parcels a.csv", "--parcels"),
    ("--from old.table --from=new.table", "--from"),
    ("--from old.table --from old.table", "--from"),
  )
  outcome = run_chutes("compare new.table {options}", files)
  expect outcome.exit_code == 2 and outcome.stdout == ""
  expect outcome.stderr.contains("{repeated} was given twice")
}

test "the help shows both of compare's options" with scenarios {
  help = run_chutes(each("--help", "compare --help")).stdout
  expect help.contains("--from OLD") and help.contains("--parcels FILE")
}
