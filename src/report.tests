import ./table_file

const base = "flight A 1 23:00\nflight B 2 01:00\nflight C 3 02:00\nroute * all A B\n"

fn report_on(more_routes: Str) -> Text {
  tonight = table_file.parse(base + more_routes).plan
  found = changes.compare(table_file.parse(base).plan.routing(), tonight.routing(), Set())
  text(found, :old_routine, tonight, none)
}

test "a rule that changes no chute isn't reported" {
  expect report_on("route 4* all A B A")
    == "0 of 1,296,000 codes would go down a different chute, in 0 ranges.\n"
}

test "neighboring rules are joined, and services that change alike are listed together" {
  expect report_on(
    "route 0* all B\nroute 1* all B\nroute 4A123 express,economy C\nroute 4A123 standard A\nroute ZZ999 standard A B C"
  ) == """
    72,002 of 1,296,000 codes would go down a different chute, in 3 ranges.

    Codes         Count  Services         Arriving     Old routine  New table

    00000-1Z999  72,000  all              12:00-22:59  chute 1      chute 2 (B)

    4A123             1  express,economy  12:00-22:59  chute 1      chute 3 (C)
                                          23:00-00:59  chute 2      chute 3 (C)
                                          01:00-01:59  hold         chute 3 (C)
                         standard         23:00-00:59  chute 2      hold

    ZZ999             1  standard         01:00-01:59  hold         chute 3 (C)

    """
}
