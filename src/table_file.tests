test "a table's flights and routes are read, past comments and blank lines" {
  read = parse(
    "\u{feff}# Tonight\r\nflight A 7 12:30\r\n\r\nflight\tB 2 00:00 # late\n"
      + "route * all A\n  route 4A* economy,express B A#fallback"
  )
  expect read.flights
    == Map.of_pairs([(7, Flight { name: "A", closes: 30 }), (2, Flight { name: "B", closes: 720 })])
  expect read.routes.map(route => "{route.line} {route.codes} {route.services} {route.chutes}")
    == ["5 00000-ZZ999 [express, standard, economy] [7]", "6 4A000-4A999 [economy, express] [2, 7]"]
}

// Returns the complaint about a table that has this as its third line.
fn complaint(line: Str) -> Text {
  _ = parse("flight A 1 23:00\nroute 0* all A\n{line}") catch e { return "{e.message}" }
  "none"
}

test complaint {
  "route * all A"                      => "none"
  "plane B 2 23:00"                    => "line 3: expected a line that starts with flight or route"
  "flight B 2"                         => "line 3: expected flight NAME CHUTE HH:MM"
  "flight B 0 23:00"                   => "line 3: \"0\" isn't a chute number, from 1 up"
  "flight B 9223372036854775808 23:00" => "line 3: \"9223372036854775808\" isn't a chute number, from 1 up"
  "flight B 2 24:00"                   => "line 3: \"24:00\" isn't a time, as HH:MM"
  "flight A 2 23:00"                   => "line 3: there's already a flight named A"
  "flight B 1 23:00"                   => "line 3: chute 1 already belongs to A"
  "route * all"                        => "line 3: expected route CODES SERVICES FLIGHT..."
  "route 41 all A"                     => "line 3: \"41\" isn't a code, a prefix such as 4A*, or a range from low to high"
  "route * express,air A"              => "line 3: \"air\" isn't express, standard or economy"
  "route * all A B"                    => "line 3: no flight above this line is named B"
  "route * express A"                  => "no route covers 10000-ZZ999 for standard"
  "route 0Z000-ZZ999 all A"            => "lines 2 and 3 both cover 0Z000-0Z999 for express, and neither is an exception within the other"
}
