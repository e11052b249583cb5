test "a table's flights and routes are read, past comments and blank lines" {
  read = parse(
    "\u{feff}# Tonight\r\nflight A 7 12:30\r\n\r\nflight\tB 2 00:00 # late\n"
      + "route * all A\n  route 4A* economy,express B A#fallback"
  ).plan
  expect read.flights
    == Map.of_pairs([(7, Flight { name: "A", closes: 30 }), (2, Flight { name: "B", closes: 720 })])
  expect read.routes.map(route => "{route.line} {route.codes} {route.services} {route.chutes}")
    == ["5 00000-ZZ999 [express, standard, economy] [7]", "6 4A000-4A999 [economy, express] [2, 7]"]
}

// Returns the complaint about a table that has this as its third line.
fn complaint(line: Str) -> Text {
  _ = parse("flight A 1 23:00\nroute 0* all A\n{line}") catch e { return "{e.message}" }
  "none"
}

test complaint {
  "route * all A"                      => "none"
  "plane B 2 23:00"                    => "line 3: expected a line that starts with flight, route or cutoff"
  "flight B 2"                         => "line 3: expected flight NAME CHUTE HH:MM"
  "flight B 0 23:00"                   => "line 3: \"0\" isn't a chute number, from 1 up"
  "flight B 9223372036854775808 23:00" => "line 3: \"9223372036854775808\" isn't a chute number, from 1 up"
  "flight B 2 24:00"                   => "line 3: \"24:00\" isn't a time, as HH:MM"
  "flight A 2 23:00"                   => "line 3: there's already a flight named A"
  "flight B 1 23:00"                   => "line 3: chute 1 already belongs to A"
  "route * all"                        => "line 3: expected route CODES SERVICES FLIGHT..."
  "route 41 all A"                     => "line 3: \"41\" isn't a code, a prefix such as 4A*, or a range from low to high"
  "route * express,air A"              => "line 3: \"air\" isn't express, standard or economy"
  "route * all A B"                    => "line 3: no flight above this line is named B"
  "route * express A"                  => "no route covers 10000-ZZ999 for standard"
  "route 0Z000-ZZ999 all A"            => "lines 2 and 3 both cover 0Z000-0Z999 for express, and neither is an exception within the other"
}

test "a cutoff is read wherever it stands below its flight, even if no route uses it" {
  read = parse(
    "flight A 1 23:00\ncutoff A economy,economy 12:30 # twice\nflight B 2 01:00\nflight C 3 02:00\n"
      + "route * all A\n\tcutoff B all 00:00#unused\r\ncutoff A express 11:59"
  ).plan
  expect read.flights.values().map(flight => flight.cutoffs) == [
    by_service.ByService { express: 1439, standard: none, economy: 30 },
    by_service(_ => 720),
    by_service(_ => none),
  ]
}

test "a wrong cutoff is refused by its line" {
  (line, reason) = each(
    ("cutoff", "expected cutoff FLIGHT SERVICES HH:MM"),
    ("cutoff A all # 22:00", "expected cutoff FLIGHT SERVICES HH:MM"),
    ("cutoff A express economy 22:00", "expected cutoff FLIGHT SERVICES HH:MM"),
    ("cutoff A all 22:00 22:30", "expected cutoff FLIGHT SERVICES HH:MM"),
    ("cutoff a all 22:00", "no flight above this line is named a"),
    ("cutoff B all 22:00\nflight B 2 23:00", "no flight above this line is named B"),
    ("cutoff A economy,air 22:00", "\"air\" isn't express, standard or economy"),
    ("cutoff A economy, 22:00", "\"\" isn't express, standard or economy"),
    ("cutoff A all 24:00", "\"24:00\" isn't a time, as HH:MM"),
  )
  expect complaint(line) == "line 3: {reason}"
}

test "a second cutoff for a flight and a service is refused, whatever its time" {
  first = "cutoff A {each("all", "economy", "economy,standard")} {each("12:00", "22:00", "23:30")}"
  second = "cutoff A {each("economy", "economy,express")} 22:00"
  expect complaint("{first}\nroute * all A\n{second}")
    == "line 5: there's already a cutoff for economy on A"
}

test "a route isn't lost in a comment that ends with CR alone" {
  expect complaint("route * all A # the rest\rroute 4* all A")
    == "line 3: the comment has a line break in it that isn't LF or CR LF"
}

// All that Unicode counts as the end of a line, so an editor may show a new line after any of them.
table Ending          | text: Str {
  lf                  | "\n"
  cr_lf               | "\r\n"
  cr                  | "\r"
  vertical_tab        | "\x0b"
  form_feed           | "\x0c"
  next_line           | "\u{85}"
  line_separator      | "\u{2028}"
  paragraph_separator | "\u{2029}"
}

table Comment | text: Str {
  absent      | ""
  empty       | "#"
  worded      | " # Zürich, as in route #2 "
}

type LineEnds = List<(Comment, Ending)> where it.size <= 3

test "however its lines end, a table is either refused or read in full" (ends: LineEnds) {
  var text = "flight A 1 23:00\nroute * all A\n"
  for at, (comment, ending) in ends { text.add("route {at}* all A{comment.text}{ending.text}") }

  tonight = parse(text).plan catch _ {
    expect ends.any(((_, ending)) => ending is not :lf | :cr_lf)
    return
  }

  expect tonight.routes.size == 1 + ends.size
}

// Tables are drawn from a few patterns, so that their routes often nest, cross and tie.
table Pattern | text: Str     | first: Str | last: Str {
  zero        | "0*"          | "00000"    | "0Z999"
  four        | "4*"          | "40000"    | "4Z999"
  lettered    | "4A*"         | "4A000"    | "4A999"
  single      | "4A000"       | "4A000"    | "4A000"
  digits      | "40000-49999" | "40000"    | "49999"
  low         | "00000-4A000" | "00000"    | "4A000"
  high        | "4A000-ZZ999" | "4A000"    | "ZZ999"
}

table Services | text: Str {
  every_one    | "all"
  express      | "express"
  standard     | "standard"
  slower       | "economy,standard"
}

// The old routine's number for hold is 99, but in a table that's a chute like any other.
table Aircraft | chute: Int | closes: Str {
  early        | 7          | "23:30"
  late         | 99         | "01:30"
  canceled     | 1          | "12:00"
}

data Rule { pattern: Pattern, services: Services, best: Aircraft, fallback: Aircraft }
type Rules = List<Rule> where it.size <= 4

const sample_codes: List<Text> = [
  "00000", "0Z999", "10000", "3Z999", "40000", "49999", "4A000", "4A001", "4A999", "4B000", "4Z999",
  "50000", "ZZ999",
]

const sample_times: List<Text> = ["12:00", "23:29", "23:30", "00:00", "01:29", "01:30", "11:59"]

fn Rule.applies(self, code: Str, service: Service) -> Bool {
  @pattern.first <= code <= @pattern.last
    and (@services == :every_one or @services.text.contains(service.name))
}

// Whether two rules share a code, unless just one of them has codes that the other lacks.
fn are_rivals(a: Rule, b: Rule, service: Service) -> Bool {
  sample_codes.any(code => a.applies(code, service) and b.applies(code, service))
    and sample_codes.any(code => a.applies(code, service) and not b.applies(code, service))
      == sample_codes.any(code => b.applies(code, service) and not a.applies(code, service))
}

fn plain_chute(rules: [Rule], code: Str, service: Service, clock: Str) -> Text {
  narrowest = rules
    .filter(rule => rule.applies(code, service))
    .min_by(rule => sample_codes.count(other => rule.applies(other, service)))
  choices: List<Aircraft> = if narrowest is some(rule) {
    [rule.best, rule.fallback]
  } else {
    [:early]
  }

  open = choices.first_where(
    flight => sample_times.find(clock) is some(now) and sample_times[now + 1..].has(flight.closes)
  )
  if open is some(flight) { "chute {flight.chute}" } else { "hold" }
}

test "a table is refused or sorts parcels just as a plain model says" (rules: Rules) {
  var text = "", has_clash = false
  for flight in Aircraft.all {
    text.add("flight {flight.name} {flight.chute} {flight.closes}\n")
  }

  for at, rule in rules {
    text.add(
      "route {rule.pattern.text} {rule.services.text} {rule.best.name} {rule.fallback.name}\n"
    )
    for other in rules[..at] {
      if Service.all.any(service => are_rivals(rule, other, service)) { has_clash = true }
    }
  }

  text.add("route * all early")
  if has_clash {
    expect parse(text) fails _
    return
  }

  tonight = parse(text).plan
  for code in sample_codes {
    for service in Service.all {
      for clock in sample_times {
        parcel = "{code},{service.name},{clock}"
        expect "{tonight.chute(parcels.Parcel.parse(parcel))}"
          == plain_chute(rules, code, service, clock)
      }
    }
  }
}
