// Reads a plan from a table, whose lines are like these:
//
//     flight EAST 1 01:30                  # name, chute, closing time
//     route 0* express,standard EAST LATE  # codes, services, flights in order of preference
//     cutoff EAST standard 01:00           # flight, services, those services' own earlier time
import ./codes { Range }
import ./night { Minute }
import ./parcels { ChuteNumber, Service, by_service }
import ./plan { Flawed, Flight, Plan }
import ./routes { Route }

// What's wrong with a table, in words for the person who edits it.
pub data Invalid { message: LogLine }

// A cutoff that can have no effect, since its flight `closes` first.
pub data LateCutoff { line: Int, closes: Minute }

pub fn LateCutoff.message(self) -> LogLine {
  closes = night.text(@closes)
  "line {@line}: the cutoff has no effect, since the flight closes first, at {closes}"
}

// A table that's accepted, with the lines that its editor should still hear about.
pub data Table { plan: Plan, late_cutoffs: List<LateCutoff> }

// The lines that have been read so far.
type Draft {
  flights: Map<ChuteNumber, Flight> = Map(),
  chutes_by_name: Map<Text, ChuteNumber> = Map(),
  routes: List<Route> = [],
  late_cutoffs: List<LateCutoff> = [],
}
  claim every name, number in @chutes_by_name {
    @flights.get(number) is some(flight) and flight.name == name
  }

  claim every number, flight in @flights { @chutes_by_name.get(flight.name) == number }

// The words of a line, before any comment.
fn words_of(line: Str) -> List<Str> {
  claim result == line.bytes.cut('#').0.word_list()

  line.cut('#').0.words().list()
}

// Whether a line's comment runs on past something that an editor may show as the end of a line.
fn hides_a_line(line: Str) -> Bool {
  comment = line.cut('#').1 else return false
  comment.trim_end().chars
    .any(c => c is '\r' | '\x0b' | '\x0c' | '\u{85}' | '\u{2028}' | '\u{2029}')
}

// Whether `words` are the line of this flight, which loads from chute `number`.
spec fn spells_flight(words: [Str], number: ChuteNumber, flight: Flight) -> Bool {
  words.size == 4
    and words[0] == "flight"
    and words[1] == flight.name
    and words[2].parse_digits(10) == number
    and night.parse(words[3]) == flight.closes
}

spec fn names_service(word: [u8], service: Service) -> Bool {
  word == "all" or word.parts(',').has(service.name.bytes)
}

spec fn spells_route(words: [Str], route: Route, flights: Map<ChuteNumber, Flight>) -> Bool {
  words.size == 3 + route.chutes.size
    and words[0] == "route"
    and Range.parse(words[1]) == route.codes
    and (every service: Service {
      route.services.has(service) == names_service(words[2], service)
    })
    and every at, number in route.chutes {
      flights.get(number) is some(flight) and flight.name == words[3 + at]
    }
}

// Whether `words` are a cutoff for the flight with this name, and for this service among others.
spec fn names_cutoff(words: [Str], name: Str, service: Service) -> Bool {
  words.size == 4 and words[0] == "cutoff" and words[1] == name and names_service(words[2], service)
}

// Whether `words` are a cutoff that this flight has, for every service that they name.
spec fn spells_cutoff(words: [Str], flight: Flight) -> Bool {
  words.size == 4
    and words[0] == "cutoff"
    and words[1] == flight.name
    and night.parse(words[3]) is some(cutoff)
    and every service: Service {
      if names_service(words[2], service) { flight.cutoffs.of(service) == cutoff }
    }
}

spec fn has_cutoff(flights: Map<ChuteNumber, Flight>, name: Str, service: Service) -> Bool {
  any _, flight in flights {
    flight.name == name and flight.cutoffs.of(service) is not none
  }
}

// Whether `later` is the same flight, though it may have gained cutoffs.
spec fn extends(later: Flight, flight: Flight) -> Bool {
  later.name == flight.name and later.closes == flight.closes and every service: Service {
    flight.cutoffs.of(service) is none or later.cutoffs.of(service) == flight.cutoffs.of(service)
  }
}

spec fn keeps_flights(later: Map<ChuteNumber, Flight>, flights: Map<ChuteNumber, Flight>) -> Bool {
  every number, flight in flights { later.get(number) is some(kept) and extends(kept, flight) }
}

// Whether these flights and routes are what `lines` say, with nothing left out and nothing added.
spec fn spells(lines: [Str], flights: Map<ChuteNumber, Flight>, listed: [Route]) -> Bool {
  (every at, line in lines { is_kept(words_of(line), at + 1, flights, listed) })
    and (every number, flight in flights {
      any line in lines { spells_flight(words_of(line), number, flight) }
    })
    and (every route in listed {
      1 <= route.line <= lines.size
        and spells_route(words_of(lines[route.line - 1]), route, flights)
    })
    and every i in 0..listed.size {
      every j in i + 1..listed.size { listed[i].line < listed[j].line }
    }
}

// Whether a line with these words is blank, or has its flight, its cutoff or its route.
spec fn is_kept(
  words: [Str],
  line: Int,
  flights: Map<ChuteNumber, Flight>,
  listed: [Route],
) -> Bool {
  words.size == 0
    or (any number, flight in flights { spells_flight(words, number, flight) })
    or (any _, flight in flights { spells_cutoff(words, flight) })
    or any route in listed { route.line == line }
}

// Whether there's just one line for each cutoff that the flights have, and none for any other.
spec fn has_one_line_per_cutoff(lines: [Str], flights: Map<ChuteNumber, Flight>) -> Bool {
  every name: Text {
    every service: Service {
      lines.count(line => names_cutoff(words_of(line), name, service))
        == if has_cutoff(flights, name, service) { 1 } else { 0 }
    }
  }
}

// Later lines don't undo an earlier one.
proof fn stays_kept(words: [Str], line: Int, earlier: Draft, later: Draft) {
  require is_kept(words, line, earlier.flights, earlier.routes)
  require keeps_flights(later.flights, earlier.flights)
  require every route in earlier.routes { later.routes.has(route) }
  claim is_kept(words, line, later.flights, later.routes)
}

fn invalid(take message: LogLine) -> Invalid { Invalid { message } }

fn parse_chute(word: Str) -> ChuteNumber? { ChuteNumber.of(try word.parse_digits(10)) }

fn parse_time(word: Str) -> Minute {
  night.parse(word) else fail invalid("{word} isn't a time, as HH:MM")
}

fn parse_services(word: Str) -> List<Service> {
  claim if succeeds {
    every service: Service { result.has(service) == names_service(word, service) }
  }

  if word == "all" { return Service.all }
  word.split(',').map(name => {
    Service.parse(name) else fail invalid("{name} isn't express, standard or economy")
  })
}

fn Draft.add_flight(edit self, words: [Str]) {
  proved require words.size > 0 and words[0] == "flight"
  claim @routes == old @routes
  claim every number, flight in old @flights { @flights.get(number) == flight }
  claim every number, flight in @flights {
    (old @flights).has(number) or spells_flight(words, number, flight)
  }

  claim if succeeds {
    any number, flight in @flights { spells_flight(words, number, flight) }
  }

  [_, name, chute, clock] = words else fail invalid("expected flight NAME CHUTE HH:MM")
  number = parse_chute(chute) else fail invalid("{chute} isn't a chute number, from 1 up")
  closes = parse_time(clock)
  if @chutes_by_name.has(name) { fail invalid("there's already a flight named {name}") }

  // If flights shared a chute, a parcel for the open one could be loaded onto the closed one.
  if @flights.get(number) is some(other) {
    fail invalid("chute {number} already belongs to {other.name}")
  }

  @flights[number] = Flight { name, closes }
  @chutes_by_name[name] = number
}

fn Draft.chute_of(self, name: Str) -> ChuteNumber {
  @chutes_by_name.get(name) else fail invalid("no flight above this line is named {name}")
}

fn Draft.add_route(edit self, words: [Str], line: Int) {
  proved require words.size > 0 and words[0] == "route"
  claim identical(@flights, old @flights)
  claim if succeeds {
    @routes.last() is some(route)
      and @routes == old @routes + [route]
      and route.line == line
      and spells_route(words, route, @flights)
  }

  [_, pattern, services, _, ..] = words else fail invalid("expected route CODES SERVICES FLIGHT...")
  range = Range.parse(pattern)
    else fail invalid("{pattern} isn't a code, a prefix such as 4A*, or a range from low to high")
  chutes: List<ChuteNumber> = words[3..].map(name => @chute_of(name))
  @routes.push(Route { codes: range, services: parse_services(services), chutes, line })
}

fn Draft.add_cutoff(edit self, words: [Str], line: Int) {
  proved require words.size > 0 and words[0] == "cutoff"
  claim @routes == old @routes
  claim keeps_flights(@flights, old @flights)
  claim every number, _ in @flights { (old @flights).has(number) }
  claim if succeeds {
    any _, flight in @flights { spells_cutoff(words, flight) }
  }

  [_, name, listed, clock] = words else fail invalid("expected cutoff FLIGHT SERVICES HH:MM")
  number = @chute_of(name)
  services = parse_services(listed)
  cutoff = parse_time(clock)
  earlier = @flights[number].cutoffs
  if services.first_where(service => earlier.of(service) is not none) is some(taken) {
    fail invalid("there's already a cutoff for {taken.name} on {name}")
  }

  @flights[number].cutoffs =
    by_service(service => if services.has(service) { cutoff } else { earlier.of(service) })

  // A flight that closes at 12:00 is canceled, and may keep its cutoffs for another night.
  closes = @flights[number].closes
  if 0 < closes < cutoff { @late_cutoffs.push(LateCutoff { line, closes }) }
}

fn Draft.add_line(edit self, text: Str, line: Int) {
  claim keeps_flights(@flights, old @flights)
  claim every number, flight in @flights {
    (old @flights).has(number) or spells_flight(words_of(text), number, flight)
  }

  claim if succeeds { is_kept(words_of(text), line, @flights, @routes) }
  claim if succeeds {
    @routes == old @routes
      or @routes.last() is some(route)
        and @routes == old @routes + [route]
        and route.line == line
        and spells_route(words_of(text), route, @flights)
  }

  // The flights gain just the cutoffs that this line names, and had none of them before.
  claim if succeeds {
    every name: Text {
      every service: Service {
        if names_cutoff(words_of(text), name, service) {
          has_cutoff(@flights, name, service) and not has_cutoff(old @flights, name, service)
        } else {
          has_cutoff(@flights, name, service) == has_cutoff(old @flights, name, service)
        }
      }
    }
  }

  if hides_a_line(text) {
    fail invalid("the comment has a line break in it that isn't LF or CR LF")
  }

  words = words_of(text)
  match words {
    [] => {}
    ["flight", ..] => @add_flight(words)
    ["route", ..] => @add_route(words, line)
    ["cutoff", ..] => @add_cutoff(words, line)
    else => fail invalid("expected a line that starts with flight, route or cutoff")
  }
}

fn explain(flawed: Flawed) -> LogLine {
  service = flawed.service.name
  match flawed.flaw {
    :gap(range) => "no route covers {range} for {service}"
    :clash(a, b) => {
      shared = Range { first: b.codes.first, last: min(a.codes.last, b.codes.last) }
      lines: LogLine = "lines {min(a.line, b.line)} and {max(a.line, b.line)}"
      "{lines} both cover {shared} for {service}, and neither is an exception within the other"
    }
  }
}

// Returns a table's text, or names its first line that isn't UTF-8.
pub fn decode(contents: [u8]) -> Str {
  claim if contents.utf8() is some(text) { succeeds and result == text } else { fails }

  if contents.utf8() is some(text) { return text }
  at = contents.find_invalid_utf8() else panic("what isn't UTF-8 has an invalid byte")
  line = contents[..at].count(byte => byte == '\n') + 1
  fail invalid("line {line}: it isn't UTF-8 text")
}

pub fn parse(text: Str) -> Table {
  claim if succeeds {
    spells(text.lines(), result.plan.flights, result.plan.routes)
  }

  claim if succeeds { has_one_line_per_cutoff(text.lines(), result.plan.flights) }

  var draft = Draft {}
  lines = text.lines()
  for index, line in lines {
    invariant spells(lines[..index], draft.flights, draft.routes)
    invariant has_one_line_per_cutoff(lines[..index], draft.flights)

    spec earlier = draft
    draft.add_line(line, index + 1) catch e { fail invalid("line {index + 1}: {e.message}") }

    // What was true of the earlier lines still is. Saying so keeps the proof quick.
    prove every at in 0..index {
      is_kept(words_of(lines[at]), at + 1, draft.flights, draft.routes)
    } by {
      stays_kept(words_of(lines[at]), at + 1, earlier, draft)
    }

    prove every number, flight in draft.flights {
      any at in 0..=index { spells_flight(words_of(lines[at]), number, flight) }
    }

    prove every route in earlier.routes {
      spells_route(words_of(lines[route.line - 1]), route, draft.flights)
    }
  }

  tonight = Plan(take draft.flights, take draft.routes) catch flawed {
    fail invalid(explain(flawed))
  }

  Table { plan: tonight, late_cutoffs: take draft.late_cutoffs }
}
