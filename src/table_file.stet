// Reads a plan from a table, whose lines are like these:
//
//     flight EAST 1 01:30                  # name, chute, closing time
//     route 0* express,standard EAST LATE  # codes, services, flights in order of preference
import ./codes { Range }
import ./night
import ./parcels { ChuteNumber, Service }
import ./plan { Flawed, Flight, Plan }
import ./routes { Route }

// What's wrong with a table, in words for the person who edits it.
pub data Invalid { message: LogLine }

// The lines that have been read so far.
type Draft {
  flights: Map<ChuteNumber, Flight> = Map(),
  chutes_by_name: Map<Text, ChuteNumber> = Map(),
  routes: List<Route> = [],
}

fn invalid(take message: LogLine) -> Invalid { Invalid { message } }

fn parse_chute(word: Str) -> ChuteNumber? { ChuteNumber.of(try word.parse_digits(10)) }

fn parse_services(word: Str) -> List<Service> {
  if word == "all" { return Service.all }
  word.split(',').map(name => {
    Service.from_name(name) else fail invalid("{name} isn't express, standard or economy")
  })
}

fn Draft.add_flight(edit self, words: [Str]) {
  [name, chute, clock] = words else fail invalid("expected flight NAME CHUTE HH:MM")
  number = parse_chute(chute) else fail invalid("{chute} isn't a chute number, from 1 up")
  closes = night.parse(clock) else fail invalid("{clock} isn't a time, as HH:MM")
  if @chutes_by_name.has(name) { fail invalid("there's already a flight named {name}") }

  // If flights shared a chute, a parcel for the open one could be loaded onto the closed one.
  if @flights.get(number) is some(other) {
    fail invalid("chute {number} already belongs to {other.name}")
  }

  @flights[number] = Flight { name, closes }
  @chutes_by_name[name] = number
}

fn Draft.add_route(edit self, words: [Str], line: Int) {
  [pattern, services, _, ..] = words else fail invalid("expected route CODES SERVICES FLIGHT...")
  range = Range.parse(pattern)
    else fail invalid("{pattern} isn't a code, a prefix such as 4A*, or a range from low to high")
  chutes: List<ChuteNumber> = words[2..].map(name => {
    @chutes_by_name.get(name) else fail invalid("no flight above this line is named {name}")
  })

  @routes.push(Route { codes: range, services: parse_services(services), chutes, line })
}

fn Draft.add_line(edit self, text: Str, line: Int) {
  words = text.cut('#').0.words().list()
  match words {
    [] => {}
    ["flight", ..] => @add_flight(words[1..])
    ["route", ..] => @add_route(words[1..], line)
    else => fail invalid("expected a line that starts with flight or route")
  }
}

fn explain(flawed: Flawed) -> LogLine {
  service = flawed.service.name
  match flawed.flaw {
    :gap(range) => "no route covers {range} for {service}"
    :clash(a, b) => {
      shared = Range { first: b.codes.first, last: min(a.codes.last, b.codes.last) }
      lines: LogLine = "lines {min(a.line, b.line)} and {max(a.line, b.line)}"
      "{lines} both cover {shared} for {service}, and neither is an exception within the other"
    }
  }
}

pub fn parse(text: Str) -> Plan {
  var draft = Draft {}
  for index, line in text.trim_prefix("\u{feff}").lines() {
    draft.add_line(line, index + 1) catch e { fail invalid("line {index + 1}: {e.message}") }
  }

  Plan(take draft.flights, take draft.routes) catch flawed { fail invalid(explain(flawed)) }
}
