// Reads a plan from a table, whose lines are like these:
//
//     flight EAST 1 01:30                  # name, chute, closing time
//     route 0* express,standard EAST LATE  # codes, services, flights in order of preference
//     cutoff EAST standard 01:00           # flight, services, those services' own earlier time
import ./by_service { by_service }
import ./codes { Range }
import ./destinations { ChuteNumber }
import ./night { Minute }
import ./parcels { Service }
import ./plan { Flight, Plan }
import ./routes { Route }
import ./table_messages { LateCutoff, explain, invalid }
import ./table_spec {
  has_cutoff, has_one_line_per_cutoff, is_kept, keeps_flights, names_cutoff, names_service, spells,
  spells_cutoff, spells_flight, spells_route,
}
import ./table_text { hides_a_line, words_of }

// A table that's accepted, with the lines that its editor should still hear about.
pub data Table { plan: Plan, late_cutoffs: List<LateCutoff> }

// The lines that have been read so far.
type Draft {
  flights: Map<ChuteNumber, Flight> = Map(),
  chutes_by_name: Map<Text, ChuteNumber> = Map(),
  routes: List<Route> = [],
  late_cutoffs: List<LateCutoff> = [],
}
  claim every name, number in @chutes_by_name {
    @flights.get(number) is some(flight) and flight.name == name
  }

  claim every number, flight in @flights { @chutes_by_name.get(flight.name) == number }

fn parse_chute(word: Str) -> ChuteNumber? { ChuteNumber.of(try word.parse_digits(10)) }

fn parse_time(word: Str) -> Minute {
  night.parse(word) else fail invalid("{word} isn't a time, as HH:MM")
}

fn parse_services(word: Str) -> List<Service> {
  claim if succeeds {
    every service: Service { result.has(service) == names_service(word, service) }
  }

  if word == "all" { return Service.all }
  word.split(',').map(name => {
    Service.parse(name) else fail invalid("{name} isn't express, standard or economy")
  })
}

fn Draft.add_flight(edit self, words: [Str]) {
  proved require words.size > 0 and words[0] == "flight"
  claim @routes == old @routes
  claim every number, flight in old @flights { @flights.get(number) == flight }
  claim every number, flight in @flights {
    (old @flights).has(number) or spells_flight(words, number, flight)
  }

  claim if succeeds {
    any number, flight in @flights { spells_flight(words, number, flight) }
  }

  [_, name, chute, clock] = words else fail invalid("expected flight NAME CHUTE HH:MM")
  number = parse_chute(chute) else fail invalid("{chute} isn't a chute number, from 1 up")
  closes = parse_time(clock)
  if @chutes_by_name.has(name) { fail invalid("there's already a flight named {name}") }

  // If flights shared a chute, a parcel for the open one could be loaded onto the closed one.
  if @flights.get(number) is some(other) {
    fail invalid("chute {number} already belongs to {other.name}")
  }

  @flights[number] = Flight { name, closes }
  @chutes_by_name[name] = number
}

fn Draft.chute_of(self, name: Str) -> ChuteNumber {
  @chutes_by_name.get(name) else fail invalid("no flight above this line is named {name}")
}

fn Draft.add_route(edit self, words: [Str], line: Int) {
  proved require words.size > 0 and words[0] == "route"
  claim identical(@flights, old @flights)
  claim if succeeds {
    @routes.last() is some(route)
      and @routes == old @routes + [route]
      and route.line == line
      and spells_route(words, route, @flights)
  }

  [_, pattern, services, _, ..] = words else fail invalid("expected route CODES SERVICES FLIGHT...")
  range = Range.parse(pattern)
    else fail invalid("{pattern} isn't a code, a prefix such as 4A*, or a range from low to high")
  chutes: List<ChuteNumber> = words[3..].map(name => @chute_of(name))
  @routes.push(Route { codes: range, services: parse_services(services), chutes, line })
}

fn Draft.add_cutoff(edit self, words: [Str], line: Int) {
  proved require words.size > 0 and words[0] == "cutoff"
  claim @routes == old @routes
  claim keeps_flights(@flights, old @flights)
  claim every number, _ in @flights { (old @flights).has(number) }
  claim if succeeds {
    any _, flight in @flights { spells_cutoff(words, flight) }
  }

  [_, name, listed, clock] = words else fail invalid("expected cutoff FLIGHT SERVICES HH:MM")
  number = @chute_of(name)
  services = parse_services(listed)
  cutoff = parse_time(clock)
  earlier = @flights[number].cutoffs
  if services.first_where(service => earlier.of(service) is not none) is some(taken) {
    fail invalid("there's already a cutoff for {taken.name} on {name}")
  }

  @flights[number].cutoffs =
    by_service(service => if services.has(service) { cutoff } else { earlier.of(service) })

  // A canceled flight may keep its cutoffs for another night.
  flight = @flights[number]
  if flight.closes < cutoff and not flight.is_canceled() {
    @late_cutoffs.push(LateCutoff { line, closes: flight.closes })
  }
}

fn Draft.add_line(edit self, text: Str, line: Int) {
  claim keeps_flights(@flights, old @flights)
  claim every number, flight in @flights {
    (old @flights).has(number) or spells_flight(words_of(text), number, flight)
  }

  claim if succeeds { is_kept(words_of(text), line, @flights, @routes) }
  claim if succeeds {
    @routes == old @routes
      or @routes.last() is some(route)
        and @routes == old @routes + [route]
        and route.line == line
        and spells_route(words_of(text), route, @flights)
  }

  // The flights gain just the cutoffs that this line names, and had none of them before.
  claim if succeeds {
    every name: Text {
      every service: Service {
        if names_cutoff(words_of(text), name, service) {
          has_cutoff(@flights, name, service) and not has_cutoff(old @flights, name, service)
        } else {
          has_cutoff(@flights, name, service) == has_cutoff(old @flights, name, service)
        }
      }
    }
  }

  if hides_a_line(text) {
    fail invalid("the comment has a line break in it that isn't LF or CR LF")
  }

  words = words_of(text)
  match words {
    [] => {}
    ["flight", ..] => @add_flight(words)
    ["route", ..] => @add_route(words, line)
    ["cutoff", ..] => @add_cutoff(words, line)
    else => fail invalid("expected a line that starts with flight, route or cutoff")
  }
}

pub fn parse(text: Str) -> Table {
  claim if succeeds {
    spells(text.lines(), result.plan.flights, result.plan.routes)
  }

  claim if succeeds { has_one_line_per_cutoff(text.lines(), result.plan.flights) }

  var draft = Draft {}
  lines = text.lines()  // This also drops a byte-order mark at the very start of the table.
  for index, line in lines {
    invariant spells(lines[..index], draft.flights, draft.routes)
    invariant has_one_line_per_cutoff(lines[..index], draft.flights)

    spec earlier = draft
    draft.add_line(line, index + 1) catch e { fail invalid("line {index + 1}: {e.message}") }

    // What was true of the earlier lines still is. Saying so keeps the proof quick.
    prove every at in 0..index {
      is_kept(words_of(lines[at]), at + 1, draft.flights, draft.routes)
    } by {
      stays_kept(words_of(lines[at]), at + 1, earlier, draft)
    }

    prove every number, flight in draft.flights {
      any at in 0..=index { spells_flight(words_of(lines[at]), number, flight) }
    }

    prove every route in earlier.routes {
      spells_route(words_of(lines[route.line - 1]), route, draft.flights)
    }
  }

  plan = Plan(take draft.flights, take draft.routes) catch flawed { fail invalid(explain(flawed)) }

  Table { plan, late_cutoffs: take draft.late_cutoffs }
}

// Later lines don't undo an earlier one.
proof fn stays_kept(words: [Str], line: Int, earlier: Draft, later: Draft) {
  require is_kept(words, line, earlier.flights, earlier.routes)
  require keeps_flights(later.flights, earlier.flights)
  require every route in earlier.routes { later.routes.has(route) }
  claim is_kept(words, line, later.flights, later.routes)
}
