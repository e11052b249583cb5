// A night's flights and routes, which choose each parcel's chute.
import ./by_service { ByService, by_service }
import ./codes { Code }
import ./destinations { Chute, ChuteNumber, Destination }
import ./night { Minute }
import ./parcels { Parcel, Service }
import ./routes { Flaw, Route }
import ./routing { Routing, Timeline }
import ./steps { Steps }

pub data Flight { name: Text, closes: Minute, cutoffs: ByService<Minute?> = by_service(_ => none) }

// A flight is canceled by closing it at 12:00, so that it's never open.
pub fn Flight.is_canceled(self) -> Bool { @closes == night.start }

// The first minute at which the flight isn't open for a service. A cutoff can bring that forward,
// but it can't put it back, or a parcel would be sent to a flight that has closed.
fn Flight.closes_for(self, service: Service) -> Minute {
  cutoff = @cutoffs.of(service) else return @closes
  min(cutoff, @closes)
}

pub type Plan {
  pub readonly flights: Map<ChuteNumber, Flight>,
  pub readonly routes: List<Route>,
  winners: ByService<Steps<Route>>,
}
  claim every route in @routes {
    every number in route.chutes { @flights.has(number) }
  }

  // Every code has a route for each service, and any other that covers it is wider.
  claim every service: Service {
    every code: Code {
      routes.wins(@winners.of(service).at(code), serving(@routes, service), code)
    }
  }

  // No two routes cross or tie, even where a narrower one wins all the codes that they share.
  claim every service: Service { routes.has_no_clash(serving(@routes, service)) }

pub data Flawed { service: Service, flaw: Flaw }

fn serving(listed: [Route], service: Service) -> List<Route> {
  claim every route in result { listed.has(route) and route.services.has(service) }
  claim every route in result { result.count_of(route) == listed.count_of(route) }
  claim every route in listed {
    if route.services.has(service) { result.has(route) }
  }

  listed.filter(route => route.services.has(service))
}

fn resolve(listed: [Route], service: Service) -> Steps<Route> {
  routes.resolve(serving(listed, service)) catch flaw { fail Flawed { service, flaw } }
}

pub fn Plan.new(take flights: Map<ChuteNumber, Flight>, take listed: List<Route>) -> Plan {
  require listed.all(route => route.chutes.all(number => flights.has(number)))
  claim if succeeds {
    identical(result.flights, old flights) and result.routes == old listed
  }

  claim if fails Flawed(e) { routes.is_real(e.flaw, serving(old listed, e.service)) }

  winners = by_service(service => resolve(listed, service))
  Plan { flights, routes: listed, winners }
}

spec fn Plan.is_open(self, number: ChuteNumber, service: Service, arrival: Int) -> Bool {
  @flights.get(number) is some(flight)
    and arrival < flight.closes
    and if flight.cutoffs.of(service) is some(cutoff) { arrival < cutoff } else { true }
}

// A parcel takes the first of its route's flights that's open for its service, and is only held if
// none is.
spec fn Plan.follows(self, chute: Chute, route: Route, service: Service, arrival: Minute) -> Bool {
  match route.chutes.first_where(number => @is_open(number, service, arrival)) {
    some(number) => chute == :aircraft(number)
    none => chute == :hold
  }
}

fn Plan.closes(self, number: ChuteNumber, service: Service) -> Minute {
  flight = @flights.get(number) else panic("a route only names the plan's flights")
  flight.closes_for(service)
}

fn Plan.first_open(self, route: Route, service: Service, arrival: Minute) -> Chute {
  claim @follows(result, route, service, arrival)

  for number in route.chutes {
    if arrival < @closes(number, service) { return :aircraft(number) }
  }

  :hold
}

pub fn Plan.chute(self, parcel: Parcel) -> Chute {
  claim never panics
  claim terminates

  // Malformed codes go to hand sorting, and no others do.
  claim (result == :hand) == not codes.is_well_formed(parcel.code)

  // No parcel is sent to a flight that has closed.
  claim every number, flight in @flights {
    if flight.closes <= parcel.arrival { result != :aircraft(number) }
  }

  // Nor is it sent to one at or after its service's cutoff.
  claim every number, flight in @flights {
    if flight.cutoffs.of(parcel.service) is some(cutoff) and cutoff <= parcel.arrival {
      result != :aircraft(number)
    }
  }

  // A valid code has a narrowest route, and follows it.
  claim if codes.parse(parcel.code) is some(code) {
    any route in @routes {
      routes.wins(route, serving(@routes, parcel.service), code)
        and @follows(result, route, parcel.service, parcel.arrival)
    }
  }

  code = codes.parse(parcel.code) else return :hand
  route = @winners.of(parcel.service).at(code)
  prove routes.wins(route, serving(@routes, parcel.service), code)
  @first_open(route, parcel.service, parcel.arrival)
}

pub fn Plan.destination(self, chute: Chute) -> Destination {
  claim result.chute == chute
  claim every name: Text {
    (result.flight == name)
      == (chute is :aircraft(number)
        and @flights.get(number) is some(flight)
        and flight.name == name)
  }

  :aircraft(number) = chute else return Destination { chute, flight: none }
  Destination { chute, flight: @flights.get(number)?.name }
}

fn Plan.timeline(self, route: Route, service: Service) -> Timeline {
  claim every arrival: Minute { @follows(result.at(arrival), route, service, arrival) }

  var timeline = steps.constant(Chute.hold), from: Minute = 0
  for at, number in route.chutes {
    invariant from == 0 or timeline.last_change() < from
    invariant every arrival in 0..from { @follows(timeline.at(arrival), route, service, arrival) }
    invariant every earlier in route.chutes[..at] { not @is_open(earlier, service, from) }

    // A fallback that closes before the flights ahead of it is never used.
    closes = @closes(number, service)
    if closes > from {
      timeline.set_from(from, :aircraft(number))
      from = closes
    }
  }

  timeline.set_from(from, :hold)
  timeline
}

pub fn Plan.routing(self) -> Routing {
  // The prover can't tell that `map` only passes on this plan's routes, whose flights all exist.
  claim never panics except [Plan.closes]
  claim terminates

  // The comparison sees just what sorting does.
  claim every parcel: Parcel {
    if codes.parse(parcel.code) is some(code) {
      result.chute(code, parcel.service, parcel.arrival) == @chute(parcel)
    }
  }

  Routing {
    timelines: by_service(service => @winners.of(service).map(route => @timeline(route, service))),
  }
}
