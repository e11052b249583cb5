// What a table's lines mean, for the claims in table_file.stet. None of this runs, and it's kept
// apart from the parser so that one slip can't change both.
import ./codes { Range }
import ./destinations { ChuteNumber }
import ./night
import ./parcels { Service }
import ./plan { Flight }
import ./routes { Route }
import ./table_text { words_of }

// Whether `words` are the line of this flight, which loads from chute `number`.
pub spec fn spells_flight(words: [Str], number: ChuteNumber, flight: Flight) -> Bool {
  words.size == 4
    and words[0] == "flight"
    and words[1] == flight.name
    and words[2].parse_digits(10) == number
    and night.parse(words[3]) == flight.closes
}

pub spec fn names_service(word: [u8], service: Service) -> Bool {
  word == "all" or word.parts(',').has(service.name.bytes)
}

pub spec fn spells_route(words: [Str], route: Route, flights: Map<ChuteNumber, Flight>) -> Bool {
  words.size == 3 + route.chutes.size
    and words[0] == "route"
    and Range.parse(words[1]) == route.codes
    and (every service: Service {
      route.services.has(service) == names_service(words[2], service)
    })
    and every at, number in route.chutes {
      flights.get(number) is some(flight) and flight.name == words[3 + at]
    }
}

// Whether `words` are a cutoff for the flight with this name, and for this service among others.
pub spec fn names_cutoff(words: [Str], name: Str, service: Service) -> Bool {
  words.size == 4 and words[0] == "cutoff" and words[1] == name and names_service(words[2], service)
}

// Whether `words` are a cutoff that this flight has, for every service that they name.
pub spec fn spells_cutoff(words: [Str], flight: Flight) -> Bool {
  words.size == 4
    and words[0] == "cutoff"
    and words[1] == flight.name
    and night.parse(words[3]) is some(cutoff)
    and every service: Service {
      if names_service(words[2], service) { flight.cutoffs.of(service) == cutoff }
    }
}

pub spec fn has_cutoff(flights: Map<ChuteNumber, Flight>, name: Str, service: Service) -> Bool {
  any _, flight in flights {
    flight.name == name and flight.cutoffs.of(service) is not none
  }
}

// Whether `later` is the same flight, though it may have gained cutoffs.
spec fn extends(later: Flight, flight: Flight) -> Bool {
  later.name == flight.name and later.closes == flight.closes and every service: Service {
    flight.cutoffs.of(service) is none or later.cutoffs.of(service) == flight.cutoffs.of(service)
  }
}

pub spec fn keeps_flights(
  later: Map<ChuteNumber, Flight>,
  flights: Map<ChuteNumber, Flight>,
) -> Bool {
  every number, flight in flights { later.get(number) is some(kept) and extends(kept, flight) }
}

// Whether these flights and routes are what `lines` say, with nothing left out and nothing added.
pub spec fn spells(lines: [Str], flights: Map<ChuteNumber, Flight>, listed: [Route]) -> Bool {
  (every at, line in lines { is_kept(words_of(line), at + 1, flights, listed) })
    and (every number, flight in flights {
      any line in lines { spells_flight(words_of(line), number, flight) }
    })
    and (every route in listed {
      1 <= route.line <= lines.size
        and spells_route(words_of(lines[route.line - 1]), route, flights)
    })
    and every i in 0..listed.size {
      every j in i + 1..listed.size { listed[i].line < listed[j].line }
    }
}

// Whether a line with these words is blank, or has its flight, its cutoff or its route.
pub spec fn is_kept(
  words: [Str],
  line: Int,
  flights: Map<ChuteNumber, Flight>,
  listed: [Route],
) -> Bool {
  words.size == 0
    or (any number, flight in flights { spells_flight(words, number, flight) })
    or (any _, flight in flights { spells_cutoff(words, flight) })
    or any route in listed { route.line == line }
}

// Whether there's just one line for each cutoff that the flights have, and none for any other.
pub spec fn has_one_line_per_cutoff(lines: [Str], flights: Map<ChuteNumber, Flight>) -> Bool {
  every name: Text {
    every service: Service {
      lines.count(line => names_cutoff(words_of(line), name, service))
        == if has_cutoff(flights, name, service) { 1 } else { 0 }
    }
  }
}
