fn minute(clock: Str) -> Minute { night.parse(clock) else panic("a test's time is valid") }

fn route(pattern: Str, services: [Service], chutes: [ChuteNumber]) -> Route {
  range = codes.Range.parse(pattern) else panic("a test's pattern is valid")
  Route { codes: range, services, chutes, line: 1 }
}

fn flights() -> Map<ChuteNumber, Flight> {
  var flights = Map<ChuteNumber, Flight>()
  flights[1] = Flight { name: "EARLY", closes: minute("23:30") }
  flights[2] = Flight { name: "LATE", closes: minute("01:30") }
  flights[3] = Flight { name: "CANCELED", closes: minute("12:00") }
  flights
}

fn sample() -> Plan {
  Plan(flights(), [route("*", Service.all, [3, 1]), route("0*", [:express], [1, 3, 2])])
}

fn sort(line: Str) -> Text { "{sample().chute(Parcel.parse(line))}" }

test "a parcel falls back as flights close, on either side of midnight" {
  expect sort("04123,express,12:00") == "chute 1"
  expect sort("04123,express,23:29") == "chute 1"
  expect sort("04123,express,23:30") == "chute 2"
  expect sort("04123,express,00:00") == "chute 2"
  expect sort("04123,express,01:29") == "chute 2"
  expect sort("04123,express,01:30") == "hold"
  expect sort("04123,express,11:59") == "hold"
}

test "a route only applies to its own codes and services" {
  expect sort("04123,standard,23:30") == "hold"
  expect sort("41230,express,23:30") == "hold"
}

test "a malformed code goes to hand sorting, even when every flight has closed" {
  code = each("", "4123", "041230", "0a123", "04A23", "04 23", "٠4123")
  expect sort("{code},express,{each("22:00", "05:00")}") == "hand"
}

test "every service needs routes of its own" {
  expect Plan(flights(), [route("*", [:express, :standard], [1])]) fails Flawed {
    service: :economy,
    flaw: :gap(_),
  }
}

// EARLY has a cutoff before its own time, one after it and one at noon. CANCELED has some left
// over.
fn with_cutoffs() -> Plan {
  var cut = flights()
  cut[1].cutoffs = ByService {
    express: minute("23:00"),
    standard: minute("00:15"),
    economy: minute("12:00"),
  }

  cut[2].cutoffs.express = minute("00:15")
  cut[3].cutoffs = by_service(_ => minute("01:00"))
  Plan(cut, sample().routes)
}

fn sort_by_cutoffs(line: Str) -> Text { "{with_cutoffs().chute(Parcel.parse(line))}" }

test "a cutoff closes a first choice or a fallback for its service" {
  expect sort_by_cutoffs("04123,express,22:59") == "chute 1"
  expect sort_by_cutoffs("04123,express,23:00") == "chute 2"
  expect sort_by_cutoffs("04123,express,00:14") == "chute 2"
  expect sort_by_cutoffs("04123,express,00:15") == "hold"
  expect sort_by_cutoffs("41230,express,23:00") == "hold"
  expect sort_by_cutoffs("41230,standard,23:00") == "chute 1"
  expect sort_by_cutoffs("41230,economy,12:00") == "hold"
}

test "a later cutoff doesn't reopen a flight that has closed or is canceled" {
  expect sort_by_cutoffs("41230,standard,12:00") == "chute 1"
  expect sort_by_cutoffs("41230,standard,23:29") == "chute 1"
  expect sort_by_cutoffs("41230,standard,{each("23:30", "00:14")}") == "hold"
}

test "the routing of all parcels agrees with sorting them one by one" {
  plan = if each(false, true) { with_cutoffs() } else { sample() }
  routing = plan.routing()
  code = each(0, 35_999, 36_000, codes.count - 1)
  service = each(Service.all)
  for arrival in 0..night.length {
    expect routing.chute(code, service, arrival)
      == plan.chute(Parcel { code: codes.bytes(code), service, arrival })
  }
}
