// Finds the codes that two routings send down different chutes, or to different flights.
import ./by_service { ByService }
import ./codes { Code }
import ./destinations { Chute, ChuteNumber }
import ./night { Minute }
import ./parcels { Service }
import ./routing { Routing, Timeline }
import ./steps { Position, Span, Steps }

pub data Move { from: Chute, to: Chute }

// The chutes that the two sides give to different flights.
pub type Reassigned = Set<ChuteNumber>

// The arrival times at which a code's answer differs, in order.
pub type Periods = List<Span<Move>>

// A range of codes that all change in the same way.
pub type Change = Span<ByService<Periods>>

// One service's period in one range, known by its first code and its first minute.
pub data Place { code: Position, service: Service, arrival: Position }

spec fn differs(from: Chute, to: Chute, reassigned: Reassigned) -> Bool {
  from != to or from is :aircraft(number) and reassigned.has(number)
}

// Whether some parcel with this code would get a different chute or flight.
spec fn has_changed(before: Routing, after: Routing, reassigned: Reassigned, code: Code) -> Bool {
  any service: Service {
    any arrival: Minute {
      differs(before.chute(code, service, arrival), after.chute(code, service, arrival), reassigned)
    }
  }
}

// Whether `periods` has every minute at which the timelines differ and no other, with its chutes.
// They're in order, no minute is in two, and two that touch can't be joined.
spec fn describes(
  periods: [Span<Move>],
  before: Timeline,
  after: Timeline,
  reassigned: Reassigned,
) -> Bool {
  (every period in periods {
    period.first <= period.last < night.length
      and differs(period.value.from, period.value.to, reassigned)
      and every arrival in period.first..=period.last {
        period.value == Move { from: before.at(arrival), to: after.at(arrival) }
      }
  })
    and (every arrival: Minute {
      not differs(before.at(arrival), after.at(arrival), reassigned)
        or any period in periods { period.has(arrival) }
    })
    and steps.is_condensed(periods)
}

// Whether a supervisor who looks up this code, service and time would find `expected`.
pub spec fn says(
  found: [Change],
  code: Code,
  service: Service,
  arrival: Minute,
  expected: Move,
) -> Bool {
  any change in found {
    change.has(code) and any period in change.value.of(service) {
      period.has(arrival) and period.value == expected
    }
  }
}

// Whether the ranges are in order and apart, and so are each one's periods.
pub spec fn is_ordered(found: [Change]) -> Bool {
  steps.is_ordered(found) and every change in found {
    every service: Service { steps.is_ordered(change.value.of(service)) }
  }
}

// Returns the period that lists this code, service and time, if one does.
pub fn locate(found: [Change], code: Code, service: Service, arrival: Minute) -> Place? {
  proved require is_ordered(found)
  claim every place: Place {
    (result == place) == any change in found {
      change.has(code) and any period in change.value.of(service) {
        period.has(arrival)
          and place == Place { code: change.first, service, arrival: period.first }
      }
    }
  }

  change = found[try steps.find_span(found, code)]
  periods = change.value.of(service)
  period = periods[try steps.find_span(periods, arrival)]
  Place { code: change.first, service, arrival: period.first }
}

fn move(from: Chute, to: Chute, reassigned: Reassigned) -> Move? {
  is_reassigned = from is :aircraft(number) and reassigned.has(number)
  if from == to and not is_reassigned { none } else { Move { from, to } }
}

fn compare_timelines(before: Timeline, after: Timeline, reassigned: Reassigned) -> Periods {
  claim describes(result, before, after, reassigned)

  steps.spans(steps.combine(before, after, (from, to) => move(from, to, reassigned)), night.length)
}

fn compare_service(
  before: Routing,
  after: Routing,
  reassigned: Reassigned,
  service: Service,
) -> Steps<Periods> {
  claim every code: Code {
    describes(
      result.at(code),
      before.timelines.of(service).at(code),
      after.timelines.of(service).at(code),
      reassigned,
    )
  }

  steps.combine(
    before.timelines.of(service),
    after.timelines.of(service),
    (a, b) => compare_timelines(a, b, reassigned),
  )
}

fn if_changed(express: Periods, standard: Periods, economy: Periods) -> ByService<Periods>? {
  if express.is_empty() and standard.is_empty() and economy.is_empty() { return none }
  ByService { express, standard, economy }
}

pub fn compare(before: Routing, after: Routing, reassigned: Reassigned) -> List<Change> {
  claim never panics
  claim terminates

  // The ranges contain all the changed codes.
  claim every code: Code {
    if has_changed(before, after, reassigned, code) {
      any change in result { change.has(code) }
    }
  }

  // They contain no others.
  claim every change in result { change.first <= change.last < codes.count }
  claim every change in result {
    every code: Code {
      if change.has(code) { has_changed(before, after, reassigned, code) }
    }
  }

  // A range's periods are right for each code in it.
  claim every change in result {
    every code: Code {
      every service: Service {
        if change.has(code) {
          describes(
            change.value.of(service),
            before.timelines.of(service).at(code),
            after.timelines.of(service).at(code),
            reassigned,
          )
        }
      }
    }
  }

  // Looking a parcel up finds its two chutes if its answer differs, and otherwise finds nothing.
  claim every code: Code {
    every service: Service {
      every arrival: Minute {
        from = before.chute(code, service, arrival)
        to = after.chute(code, service, arrival)
        every listed: Move {
          says(result, code, service, arrival, listed)
            == (differs(from, to, reassigned) and listed == Move { from, to })
        }
      }
    }
  }

  // The ranges are in order, no code is in two, and two that touch can't be joined.
  claim steps.is_condensed(result) and is_ordered(result)

  express = compare_service(before, after, reassigned, :express)
  standard = compare_service(before, after, reassigned, :standard)
  economy = compare_service(before, after, reassigned, :economy)
  faster = steps.combine(express, standard, (a, b) => (a, b))
  changed = steps.combine(faster, economy, ((a, b), c) => if_changed(a, b, c))
  found = steps.spans(changed, codes.count)

  prove every change in found {
    every code: Code {
      if change.has(code) { has_changed(before, after, reassigned, code) }
    }
  } by {
    shows_change(express.at(code), before, after, reassigned, code, :express)
    shows_change(standard.at(code), before, after, reassigned, code, :standard)
    shows_change(economy.at(code), before, after, reassigned, code, :economy)
  }

  found
}

// The first minute of a period is one at which the code's answer differs.
proof fn shows_change(
  periods: Periods,
  before: Routing,
  after: Routing,
  reassigned: Reassigned,
  code: Code,
  service: Service,
) {
  require describes(
    periods,
    before.timelines.of(service).at(code),
    after.timelines.of(service).at(code),
    reassigned,
  )
  claim periods.is_empty() or has_changed(before, after, reassigned, code)

  if periods.size > 0 {
    first = periods[0].first
    prove differs(before.chute(code, service, first), after.chute(code, service, first), reassigned)
  }
}
