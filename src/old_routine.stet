// The older C routine in legacy/. old_routine.c answers the port.
import ./by_service { by_service }
import ./codes { Code }
import ./destinations { Chute }
import ./night { Minute }
import ./parcels { Parcel, Service }
import ./routing { Routing, Timeline }
import ./steps { Steps }

pub port OldRoutine {
  // `hhmm` is a clock time, such as 2330. The result is the routine's own number for a chute.
  chute(code: [u8], service: Service, hhmm: u16) readonly -> u8

  // The same for many codes, which are `width` bytes each and have nothing between them.
  chutes(packed: [u8], width: u8, service: Service, hhmm: u16) readonly -> List<u8>
    require width > 0
    guarded claim result.size * Int(width) == packed.size

  // The times at which the routine's flights close.
  closing_times() readonly -> List<u16>
}

table decode(number: u8) -> Chute {
  0    => :hand
  99   => :hold
  else => :aircraft(Int(number))
}

fn to_hhmm(minute: Minute) -> u16 {
  claim night.from_clock(result / 100, result % 100) == minute

  (hour, past) = night.to_clock(minute)
  u16(hour * 100 + past)
}

fn from_hhmm(hhmm: u16) -> Minute {
  night.from_clock(hhmm / 100, hhmm % 100) else panic("the routine's closing times are clock times")
}

pub fn chute(parcel: Parcel) -> Chute {
  decode(OldRoutine.chute(parcel.code, parcel.service, to_hhmm(parcel.arrival)))
}

// The start of the night and each closing time, in order. The routine's answers only change then.
fn turning_points(closing_times: [u16]) -> List<Minute> {
  claim result.has(0)
  claim every minute: Minute {
    if closing_times.has(to_hhmm(minute)) { result.has(minute) }
  }

  claim every i in 0..result.size {
    every j in i + 1..result.size { result[i] < result[j] }
  }

  var minutes: List<Minute> = closing_times.map(from_hhmm)
  minutes.push(0)
  minutes.sort()
  minutes.dedup()
  minutes
}

// Whether `packed` holds the text of each code below `end`, in order, and nothing else.
spec fn packs(packed: [u8], end: Int) -> Bool {
  packed.size == end * 5 and every code: Code {
    if code < end { packed[code * 5..code * 5 + 5] == codes.bytes(code)[..] }
  }
}

fn pack_every_code() -> List<u8> {
  claim packs(result, codes.count)

  var packed = List<u8>()
  for code in 0..codes.count { packed.extend(codes.bytes(code)) }

  packed
}

// A proof can't see into C. So the claims below are about any routing, `actual`, that the routine's
// answers have agreed with. Answers only count if they were for every code, at a real clock time.
spec fn has_answered_as(actual: Routing) -> Bool {
  every OldRoutine.chutes(packed, width, service, hhmm) returned answers {
    every arrival: Minute {
      if hhmm == to_hhmm(arrival) and width == codes.length and packs(packed, codes.count) {
        every code: Code {
          answers.get(code) is some(answer)
            and decode(answer) == actual.chute(code, service, arrival)
        }
      }
    }
  }
}

// Whether every parcel goes where it would have gone a minute earlier.
spec fn is_unchanged_at(actual: Routing, minute: Minute) -> Bool {
  minute == 0 or every service: Service {
    every code: Code {
      actual.chute(code, service, minute) == actual.chute(code, service, minute - 1)
    }
  }
}

spec fn only_changes_at(actual: Routing, minutes: [Minute]) -> Bool {
  every minute: Minute { minutes.has(minute) or is_unchanged_at(actual, minute) }
}

// The survey takes it on trust that chutes only change at the closing times. test/closing_times.sh
// checks that.
pub spec fn has_behaved_as(actual: Routing) -> Bool {
  has_answered_as(actual)
    and every OldRoutine.closing_times() returned closing_times {
      every minute: Minute {
        closing_times.has(to_hhmm(minute)) or is_unchanged_at(actual, minute)
      }
    }
}

// Each chute lasts from one turning point until the next.
proof fn holds_between(actual: Routing, service: Service, code: Code, first: Minute, last: Minute) {
  require first <= last
  require every minute in first + 1..=last { is_unchanged_at(actual, minute) }
  claim actual.chute(code, service, last) == actual.chute(code, service, first)
  decreases last

  if first < last { holds_between(actual, service, code, first, last - 1) }
}

fn survey_service(every_code: [u8], service: Service, minutes: [Minute]) -> Steps<Timeline> {
  proved require packs(every_code, codes.count)
  proved require minutes.has(0)
  proved require every i in 0..minutes.size {
    every j in i + 1..minutes.size { minutes[i] < minutes[j] }
  }

  claim every actual: Routing {
    if has_answered_as(actual) and only_changes_at(actual, minutes) {
      every code: Code {
        every arrival: Minute {
          result.at(code).at(arrival) == actual.chute(code, service, arrival)
        }
      }
    }
  }

  var timelines = steps.constant(steps.constant(Chute.hand))  // Minute 0 replaces this.
  for at, minute in minutes {
    invariant every actual: Routing {
      if has_answered_as(actual) and only_changes_at(actual, minutes) {
        every code: Code {
          every arrival: Minute {
            if arrival < (minutes.get(at) else night.length) {
              timelines.at(code).at(arrival) == actual.chute(code, service, arrival)
            }
          }
        }
      }
    }

    answers = OldRoutine.chutes(every_code, codes.length, service, to_hhmm(minute))
    timelines = steps.combine(timelines, steps.of_list(answers), (timeline, answer) => {
      var longer = timeline
      longer.set_from(minute, decode(answer))
      longer
    })

    proof lasts_until_next(minutes, at, service)
  }

  timelines
}

proof fn lasts_until_next(minutes: [Minute], at: Int, service: Service) {
  require 0 <= at < minutes.size
  require every i in 0..minutes.size {
    every j in i + 1..minutes.size { minutes[i] < minutes[j] }
  }

  claim every actual: Routing {
    every code: Code {
      every arrival: Minute {
        if only_changes_at(actual, minutes)
            and minutes[at] <= arrival < (minutes.get(at + 1) else night.length) {
          actual.chute(code, service, arrival) == actual.chute(code, service, minutes[at])
        }
      }
    }
  } by {
    holds_between(actual, service, code, minutes[at], arrival)
  }
}

// Runs the routine on every code, for each service and at each turning point.
pub fn survey() -> Routing {
  // Each answer is kept at its own code and service, from its minute until the next turning point.
  claim every actual: Routing {
    if has_behaved_as(actual) {
      every code: Code {
        every service: Service {
          every arrival: Minute {
            result.chute(code, service, arrival) == actual.chute(code, service, arrival)
          }
        }
      }
    }
  }

  every_code = pack_every_code()
  minutes = turning_points(OldRoutine.closing_times())
  Routing { timelines: by_service(service => survey_service(every_code, service, minutes)) }
}
