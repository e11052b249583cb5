// The older C routine in legacy/. old_routine.c answers the port.
import ./codes
import ./night { Minute }
import ./parcels { Chute, Parcel, Routing, Service, Timeline, by_service }
import ./steps { Steps }

pub port OldRoutine {
  // `hhmm` is a clock time, such as 2330. The result is the routine's own number for a chute.
  chute(code: [u8], service: Service, hhmm: u16) readonly -> u8

  // The same for many codes, which are `width` bytes each and have nothing between them.
  chutes(packed: [u8], width: u8, service: Service, hhmm: u16) readonly -> List<u8>
    require width > 0
    guarded claim result.size * Int(width) == packed.size

  // The times at which the routine's flights close.
  cutoffs() readonly -> List<u16>
}

table decode(number: u8) -> Chute {
  0    => :hand
  99   => :hold
  else => :aircraft(Int(number))
}

fn to_hhmm(minute: Minute) -> u16 {
  (hour, past) = night.to_clock(minute)
  u16(hour * 100 + past)
}

fn from_hhmm(hhmm: u16) -> Minute {
  night.from_clock(hhmm / 100, hhmm % 100) else panic("the routine's cutoffs are clock times")
}

pub fn chute(parcel: Parcel) -> Chute {
  decode(OldRoutine.chute(parcel.code, parcel.service, to_hhmm(parcel.arrival)))
}

// The start of the night and each cutoff, in order. The routine's answers only change at these.
fn turning_points() -> List<Minute> {
  var minutes: List<Minute> = OldRoutine.cutoffs().map(from_hhmm)
  minutes.push(0)
  minutes.sort()
  minutes.dedup()
  minutes
}

fn pack_every_code() -> List<u8> {
  var packed = List<u8>()
  for code in 0..codes.count { packed.extend(codes.bytes(code)) }
  packed
}

fn survey_service(every_code: [u8], service: Service) -> Steps<Timeline> {
  var timelines = steps.constant(steps.constant(Chute.hand))  // Minute 0 replaces this.
  for minute in turning_points() {
    answers = OldRoutine.chutes(every_code, codes.length, service, to_hhmm(minute))
    timelines = steps.combine(timelines, steps.of_list(answers), (timeline, answer) => {
      var longer = timeline
      longer.set_from(minute, decode(answer))
      longer
    })
  }

  timelines
}

// Runs the routine on every code, for each service and at each of its cutoffs.
pub fn survey() -> Routing {
  every_code = pack_every_code()
  Routing { timelines: by_service(service => survey_service(every_code, service)) }
}
