// The older C routine in legacy/. old_routine.c answers the port.
import ./night
import ./parcels { Chute, Parcel, Service }

pub port OldRoutine {
  // `hhmm` is a clock time, such as 2330. The result is the routine's own number for a chute.
  chute(code: [u8], service: Service, hhmm: u16) readonly -> u8
}

table decode(number: u8) -> Chute {
  0    => :hand
  99   => :hold
  else => :aircraft(Int(number))
}

fn to_hhmm(minute: night.Minute) -> u16 {
  (hour, past) = night.to_clock(minute)
  u16(hour * 100 + past)
}

pub fn chute(parcel: Parcel) -> Chute {
  decode(OldRoutine.chute(parcel.code, parcel.service, to_hhmm(parcel.arrival)))
}
