// The chutes of all parcels at once, which is how either side of a comparison is given.
import ./by_service { ByService }
import ./codes { Code }
import ./destinations { Chute }
import ./night { Minute }
import ./parcels { Service }
import ./steps { Steps }

// A chute for each minute of the night.
pub type Timeline = Steps<Chute>

// Where every parcel with a valid code goes: for each service, a timeline for each code.
pub data Routing { timelines: ByService<Steps<Timeline>> }

pub fn Routing.chute(self, code: Code, service: Service, arrival: Minute) -> Chute {
  @timelines.of(service).at(code).at(arrival)
}
