// What the scanner reads from a parcel, and where a parcel can go.
import ./codes { Code }
import ./night { Minute }
import ./steps { Steps }

pub type Service = express | standard | economy

pub data ByService<T> { express: T, standard: T, economy: T }

pub fn ByService.of(self, service: Service) -> read T {
  match service {
    :express => @express
    :standard => @standard
    :economy => @economy
  }
}

pub fn by_service<T, E>(f: fn(Service) -> T fails E) -> ByService<T> {
  ByService { express: f(:express), standard: f(:standard), economy: f(:economy) }
}

pub type ChuteNumber = Int where it >= 1

pub type Chute =
  | aircraft(ChuteNumber)
  | hold  // to wait for the next night
  | hand  // to be sorted by a person

pub Chute is Shown {
  fn text(self) -> Text {
    match self {
      :aircraft(number) => "chute {number}"
      :hold => "hold"
      :hand => "hand"
    }
  }
}

// A chute for each minute of the night.
pub type Timeline = Steps<Chute>

// Where every parcel with a valid code goes: for each service, a timeline for each code.
pub data Routing { timelines: ByService<Steps<Timeline>> }

pub fn Routing.chute(self, code: Code, service: Service, arrival: Minute) -> Chute {
  @timelines.of(service).at(code).at(arrival)
}

// The code is just as it was scanned, so it may be malformed.
pub data Parcel { code: [u8], service: Service, arrival: Minute }

pub table Unreadable | message: LogLine {
  fields             | "expected CODE,SERVICE,HH:MM"
  service            | "the service isn't express, standard or economy"
  arrival            | "the arrival time isn't HH:MM"
}

// Reads CODE,SERVICE,HH:MM. It starts from the right, since a garbled code may have a comma in it.
pub fn Parcel.parse(line: [u8]) -> Parcel {
  (rest, some(clock)) = line.cut_last(',') else fail Unreadable.fields
  (code, some(name)) = rest.cut_last(',') else fail Unreadable.fields
  service = Service.from_name(name.trim().utf8_lossy()) else fail Unreadable.service
  arrival = night.parse(clock.trim()) else fail Unreadable.arrival
  Parcel { code: code.trim(), service, arrival }
}
