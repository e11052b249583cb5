// Reads a scanner's line as a parcel.
import ./night { Minute }

pub type Service = express | standard | economy

pub fn Service.parse(word: [u8]) -> Service? {
  claim every service: Service { (result == service) == (word == service.name.bytes) }

  Service.from_name(try word.utf8())
}

// The code is just as it was scanned, so it may be malformed.
pub data Parcel { code: [u8], service: Service, arrival: Minute }

pub table Unreadable | message: LogLine {
  fields             | "expected CODE,SERVICE,HH:MM"
  run_together       | "the line has the fields of more than one parcel"
  service            | "the service isn't express, standard or economy"
  arrival            | "the arrival time isn't HH:MM"
}

const byte_order_mark = "\u{feff}"

// Drops the byte-order marks at the very start of a line. Joining files leaves them on any line.
pub fn without_marks(line: [u8]) -> [u8] {
  // Nothing but marks is dropped, and none is left at the start.
  claim line
    == byte_order_mark.bytes.repeat((line.size - result.size) / byte_order_mark.size) + result
  claim not result.starts_with(byte_order_mark)

  var rest = line
  while rest.strip_prefix(byte_order_mark) is some(after) { rest = after }

  rest
}

// Whether `line` has these three fields, and no more.
spec fn has_fields(line: [u8], code: [u8], name: [u8], clock: [u8]) -> Bool {
  line == code + "," + name + "," + clock and not (code.has(',') or name.has(',') or clock.has(','))
}

// Reads CODE,SERVICE,HH:MM.
pub fn Parcel.parse(line: [u8]) -> Parcel {
  // A line that's whole, or cut short after its first comma, never swallows the next parcel, since
  // the two would have more than two commas.
  claim if succeeds { line.count_of(',') == 2 }

  // A line of three fields is read just if it has a service and a time, whatever its code is, and
  // no field is altered.
  claim every code: List<u8> {
    every name: List<u8> {
      every clock: List<u8> {
        if has_fields(line, code, name, clock) {
          if Service.parse(name.trim()) is some(service)
              and night.parse(clock.trim()) is some(arrival) {
            succeeds
              and result.code == code.trim()
              and result.service == service
              and result.arrival == arrival
          } else {
            fails
          }
        }
      }
    }
  }

  (code, some(after_code)) = line.cut(',') else fail Unreadable.fields
  (name, some(after_name)) = after_code.cut(',') else fail Unreadable.fields
  (clock, none) = after_name.cut(',') else fail Unreadable.run_together
  service = Service.parse(name.trim()) else fail Unreadable.service
  arrival = night.parse(clock.trim()) else fail Unreadable.arrival
  prove line == code + "," + name + "," + clock
  Parcel { code: code.trim(), service, arrival }
}
