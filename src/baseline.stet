// What tonight's table is compared with: the old routine, or last night's table.
import ./changes { Change, Move, Reassigned }
import ./codes
import ./destinations { Chute, ChuteNumber, Destination }
import ./old_routine
import ./parcels { Parcel }
import ./plan { Plan }
import ./routing { Routing }

pub type Baseline = old_routine | old_table(Plan)

fn reassigned(last_night: Plan, tonight: Plan) -> Reassigned {
  claim every number: ChuteNumber {
    result.has(number)
      == (last_night.flights.has(number)
        and last_night.destination(:aircraft(number)) != tonight.destination(:aircraft(number)))
  }

  Set.of(last_night.flights.keys().filter(number => {
    last_night.destination(:aircraft(number)) != tonight.destination(:aircraft(number))
  }))
}

pub fn Baseline.find_changes(self, tonight: Plan) -> List<Change> {
  claim changes.is_ordered(result)

  // A parcel is listed just if `sort` would send it somewhere other than the old routine does, and
  // then with both of those chutes. `actual` stands for what the routine does.
  claim if self is :old_routine {
    every actual: Routing {
      every parcel: Parcel {
        if old_routine.has_behaved_as(actual) and codes.parse(parcel.code) is some(code) {
          every move: Move {
            changes.says(result, code, parcel.service, parcel.arrival, move)
              == (move.from == actual.chute(code, parcel.service, parcel.arrival)
                and move.to == tonight.chute(parcel)
                and move.from != move.to)
          }
        }
      }
    }
  }

  // Between tables, it's listed just if `sort` would give it another chute or a flight with another
  // name, and then with both of its chutes.
  claim if self is :old_table(last_night) {
    every parcel: Parcel {
      if codes.parse(parcel.code) is some(code) {
        every move: Move {
          changes.says(result, code, parcel.service, parcel.arrival, move)
            == (move.from == last_night.chute(parcel)
              and move.to == tonight.chute(parcel)
              and last_night.destination(move.from) != tonight.destination(move.to))
        }
      }
    }
  }

  match self {
    :old_routine => changes.compare(old_routine.survey(), tonight.routing(), Set())
    :old_table(last_night) => {
      changes.compare(last_night.routing(), tonight.routing(), reassigned(last_night, tonight))
    }
  }
}

// The old routine knows no flights' names, and the two functions below deal with that differently.
// The ranges show each side's own answer, so there the routine's chutes have no names.
pub fn Baseline.listed_as(self, chute: Chute) -> Destination {
  match self {
    :old_routine => Destination { chute, flight: none }
    :old_table(last_night) => last_night.destination(chute)
  }
}

// The loads have one row for each destination, which both sides share. So there the routine's
// chutes take tonight's names, or a chute that hasn't changed would have two rows.
pub fn Baseline.counted_as(self, parcel: Parcel, tonight: Plan) -> Destination {
  match self {
    :old_routine => tonight.destination(old_routine.chute(parcel))
    :old_table(last_night) => last_night.destination(last_night.chute(parcel))
  }
}
