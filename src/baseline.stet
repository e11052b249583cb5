// What tonight's table is compared with.
import ./changes { Change, Move, Reassigned }
import ./codes
import ./destinations { ChuteNumber, Destination }
import ./old_routine
import ./parcels { Parcel }
import ./plan { Plan }
import ./routing { Routing }

pub type Baseline = old_routine | old_table(Plan)

fn reassigned(before: Plan, tonight: Plan) -> Reassigned {
  claim every number: ChuteNumber {
    result.has(number)
      == (before.flights.has(number)
        and before.destination(:aircraft(number)) != tonight.destination(:aircraft(number)))
  }

  Set.of(before.flights.keys().filter(number => {
    before.destination(:aircraft(number)) != tonight.destination(:aircraft(number))
  }))
}

pub fn Baseline.find_changes(self, tonight: Plan) -> List<Change> {
  claim changes.is_ordered(result)

  // A parcel is listed just if `sort` would send it somewhere other than the old routine does, and
  // then with both of those chutes. `actual` stands for what the routine does.
  claim if self is :old_routine {
    every actual: Routing {
      every parcel: Parcel {
        if old_routine.has_behaved_as(actual) and codes.parse(parcel.code) is some(code) {
          every move: Move {
            changes.says(result, code, parcel.service, parcel.arrival, move)
              == (move.from == actual.chute(code, parcel.service, parcel.arrival)
                and move.to == tonight.chute(parcel)
                and move.from != move.to)
          }
        }
      }
    }
  }

  // Between tables, it's listed just if `sort` would give it another chute or a flight with another
  // name, and then with both of its chutes.
  claim if self is :old_table(before) {
    every parcel: Parcel {
      if codes.parse(parcel.code) is some(code) {
        every move: Move {
          changes.says(result, code, parcel.service, parcel.arrival, move)
            == (move.from == before.chute(parcel)
              and move.to == tonight.chute(parcel)
              and before.destination(move.from) != tonight.destination(move.to))
        }
      }
    }
  }

  match self {
    :old_routine => changes.compare(old_routine.survey(), tonight.routing(), Set())
    :old_table(before) => {
      changes.compare(before.routing(), tonight.routing(), reassigned(before, tonight))
    }
  }
}

// Where this side sends a parcel. The old routine knows no names, so its chutes take tonight's.
pub fn Baseline.destination(self, parcel: Parcel, tonight: Plan) -> Destination {
  match self {
    :old_routine => tonight.destination(old_routine.chute(parcel))
    :old_table(before) => before.destination(before.chute(parcel))
  }
}
