import ./table_file

fn flight(number: destinations.ChuteNumber, name: Str) -> Destination {
  Destination { chute: :aircraft(number), flight: name }
}

const held = Destination { chute: :hold, flight: none }

test "loads go by chute number, then hold and hand, and a chute's old flight comes first" {
  var replay = Replay()
  parcel = Parcel.parse("04123,express,23:10")
  replay.add_unreadable()
  replay.add(parcel, held, flight(10, "LATE"), [])
  replay.add(parcel, flight(10, "LATE"), flight(4, "STORM"), [])
  replay.add(parcel, flight(4, "WEST"), flight(10, "LATE"), [])
  expect replay.parcels == 4
  expect replay.loads().map(entry => "{entry.key} {entry.value.before} {entry.value.after}")
    == ["chute 4 (WEST) 1 0", "chute 4 (STORM) 0 1", "chute 10 (LATE) 1 2", "hold 1 0", "hand 1 1"]
}

test "a malformed code only counts as changed if it didn't go to hand sorting before" {
  var replay = Replay()
  for from in [flight(2, "SOUTH"), held, by_hand] {
    replay.add(Parcel.parse("4123,express,23:10"), from, by_hand, [])
  }

  expect replay.changed_malformed == 2 and replay.changed_in_ranges == 0
}

test "a parcel is counted in a period at both of its ends, and not just outside them" {
  base = "flight A 1 23:00\nflight B 2 01:00\nroute * all A\n"
  tonight = table_file.parse(base + "route 4* express A B").plan
  found = changes.compare(table_file.parse(base).plan.routing(), tonight.routing(), Set())
  inside = ["40000,express,23:00", "4Z999,express,00:59"]
  outside = [
    "3Z999,express,23:00", "50000,express,23:00", "40000,express,22:59", "40000,express,01:00",
    "40000,economy,23:00",
  ]

  var replay = Replay()
  for line in inside { replay.add(Parcel.parse(line), held, flight(2, "B"), found) }
  for line in outside { replay.add(Parcel.parse(line), held, held, found) }
  expect replay.changed_in_ranges == 2
  expect replay.count_at(Place { code: 4 * 36_000, service: :express, arrival: 11 * 60 }) == 2
}
