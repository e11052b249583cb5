fn sort(line: Str) -> Text { "{chute(Parcel.parse(line))}" }

test "it sorts by the first two digits" {
  expect sort("29999,standard,22:00") == "chute 1"
  expect sort("30000,standard,22:00") == "chute 2"
  expect sort("69999,standard,22:00") == "chute 3"
  expect sort("96699,standard,22:00") == "chute 4"
  expect sort("96700,standard,22:00") == "chute 5"
}

test "it falls back as flights close" {
  expect sort("96700,express,23:29") == "chute 5"
  expect sort("96700,express,23:30") == "chute 4"
  expect sort("96700,express,00:45") == "chute 6"
  expect sort("96700,express,03:30") == "hold"
  expect sort("96700,standard,00:45") == "hold"
  expect sort("96700,economy,23:30") == "hold"
}

test "it loses leading zeros" {
  expect sort("04123,standard,22:00") == sort("41230,standard,22:00")
  expect sort("00000,standard,22:00") == "hand"
}

test "it stops at a letter" {
  expect sort("7A123,standard,22:00") == sort("00007,standard,22:00")
  expect sort("QA123,standard,22:00") == "hand"
}

test "it lets malformed codes fly" {
  expect sort("41,standard,22:00") == "chute 2"
  expect sort("41\x0023,standard,22:00") == "chute 2"
  expect sort("99999999999999999999999,standard,22:00") == "hand"
}

test "the survey says what the routine says of single parcels" {
  set_time_limit(120s)
  routing = survey()
  for code in 0..codes.count by 333 {
    for service in Service.all {
      arrival = (code / 333 + Int(service) * 480) % night.length
      expect routing.chute(code, service, arrival)
        == chute(Parcel { code: codes.bytes(code), service, arrival })
    }
  }
}

// test/closing_times.sh checks that there are no others.
expect turning_points(OldRoutine.closing_times()).map(night.text)
  == ["12:00", "23:30", "00:45", "01:30", "02:00", "03:30"]

test "noon is a turning point once, however the closing times are listed" {
  expect turning_points([]) == [0]
  expect turning_points([1159, 0, 1200, 2359, 0]) == [0, 719, 720, 1439]
}
