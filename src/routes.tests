fn route(pattern: Str, line: Int) -> Route {
  range = Range.parse(pattern) else panic("a test's pattern is valid")
  Route { codes: range, services: [:express], chutes: [1], line }
}

fn winning_line(routes: [Route], code: Str) -> Int {
  resolve(routes).at(codes.parse(code) else panic("a test's code is valid")).line
}

test "the narrowest route wins, wherever it stands" {
  listed: List<Route> = [route("967*", 1), route("*", 2), route("96701", 3), route("9*", 4)]
  routes = each(listed, listed.reversed())
  expect winning_line(routes, "8Z999") == 2
  expect winning_line(routes, "96699") == 4
  expect winning_line(routes, "96700") == 1
  expect winning_line(routes, "96701") == 3
  expect winning_line(routes, "96702") == 1
  expect winning_line(routes, "ZZ999") == 2
}

test "codes with no route are refused" {
  expect resolve([]) fails :gap(Range { first: 0, last: 1_295_999 })
  expect resolve([route("00001-ZZ999", 1)]) fails :gap(Range { first: 0, last: 0 })
  expect resolve([route("00000-ZZ998", 1)]) fails :gap(Range { first: 1_295_999, .. })
  expect resolve([route("00000-00009", 1), route("00020-ZZ999", 2)]) fails :gap(Range {
    first: 10,
    last: 19,
  })
}

test "routes that cross or tie are refused" {
  rival = each("40000-4Z999", "3Z999-40000", "4Z999-50000")
  expect resolve([route("*", 1), route("4*", 2), route(rival, 3)]) fails :clash(_, _)
}

test "routes that cross or tie are refused, even if a narrower one wins all that they share" {
  crossing: List<Route> = [route("*", 1), route("30000-4Z999", 2), route("40000-5Z999", 3)]
  expect resolve(crossing + [route("4*", 4)]) fails :clash(
    Route { line: 2, .. },
    Route { line: 3, .. },
  )

  halves: List<Route> = [route("40000-49999", 4), route("4A000-4Z999", 5)]
  expect resolve(halves + [route("*", 1), route("4*", 2), route("4*", 3)]) fails :clash(
    Route { line: 2, .. },
    Route { line: 3, .. },
  )
}

// A small world, with the codes in four zones. A route is a set of neighboring zones.
const zone_size = codes.count / 4

const zone_sets: List<List<Int>> = [
  [0],
  [1],
  [2],
  [3],
  [0, 1],
  [1, 2],
  [2, 3],
  [0, 1, 2],
  [1, 2, 3],
  [0, 1, 2, 3],
]

fn is_exception(inner: [Int], outer: [Int]) -> Bool {
  inner.size < outer.size and inner.all(zone => outer.has(zone))
}

fn check_against_sets(sets: [List<Int>]) {
  var routes = List<Route>(), has_clash = false
  for line, zones in sets {
    range = Range { first: zones[0] * zone_size, last: (zones[0] + zones.size) * zone_size - 1 }
    routes.push(Route { codes: range, services: [:express], chutes: [1], line })
    for other in sets[..line] {
      is_nested = is_exception(zones, other) or is_exception(other, zones)
      if zones.any(zone => other.has(zone)) and not is_nested { has_clash = true }
    }
  }

  has_gap = [0, 1, 2, 3].any(zone => not sets.any(zones => zones.has(zone)))
  if has_gap or has_clash {
    expect resolve(routes) fails _
    return
  }

  winners = resolve(routes)
  for zone in 0..4 {
    narrowest = sets.filter(zones => zones.has(zone)).min_by(zones => zones.size)
    for code in [zone * zone_size, (zone + 1) * zone_size - 1] {
      expect narrowest == sets[winners.at(code).line]
    }
  }
}

test "any four routes in the small world are accepted just if they have no gap and no clash" {
  for a in zone_sets {
    for b in zone_sets {
      for c in zone_sets {
        for d in zone_sets { check_against_sets([a, b, c, d]) }
      }
    }
  }
}
