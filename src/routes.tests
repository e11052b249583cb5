fn route(pattern: Str, line: Int) -> Route {
  range = Range.parse(pattern) else panic("a test's pattern is valid")
  Route { codes: range, services: [:express], chutes: [1], line }
}

fn winning_line(routes: [Route], code: Str) -> Int {
  resolve(routes).at(codes.parse(code) else panic("a test's code is valid")).line
}

test "the narrowest route wins, wherever it stands" {
  listed: List<Route> = [route("967*", 1), route("*", 2), route("96701", 3), route("9*", 4)]
  routes = each(listed, listed.reversed())
  expect winning_line(routes, "8Z999") == 2
  expect winning_line(routes, "96699") == 4
  expect winning_line(routes, "96700") == 1
  expect winning_line(routes, "96701") == 3
  expect winning_line(routes, "96702") == 1
  expect winning_line(routes, "ZZ999") == 2
}

test "codes with no route are refused" {
  expect resolve([]) fails :gap(Range { first: 0, last: 1_295_999 })
  expect resolve([route("00001-ZZ999", 1)]) fails :gap(Range { first: 0, last: 0 })
  expect resolve([route("00000-ZZ998", 1)]) fails :gap(Range { first: 1_295_999, .. })
  expect resolve([route("00000-00009", 1), route("00020-ZZ999", 2)]) fails :gap(Range {
    first: 10,
    last: 19,
  })
}

test "routes that cross or tie are refused" {
  rival = each("40000-4Z999", "3Z999-40000", "4Z999-50000")
  expect resolve([route("*", 1), route("4*", 2), route(rival, 3)]) fails :clash(_, _)
}
