import ./by_service { by_service }

// A small world. The last chute of a row lasts all night, and the last row covers every later code.
type Choice = first | second | hold
type Row = List<Choice> where 1 <= it.size <= 3
type Grid = List<Row> where 1 <= it.size <= 4

table chute(choice: Choice) -> Chute {
  :first  => :aircraft(1)
  :second => :aircraft(2)
  :hold   => :hold
}

fn routing(grids: ByService<Grid>) -> Routing {
  Routing {
    timelines: by_service(service => {
      steps.of_list(grids.of(service).map(row => steps.of_list(row.map(chute))))
    }),
  }
}

fn plain_chute(grid: Grid, code: Code, arrival: Minute) -> Chute {
  row = grid[min(code, grid.size - 1)]
  chute(row[min(arrival, row.size - 1)])
}

test "the changes agree with comparing parcels one by one" (
  a: ByService<Grid>,
  b: ByService<Grid>,
  is_first_reassigned: Bool,
) {
  var reassigned: Reassigned = Set()
  if is_first_reassigned { reassigned.add(1) }
  found = compare(routing(a), routing(b), reassigned)
  for code in [0, 1, 2, 3, 4, codes.count - 1] {
    change = found.first_where(range => range.has(code))
    var has_moved = false
    for service in Service.all {
      for arrival in [0, 1, 2, 3, night.length - 1] {
        from = plain_chute(a.of(service), code, arrival)
        to = plain_chute(b.of(service), code, arrival)
        periods = change.map(range => copy range.value.of(service)) else []
        reported = periods.filter(period => period.has(arrival)).map(period => period.value)
        is_change = from != to or is_first_reassigned and to == chute(:first)
        expect reported == if is_change { [Move { from, to }] } else { [] }
        if is_change { has_moved = true }

        place = locate(found, code, service, arrival)
        expect (place is not none) == is_change
        if place is some(located) {
          expect located.code == change?.first and located.service == service
          expect located.arrival == periods.first_where(period => period.has(arrival))?.first
        }
      }
    }

    expect has_moved == (change is not none)
  }
}

test "a routing doesn't differ from itself" (grids: ByService<Grid>) {
  expect compare(routing(grids), routing(grids), Set()).is_empty()
}

test "codes that change in the same way are one range, even if they differ at other times" {
  before: Grid = [[:first, :hold], [:first, :second], [:first]]
  after: Grid = [[:second, :hold], [:second], [:first]]
  periods: Periods = [
    Span { first: 0, last: 0, value: Move { from: chute(:first), to: chute(:second) } },
  ]
  expect compare(routing(by_service(_ => before)), routing(by_service(_ => after)), Set())
    == [Span { first: 0, last: 1, value: by_service(_ => periods) }]
}
