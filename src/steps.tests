// With so few values, neighbors are often equal.
type Color = red | green
type Colors = List<Color?> where it.size > 0

fn plain_at(colors: Colors, position: Position) -> Color? { colors[min(position, colors.size - 1)] }

test "steps agree with plain lists" (a: Colors, b: Colors) {
  pairs = combine(of_list(a), of_list(b), (x, y) => (x, y))
  for position in 0..=a.size + b.size {
    expect pairs.at(position) == (plain_at(a, position), plain_at(b, position))
  }
}

test "equal neighbors become one span, and the last span stops at the end" {
  steps = of_list<Color?>([:red, :red, none, :red, :green, :green])
  expect spans(steps, 9) == [
    Span { first: 0, last: 1, value: :red },
    Span { first: 3, last: 3, value: :red },
    Span { first: 4, last: 8, value: :green },
  ]
  expect spans(steps, 1) == [Span { first: 0, last: 0, value: :red }]
  expect spans(steps, 0) == []
}
