// A value for every position from 0 on, stored as the positions where it changes. The positions
// are codes or minutes, and long stretches of both are alike, so this is how the program handles
// all of them at once.

// Every code and minute fits, and the range also limits the length of a list of steps.
const position_count = 1 << 32

pub type Position = Int where 0 <= it < position_count

data Step<T> { from: Position, value: T }

pub type Steps<T: Equal + Copy> { list: List<Step<T>> }
  claim @list.size > 0 and @list[0].from == 0
  claim every i in 0..@list.size {
    every j in i + 1..@list.size { @list[i].from < @list[j].from }
  }
  claim @list.size <= @list[@list.size - 1].from + 1
  claim every i in 1..@list.size { @list[i - 1].value != @list[i].value }

// The positions from `first` to `last`, including both, and the value that they share.
pub data Span<T> { first: Position, last: Position, value: T }

pub fn Span.has(self, position: Int) -> Bool { @first <= position <= @last }

// Whether the spans are in order, no position is in two, and two that touch can't be joined.
pub spec fn is_condensed<T: Equal>(spans: [Span<T>]) -> Bool {
  every i in 0..spans.size {
    every j in i + 1..spans.size {
      spans[i].last < spans[j].first
        and (spans[i].last + 1 < spans[j].first or spans[i].value != spans[j].value)
    }
  }
}

// Whether the spans are in order, none is empty, and no position is in two.
pub spec fn is_ordered<T>(spans: [Span<T>]) -> Bool {
  (every span in spans { span.first <= span.last }) and every i in 0..spans.size {
    every j in i + 1..spans.size { spans[i].last < spans[j].first }
  }
}

// Returns the index of the span that has `position`, if one does.
pub fn find_span<T>(spans: [Span<T>], position: Position) -> Int? {
  proved require is_ordered(spans)
  claim if result is some(at) { 0 <= at < spans.size }
  claim every at in 0..spans.size { (result == at) == spans[at].has(position) }

  at = spans.partition_point(span => span.last < position)
  if at < spans.size and spans[at].has(position) { at } else { none }
}

pub fn constant<T: Equal + Copy>(take value: T) -> Steps<T> {
  claim every position: Position { result.at(position) == old value }
  claim result.last_change() == 0

  Steps { list: [Step { from: 0, value }] }
}

fn Steps.index_at(self, position: Position) -> Int {
  claim 0 <= result < @list.size and @list[result].from <= position
  claim result + 1 == @list.size or position < @list[result + 1].from

  @list.partition_point(step => step.from <= position) - 1
}

pub fn Steps.at(self, position: Position) -> read T { @list[@index_at(position)].value }

pub fn Steps.last_change(self) -> Position { @list[@list.size - 1].from }

// Gives `value` to every position from `from` on.
pub fn Steps.set_from(edit self, from: Position, take value: T) {
  require from == 0 or from > @last_change()
  claim every position: Position {
    @at(position) == if position < from { (old self).at(position) } else { old value }
  }

  claim @last_change() <= from

  if from == 0 {
    self = constant(value)
  } else if value != @list[@list.size - 1].value {
    @list.push(Step { from, value })
  }
}

pub fn of_list<T: Equal + Copy>(values: [T]) -> Steps<T> {
  require 0 < values.size <= position_count
  claim every position in 0..values.size { result.at(position) == values[position] }

  var built = constant(values[0])
  for position in 1..values.size {
    invariant built.last_change() < position
    invariant every done in 0..position { built.at(done) == values[done] }

    built.set_from(position, values[position])
  }

  built
}

// Returns the first position after `position` that has another value, if there is one.
fn Steps.next_change(self, position: Position) -> Position? {
  claim if result is some(next) { position < next and @at(next) != @at(position) }
  claim every later: Position {
    if position <= later and (result is none or result is some(next) and later < next) {
      @at(later) == @at(position)
    }
  }

  @list.get(@index_at(position) + 1)?.from
}

fn earlier(a: Position?, b: Position?) -> Position? {
  if a is some(x) and b is some(y) { min(x, y) } else { a else b }
}

// Applies `f` to the two values at every position. It's only called where one of them changes.
pub fn combine<A: Equal + Copy, B: Equal + Copy, C: Equal + Copy>(
  a: Steps<A>,
  b: Steps<B>,
  f: fn(A, B) -> C,
) -> Steps<C> {
  claim every position: Position { result.at(position) == f(a.at(position), b.at(position)) }

  var combined = constant(f(a.at(0), b.at(0))), from: Position = 0
  while earlier(a.next_change(from), b.next_change(from)) is some(next) {
    decreases position_count - from
    invariant combined.last_change() <= from
    invariant every position: Position {
      combined.at(position) == f(a.at(min(position, from)), b.at(min(position, from)))
    }

    combined.set_from(next, f(a.at(next), b.at(next)))
    from = next
  }

  combined
}

pub fn Steps.map<T, U: Equal + Copy>(self, f: fn(T) -> U) -> Steps<U> {
  claim every position: Position { result.at(position) == f(@at(position)) }

  combine(self, self, (value, _) => f(value))
}

// Condenses the positions below `end` that have a value into as few spans as possible.
pub fn spans<T: Equal + Copy>(steps: Steps<T?>, end: Position) -> List<Span<T>> {
  claim every span in result {
    span.first <= span.last < end
      and every position in span.first..=span.last { steps.at(position) == span.value }
  }

  claim every position in 0..end {
    steps.at(position) is none or any span in result { span.has(position) }
  }

  claim every i in 0..result.size {
    every j in i + 1..result.size { result[i].last < result[j].first }
  }

  claim every span in result {
    span.last + 1 == end or steps.at(span.last + 1) != span.value
  }

  var found = List<Span<T>>(), first: Position = 0
  while first < end {
    next = min(steps.next_change(first) else end, end)
    if steps.at(first) is some(value) { found.push(Span { first, last: next - 1, value }) }
    first = next
  }

  found
}
