// Decides which of a service's routes each code follows.
import ./codes { Code, Range }
import ./destinations { ChuteNumber }
import ./parcels { Service }
import ./steps { Steps }

// Parcels with these codes and services take the first of `chutes` whose flight is open. `line` is
// where the table says so.
pub data Route { codes: Range, services: List<Service>, chutes: List<ChuteNumber>, line: Int }

pub type Flaw =
  | gap(Range)           // No route covers these codes.
  | clash(Route, Route)  // They overlap, and neither is an exception to the other.

spec fn covers(route: Route, code: Int) -> Bool { route.codes.first <= code <= route.codes.last }

// Whether `outer` covers all the codes that `inner` does, and more.
spec fn encloses(outer: Route, inner: Route) -> Bool {
  covers(outer, inner.codes.first)
    and covers(outer, inner.codes.last)
    and outer.codes != inner.codes
}

// Only one route can win a code, since no two routes enclose each other.
pub spec fn wins(winner: Route, routes: [Route], code: Code) -> Bool {
  routes.has(winner) and covers(winner, code) and every other in routes {
    if covers(other, code) { other == winner or encloses(other, winner) }
  }
}

// Whether two routes share a code, though neither is an exception to the other.
pub spec fn clashes(a: Route, b: Route) -> Bool {
  (covers(a, b.codes.first) or covers(b, a.codes.first))
    and not encloses(a, b)
    and not encloses(b, a)
}

// This goes further than `wins`, which can't see a clash that a narrower route hides.
pub spec fn has_no_clash(routes: [Route]) -> Bool {
  every i in 0..routes.size {
    every j in i + 1..routes.size { not clashes(routes[i], routes[j]) }
  }
}

pub spec fn is_real(flaw: Flaw, routes: [Route]) -> Bool {
  match flaw {
    :gap(range) => every route in routes {
      route.codes.last < range.first or range.last < route.codes.first
    }
    :clash(a, b) => routes.has(a)
      and routes.has(b)
      and (a != b or routes.count_of(a) > 1)
      and covers(a, b.codes.first)
      and clashes(a, b)
  }
}

// Returns the narrowest route for every code.
pub fn resolve(routes: [Route]) -> Steps<Route> {
  claim never panics
  claim terminates
  claim if succeeds {
    every code: Code { wins(result.at(code), routes, code) }
  }

  claim if succeeds { has_no_clash(routes) }
  claim if fails Flaw(flaw) { is_real(flaw, routes) }

  sweep(routes.sorted_by(route => (route.codes.first, -route.codes.last)))
}

// `around` holds each of the first `seen` routes that reaches `code`, and each encloses the next.
spec fn is_nest(around: [Size], routes: [Route], seen: Int, code: Int) -> Bool {
  0 <= seen <= routes.size
    and (every i in around { i < seen })
    and (every i in 0..seen { routes[i].codes.last < code or around.has(i) })
    and every outer in 0..around.size {
      every inner in outer + 1..around.size {
        encloses(routes[around[outer]], routes[around[inner]])
      }
    }
}

// Goes through the codes in order, stopping wherever a route begins or ends.
fn sweep(routes: [Route]) -> Steps<Route> {
  proved require every i in 0..routes.size {
    every j in i + 1..routes.size {
      routes[i].codes.first <= routes[j].codes.first and not encloses(routes[j], routes[i])
    }
  }

  claim if succeeds {
    every code: Code { wins(result.at(code), routes, code) }
  }

  claim if succeeds { has_no_clash(routes) }
  claim if fails Flaw(flaw) { is_real(flaw, routes) }

  if routes.is_empty() { fail Flaw.gap(Range { first: 0, last: codes.count - 1 }) }

  var winners = steps.constant(routes[0]), code = 0, next = 0
  var around = List<Size>()  // The routes that cover `code`, from the widest to the narrowest.
  while code < codes.count {
    invariant is_nest(around, routes, next, code)
    invariant every i in 0..routes.size { (i < next) == (routes[i].codes.first < code) }
    invariant has_no_clash(routes[..next])
    invariant code == 0 or winners.last_change() < code
    invariant every done: Code {
      if done < code { wins(winners.at(done), routes, done) }
    }

    while around.last() is some(top) and routes[top].codes.last < code {
      invariant is_nest(around, routes, next, code)

      _ = around.pop()
    }

    while routes.get(next) is some(route) and route.codes.first == code {
      invariant is_nest(around, routes, next, code)
      invariant has_no_clash(routes[..next])
      invariant every i in 0..next { routes[i].codes.first <= code }
      invariant every i in next..routes.size { routes[i].codes.first >= code }
      invariant if around.last() is some(top) { routes[top].codes.last >= code }

      if around.last() is some(top) and not route.codes.is_inside(routes[top].codes) {
        fail Flaw.clash(routes[top], route)
      }

      around.push(next)
      next += 1
    }

    upcoming = routes.get(next)?.codes.first else codes.count
    winner = around.last() else fail Flaw.gap(Range { first: code, last: upcoming - 1 })
    winners.set_from(code, routes[winner])
    code = min(routes[winner].codes.last + 1, upcoming)
  }

  winners
}
