// Puts bounds on one scale of whole numbers, so that proofs can compare them. None of this runs.
//
// A number is its own rank. Above the numbers come "too large", and then an input with no limit.
// One such verdict, the suspect, ranks above the others. Its rank carries through the arithmetic
// below, so an amount that ends up with that rank was worked out from the suspect.

import ./bound { Bound, Divisor, halvings }
import ./path { Step }

internal spec fn too_large() -> Int { Int.max_value() + 1 }
internal spec fn unlimited() -> Int { too_large() + 1 }
internal spec fn suspected() -> Int { too_large() + 2 }

// The suspect, where it doesn't matter which input a bound names.
internal const nobody: Bound = :too_large

internal spec fn rank(bound: Bound, suspect: Bound) -> Int {
  match bound {
    :at_most(count) => count
    :too_large => too_large()
    :unbounded(_) | :unbounded_total(_) | :unbounded_magnitude(_) => if bound == suspect {
      suspected()
    } else {
      unlimited()
    }
  }
}

// Whether the code's answer has the rank that it should. It names just one of the inputs that an
// amount depends on, so it may pass over the suspect, but it may not name one that isn't involved.
internal spec fn agrees(actual: Int, expected: Int) -> Bool {
  actual == expected or (actual == unlimited() and expected == suspected())
}

// Whether a bound of this rank allows a count, which may be far past the largest Int.
internal spec fn covers(bound: Int, count: Int) -> Bool { count <= bound or bound >= too_large() }

// Leads from a value to those inside it. Unlike a path in the code, it can be of any length.
internal spec type Route = here | inside(Step, Route)

// Follows `path`, and then `route`.
internal spec fn along(path: [Step], route: Route) -> Route {
  decreases path.size

  step = path.first() else return route
  :inside(step, along(path[1..], route))
}

internal spec fn add(a: Int, b: Int) -> Int {
  if max(a, b) > too_large() { max(a, b) } else { min(a + b, too_large()) }
}

internal spec fn subtract(a: Int, floor: Int) -> Int {
  if a >= too_large() { a } else { max(a - floor, 0) }
}

internal spec fn multiply(a: Int, b: Int) -> Int {
  claim if 0 <= a <= suspected() and 0 <= b <= suspected() {
    0 <= result <= max(max(a, b), too_large())
  }

  if a == 0 or b == 0 { return 0 }
  if max(a, b) > too_large() { max(a, b) } else { min(a * b, too_large()) }
}

internal spec fn list_rule(items: Int, item_total: Int) -> Int {
  add(items, multiply(items, item_total))
}

// The total of a value with nothing in it that's larger than `size`, and that may nest to any
// depth.
internal spec fn total_if_at_most(size: Int) -> Int {
  if size == 0 { 0 } else { too_large() }
}

// Unless one of two amounts is a number, the lesser depends on each input that has no limit.
internal spec fn least(a: Int, b: Int) -> Int {
  if min(a, b) >= too_large() { max(a, b) } else { min(a, b) }
}

internal spec fn divide(a: Int, divisor: Divisor) -> Int {
  if a >= too_large() { a } else { a.ceil_div(divisor) }
}

internal spec fn logarithm(a: Int) -> Int {
  if a >= too_large() { a } else { halvings(a) }
}

// A bound's rank, where it doesn't matter which input it names.
internal spec fn level(bound: Bound) -> Int { min(rank(bound, nobody), unlimited()) }

internal proof fn distributes(times: Int, a: Int, b: Int) {
  claim if times >= 0 and a >= 0 and b >= 0 {
    multiply(times, add(a, b)) == add(multiply(times, a), multiply(times, b))
  }
}

internal proof fn associates(a: Int, b: Int, c: Int) {
  require a >= 0, b >= 0, c >= 0
  claim multiply(multiply(a, b), c) == multiply(a, multiply(b, c))
}

internal proof fn list_rule_rises(items: Int, each: Int, more_items: Int, larger_each: Int) {
  about list_rule(items, each), list_rule(more_items, larger_each)
  claim if 0 <= items <= more_items and 0 <= each <= larger_each {
    list_rule(items, each) <= list_rule(more_items, larger_each)
  }
}
