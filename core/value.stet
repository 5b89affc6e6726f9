// The values that a rule works on, as the proofs see them. None of this runs.

import ./path { Step }
import ./rank { Route, along }

// All that matters about a value is its size, and the items and fields that it holds. A size here
// is a whole number with no upper limit.
internal spec data Value { size: Int, parts: List<Held> }
internal spec data Held { step: Step, value: Value }

// Its size, plus the totals of its items and fields. What's held twice counts twice.
internal spec fn Value.total(self) -> Int {
  claim result >= 0 and every held in @parts { held.value.total() <= result }

  max(@size, 0) + @parts.sum(held => held.value.total())
}

// Such as a number, a boolean, a null or an error.
internal spec fn Value.is_scalar(self) -> Bool { @size == 0 and @parts.size == 0 }

// Whether it has a size of at most `most`, and holds only the items that its size counts.
internal spec fn Value.is_list(self, most: Int) -> Bool {
  @parts.size <= @size <= most and every held in @parts { held.step is :item }
}

// Whether nothing in it, at any depth, is larger than `most`.
internal spec fn Value.is_at_most(self, most: Int) -> Bool {
  @size <= most and every held in @parts { held.value.is_at_most(most) }
}

// Whether it's the other value, perhaps cut down or in another order.
internal spec fn Value.is_within(self, other: Value) -> Bool {
  @size <= other.size and every held in @parts {
    any original in other.parts {
      held.step == original.step and held.value.is_within(original.value)
    }
  }
}

// Whether it's within one of the values along `path` inside `whole`.
internal spec fn Value.is_from(self, whole: Value, path: [Step]) -> Bool {
  decreases path.size

  step = path.first() else return @is_within(whole)
  any held in whole.parts { held.step == step and @is_from(held.value, path[1..]) }
}

// The size of the largest value along a route, or 0 if there's none.
internal spec fn Value.most(self, route: Route) -> Int {
  claim result >= 0
  claim if route is :inside(step, rest) {
    (every held in @parts { held.step != step or held.value.most(rest) <= result })
      and (result == 0
        or any held in @parts { held.step == step and held.value.most(rest) == result })
  } else {
    result == max(@size, 0)
  }

  :inside(step, rest) = route else return max(@size, 0)
  var most = 0
  for held in @parts {
    if held.step == step { most = max(most, held.value.most(rest)) }
  }

  most
}

internal spec fn Value.largest(self, path: [Step]) -> Int { @most(along(path, :here)) }

internal proof fn at_most_everywhere(value: Value, most: Int, route: Route) {
  about value.is_at_most(most), value.most(route)
  claim if value.is_at_most(most) { value.most(route) <= max(most, 0) }

  if route is :inside(_, rest) and value.is_at_most(most) {
    prove every held in value.parts { held.value.most(rest) <= max(most, 0) } by {
      at_most_everywhere(held.value, most, rest)
    }
  }
}

internal proof fn within_is_no_larger(value: Value, other: Value, route: Route) {
  about value.is_within(other), value.most(route)
  claim if value.is_within(other) { value.most(route) <= other.most(route) }

  if route is :inside(_, rest) {
    prove every held in value.parts {
      every original in other.parts {
        if held.value.is_within(original.value) {
          held.value.most(rest) <= original.value.most(rest)
        }
      }
    } by {
      within_is_no_larger(held.value, original.value, rest)
    }
  }
}
