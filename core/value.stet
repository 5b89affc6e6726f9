// The values that a rule works on, as the proofs see them. None of this runs.

import ./bound { Measure }
import ./path { Step }
import ./rank { Route, along, covers, list_rule, too_large }

// All that matters about a value is its size, its magnitude, and the items and fields that it
// holds. A size or a magnitude here is a whole number with no upper limit.
internal spec data Value { size: Int, magnitude: Int, parts: List<Held> }
internal spec data Held { step: Step, value: Value }

// Its size, plus the totals of its items and fields. What's held twice counts twice.
internal spec fn Value.total(self) -> Int {
  claim result >= 0 and every held in @parts { held.value.total() <= result }

  max(@size, 0) + @parts.sum(held => held.value.total())
}

// Such as a number, a boolean, a null or an error.
internal spec fn Value.is_scalar(self) -> Bool { @size == 0 and @parts.size == 0 }

internal spec fn Value.is_number(self, most: Int) -> Bool { @is_scalar() and @magnitude <= most }

// A scalar that has no magnitude either, such as a boolean, a null or an error.
internal spec fn Value.is_blank(self) -> Bool { @is_number(0) }

// Whether it holds only the items that its size counts.
internal spec fn Value.holds_only_items(self) -> Bool {
  @parts.size <= @size and every held in @parts { held.step is :item }
}

internal spec fn Value.is_list(self, most: Int) -> Bool {
  @size <= most and @magnitude <= 0 and @holds_only_items()
}

internal spec fn Value.is_text(self, most: Int) -> Bool {
  @size <= most and @magnitude <= 0 and @parts.size == 0
}

// Whether nothing in it, at any depth, has a size over `most`.
internal spec fn Value.is_at_most(self, most: Int) -> Bool {
  @size <= most and every held in @parts { held.value.is_at_most(most) }
}

// Whether it's the other value, perhaps cut down or in another order.
internal spec fn Value.is_within(self, other: Value) -> Bool {
  decreases (@count(), @parts.size + 1)

  @size <= other.size
    and @magnitude <= other.magnitude
    and @first_are_within(@parts.size, other.parts)
}

// Whether each of its first `n` parts is within a different one of `others`.
spec fn Value.first_are_within(self, n: Int, others: [Held]) -> Bool {
  decreases (@count(), max(n, 0))

  held = @parts.get(n - 1) else return true
  any i in 0..others.size {
    held.step == others[i].step
      and held.value.is_within(others[i].value)
      and @first_are_within(n - 1, others.without(i))
  }
}

// This is only here to show that definitions and proofs end.
spec fn Value.count(self) -> Int {
  claim result > 0 and every held in @parts { held.value.count() < result }

  1 + @parts.sum(held => held.value.count())
}

// Whether it's within one of the values along `path` inside `whole`.
internal spec fn Value.is_from(self, whole: Value, path: [Step]) -> Bool {
  decreases path.size

  step = path.first() else return @is_within(whole)
  any held in whole.parts { held.step == step and @is_from(held.value, path[1..]) }
}

internal spec fn Value.measured(self, measure: Measure) -> Int {
  match measure {
    :size => max(@size, 0)
    :total => @total()
    :magnitude => max(@magnitude, 0)
  }
}

// The largest size, total or magnitude along a route, or 0 if there's none.
internal spec fn Value.most(self, measure: Measure, route: Route) -> Int {
  claim result >= 0
  claim if route is :inside(step, rest) {
    (every held in @parts {
      held.step != step or held.value.most(measure, rest) <= result
    })
      and (result == 0 or any held in @parts {
        held.step == step and held.value.most(measure, rest) == result
      })
  } else {
    result == @measured(measure)
  }

  :inside(step, rest) = route else return @measured(measure)
  var most = 0
  for held in @parts {
    if held.step == step { most = max(most, held.value.most(measure, rest)) }
  }

  most
}

internal spec fn Value.largest(self, path: [Step]) -> Int { @most(:size, along(path, :here)) }

// Only a limit of 0 on every size says anything about totals, and none does about magnitudes.
internal proof fn at_most_everywhere(value: Value, most: Int, measure: Measure, route: Route) {
  about value.is_at_most(most), value.most(measure, route)
  claim if value.is_at_most(most) and (measure is :size or (measure is :total and most <= 0)) {
    value.most(measure, route) <= max(most, 0)
  }

  if value.is_at_most(most) and (measure is :size or (measure is :total and most <= 0)) {
    rest = if route is :inside(_, inner) { inner } else { route }
    prove every held in value.parts { held.value.most(measure, rest) <= max(most, 0) } by {
      at_most_everywhere(held.value, most, measure, rest)
    }

    if route is :here and measure is :total {
      prove every held in value.parts { held.value.total() == 0 } by {
        at_most_everywhere(held.value, most, measure, rest)
      }
    }
  }
}

internal proof fn within_is_no_larger(value: Value, other: Value, measure: Measure, route: Route) {
  about value.is_within(other), value.most(measure, route)
  claim if value.is_within(other) { value.most(measure, route) <= other.most(measure, route) }

  if value.is_within(other) {
    parts_are_no_larger(value, value.parts.size, other.parts, measure, route)
  }
}

proof fn parts_are_no_larger(value: Value, n: Int, others: [Held], measure: Measure, route: Route) {
  require 0 <= n <= value.parts.size
  claim if value.first_are_within(n, others) {
    are_no_larger(value.parts[..n], others, measure, route)
  }

  decreases (value.count(), n)

  if n > 0 {
    held = value.parts[n - 1]
    rest = if route is :inside(_, inner) { inner } else { route }
    prove every i in 0..others.size {
      if held.step == others[i].step
          and held.value.is_within(others[i].value)
          and value.first_are_within(n - 1, others.without(i)) {
        are_no_larger(value.parts[..n], others, measure, route)
      }
    } by {
      parts_are_no_larger(held.value, held.value.parts.size, others[i].value.parts, measure, rest)
      prove held.value.total() <= others[i].value.total()
      prove held.value.most(measure, rest) <= others[i].value.most(measure, rest)
      parts_are_no_larger(value, n - 1, others.without(i), measure, route)
      sum_without(others, i, other => other.value.total())
    }
  }
}

spec fn are_no_larger(parts: [Held], others: [Held], measure: Measure, route: Route) -> Bool {
  rest = if route is :inside(_, inner) { inner } else { route }
  parts.sum(held => held.value.total()) <= others.sum(held => held.value.total())
    and every held in parts {
      any other in others {
        held.step == other.step
          and held.value.most(measure, rest) <= other.value.most(measure, rest)
      }
    }
}

internal proof fn list_rule_holds(list: Value, items: Int, item_total: Int) {
  require items >= 0, item_total >= 0, list.holds_only_items(), covers(items, list.size)
  require every held in list.parts { covers(item_total, held.value.total()) }
  claim covers(list_rule(items, item_total), list.total())

  if items < too_large() and item_total < too_large() {
    prove list.parts.sum(held => held.value.total()) <= list.parts.size * item_total
  }
}
