const largest: Bound = :at_most(Int.max_value())

test "sums and products are exact up to the largest Int" {
  expect Bound.at_most(Int.max_value() - 1).plus(:at_most(1)) == largest
  expect Bound.at_most(Int.max_value() / 7).times(:at_most(7)) == largest
}

test "past the largest Int, a bound is too large and stays so" {
  expect largest.plus(:at_most(1)) == :too_large
  expect Bound.at_most(1 << 32).times(:at_most(1 << 32)) == :too_large
  expect Bound.too_large.plus(:too_large).times(:at_most(1)) == :too_large
  expect not Bound.too_large.is_within(Int.max_value())
}

test "an unbounded input keeps its name, and the first one wins" {
  events = each(
    Bound.unbounded("events"),
    Bound.unbounded_total("events"),
    Bound.unbounded_magnitude("events"),
  )
  other = each(Bound.at_most(3), Bound.too_large)
  expect events.plus(other) == events and other.plus(events) == events
  expect events.times(other) == events and other.times(events) == events
  lesser = if other is :too_large { events } else { other }
  expect events.smaller(other) == lesser and other.smaller(events) == lesser
  expect events.smaller(each(Measure.all).unbounded("users")) == events
  expect events.plus(each(Measure.all).unbounded("users")) == events
}

test "zero times anything is zero" (bound: Bound) {
  expect bound.times(:at_most(0)) == :at_most(0) and Bound.at_most(0).times(bound) == :at_most(0)
}

expect "{Bound.at_most(12_500)}" == "12,500"
expect "{Bound.too_large}" == "too large to count"
expect "{Bound.unbounded("events")}" == "unbounded (events has no limit)"
expect "{Bound.unbounded_total("events")}" == "unbounded (events has no total limit)"
expect "{Bound.unbounded_magnitude("page")}" == "unbounded (page has no magnitude limit)"
