// The lemmas about limits, which the proofs here and in other modules call.

part of inputs

proof fn unlimited_at(inputs: Inputs, measure: Measure, path: Steps) {
  claim if inputs.lacks(measure, path.all) {
    inputs.is_unlimited(measure.unbounded(name_of(path.all)))
  }
}

proof fn known_enclosing_limit(inputs: Inputs, path: [Step]) {
  claim if inputs.totals.entries.position(path) is some(at) {
    inputs.known.enclosing_limits[at] == inputs.totals.enclosing_limit(path)
  }

  decreases path.size

  if path.size > 0 { known_enclosing_limit(inputs, path[..path.size - 1]) }
}

// A list's items can't pass its enclosing limit unless the list does, so it may be applied last.
proof fn known_total(inputs: Inputs, path: [Step]) {
  claim every suspect: Bound {
    if inputs.totals.entries.position(path) is some(at) {
      agrees(
        min(
          rank(inputs.known.bounds[at], suspect),
          inputs.totals.enclosing_limit(path) else suspected(),
        ),
        inputs.total_rank(path, suspect),
      )
    }
  }

  decreases inputs.totals.entries_from(path)

  if inputs.is_list(path) { known_total(inputs, path + [:item]) }
}

internal proof fn nothing_inside(
  inputs: Inputs,
  measure: Measure,
  path: [Step],
  route: Route,
  suspect: Bound,
) {
  claim if not inputs.limits(measure).entries.has(path) {
    inputs.rank(measure, path, route, suspect)
      == inputs.fallback_rank(measure, path, route, suspect)
  }

  one_step_on(inputs.limits(measure), path, :item)
  if route is :inside(step, rest) {
    nothing_inside(inputs, measure, path + [step], rest, suspect)
  }
}

internal proof fn under_enclosing_limit(
  inputs: Inputs,
  path: [Step],
  route: Route,
  suspect: Bound,
) {
  claim if inputs.totals.enclosing_limit(path) is some(most) {
    inputs.rank(:total, path, route, suspect) <= most
  }

  if route is :inside(step, rest) { under_enclosing_limit(inputs, path + [step], rest, suspect) }
}

// What's found along a step that an entry doesn't declare.
internal proof fn undeclared_part(inputs: Inputs, measure: Measure, at: Int, step: Step) {
  require 0 <= at < inputs.limits(measure).entries.size
  require inputs.limits(measure).entry(at).part(step) is none
  claim every route: Route, suspect: Bound {
    inputs.rank_at(measure, at, :inside(step, route), suspect) == inputs.fallback_rank(
      measure,
      inputs.limits(measure).path(at),
      :inside(step, route),
      suspect,
    )
  } by {
    nothing_inside(inputs, measure, inputs.limits(measure).path(at) + [step], route, suspect)
  }
}

internal proof fn no_fields(inputs: Inputs, measure: Measure, at: Int) {
  require 0 <= at < inputs.limits(measure).entries.size
  require inputs.limits(measure).entry(at).fields.is_empty()
  claim every field: Text, route: Route, suspect: Bound {
    inputs.rank_at(measure, at, :inside(:field(field), route), suspect) == inputs.fallback_rank(
      measure,
      inputs.limits(measure).path(at),
      :inside(:field(field), route),
      suspect,
    )
  } by {
    undeclared_part(inputs, measure, at, :field(field))
  }
}

internal proof fn declared_part(inputs: Inputs, measure: Measure, at: Int, step: Step, part: Int) {
  require 0 <= at < inputs.limits(measure).entries.size
  require inputs.limits(measure).entry(at).part(step) == part
  claim every route: Route, suspect: Bound {
    inputs.rank_at(measure, at, :inside(step, route), suspect)
      == inputs.rank_at(measure, part, route, suspect)
  }
}

proof fn limits_hold(inputs: Inputs, measure: Measure, path: [Step], value: Value, route: Route) {
  require inputs.admits_at(path, value)
  claim covers(inputs.rank(measure, path, route, nobody), value.most(measure, route))

  if route is :inside(step, rest) {
    prove every held in value.parts {
      held.step != step
        or covers(inputs.rank(measure, path + [step], rest, nobody), held.value.most(measure, rest))
    } by {
      limits_hold(inputs, measure, path + [held.step], held.value, rest)
    }
  } else if inputs.is_list(path) {
    item_total = inputs.total_rank(path + [:item], nobody)
    prove every held in value.parts { covers(item_total, held.value.total()) } by {
      limits_hold(inputs, :total, path + [:item], held.value, :here)
    }

    list_rule_holds(value, inputs.size_rank(path, nobody), item_total)
  }
}

internal proof fn input_is_covered(inputs: Inputs, name: Text, value: Value) {
  require inputs.admits([:field(name)], value)
  claim every measure: Measure, route: Route {
    covers(inputs.rank(measure, [:field(name)], route, nobody), value.most(measure, route))
  } by {
    limits_hold(inputs, measure, [:field(name)], value, route)
  }
}

proof fn unlimited_admits(inputs: Inputs, path: [Step], value: Value) {
  require every other: [Step] {
    inputs.sizes.limit(other) is none
      and inputs.totals.limit(other) is none
      and inputs.magnitudes.limit(other) is none
      and not inputs.is_list(other)
  }

  claim inputs.admits(path, value)

  prove every held in value.parts { inputs.admits(path + [held.step], held.value) } by {
    unlimited_admits(inputs, path + [held.step], held.value)
  }
}

// A value that kept to the old limits and keeps to a new one is still admitted.
internal proof fn still_admitted(
  before: Inputs,
  after: Inputs,
  measure: Measure,
  at: [Step],
  more: [Step],
  limit: Count?,
  value: Value,
) {
  require is_changed(before, after, measure, at + more, limit), before.admits(at, value)
  require keeps_to(value, measure, more, limit)
  claim after.admits(at, value)

  decreases more.size

  // Taking a total limit away promises no new list, since those on the way to it already were.
  has_way_to(before.totals, at + more, at + [:item])
  prove every held in value.parts { after.admits(at + [held.step], held.value) } by {
    if more.size > 0 and held.step == more[0] {
      still_admitted(before, after, measure, at + [held.step], more[1..], limit, held.value)
    } else {
      elsewhere_admitted(before, after, at + more, at + [held.step], held.value)
    }
  }
}

proof fn elsewhere_admitted(before: Inputs, after: Inputs, path: [Step], at: [Step], value: Value) {
  require before.admits(at, value), not at.is_prefix_of(path)
  require every other: [Step] {
    other.is_prefix_of(path)
      or (after.sizes.limit(other) == before.sizes.limit(other)
        and after.totals.limit(other) == before.totals.limit(other)
        and after.magnitudes.limit(other) == before.magnitudes.limit(other)
        and after.totals.entries.has(other) == before.totals.entries.has(other))
  }

  claim after.admits(at, value)

  prove every held in value.parts { after.admits(at + [held.step], held.value) } by {
    elsewhere_admitted(before, after, path, at + [held.step], held.value)
  }
}
