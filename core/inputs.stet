// The limits that the host has declared on its inputs, by path.

import ./bound { Bound, Count }
import ./path { Step, extend_path, name_of }
import ./path_limits { PathLimits }
import ./rank { Route, covers, nobody, rank, suspected, unlimited }
import ./value { Value }

internal type Inputs { internal readonly sizes: PathLimits }

// What the limits mean: whether a value at `path`, and everything inside it, is within them.
internal spec fn Inputs.admits(self, path: [Step], value: Value) -> Bool {
  (if @sizes.limit(path) is some(most) { value.size <= most } else { true })
    and every held in value.parts { @admits(path + [held.step], held.value) }
}

spec data Steps { all: List<Step> }

// Whether a verdict asks for a limit that hasn't been declared.
internal spec fn Inputs.is_unlimited(self, verdict: Bound) -> Bool {
  any path: Steps {
    @sizes.limit(path.all) is none and verdict == :unbounded(name_of(path.all))
  }
}

proof fn unlimited_at(inputs: Inputs, path: Steps) {
  claim if inputs.sizes.limit(path.all) is none {
    inputs.is_unlimited(:unbounded(name_of(path.all)))
  }
}

internal spec fn Inputs.highest_rank(self, suspect: Bound) -> Int {
  if @is_unlimited(suspect) { suspected() } else { unlimited() }
}

// The rank of the limit that's found by following `route` on from `path`.
internal spec fn Inputs.rank(self, path: [Step], route: Route, suspect: Bound) -> Int {
  claim 0 <= result <= @highest_rank(suspect) by { unlimited_at(self, Steps { all: path }) }

  match route {
    :here => if @sizes.limit(path) is some(most) {
      most
    } else {
      rank(:unbounded(name_of(path)), suspect)
    }
    :inside(step, rest) => @rank(path + [step], rest, suspect)
  }
}

// The same, inside the input called `name`, where nothing has a limit.
internal spec fn undeclared_rank(name: Text, route: Route, suspect: Bound) -> Int {
  claim unlimited() <= result <= suspected()

  match route {
    :here => rank(:unbounded(name), suspect)
    :inside(step, rest) => undeclared_rank(extend_path(name, step), rest, suspect)
  }
}

internal fn Inputs.new() -> Inputs {
  claim every path: [Step] { result.sizes.limit(path) is none }
  claim every value: Value { result.admits([], value) } by { unlimited_admits(result, [], value) }

  Inputs { sizes: PathLimits.new() }
}

internal fn Inputs.set_limit(edit self, path: [Step], limit: Count?) {
  claim is_changed(old self, self, path, limit)

  @sizes.set_limit(path, limit)
}

internal spec fn is_changed(before: Inputs, after: Inputs, path: [Step], limit: Count?) -> Bool {
  after.sizes.differs_only_at(before.sizes, path, limit)
}

internal proof fn nothing_inside(inputs: Inputs, path: [Step], route: Route, suspect: Bound) {
  about inputs.rank(path, route, suspect)
  claim if not inputs.sizes.entries.has(path) {
    inputs.rank(path, route, suspect) == undeclared_rank(name_of(path), route, suspect)
  }

  if route is :inside(step, rest) { nothing_inside(inputs, path + [step], rest, suspect) }
}

internal proof fn no_fields(inputs: Inputs, at: Int, field: Text, route: Route, suspect: Bound) {
  require 0 <= at < inputs.sizes.entries.size, inputs.sizes.entry(at).fields.is_empty()
  claim inputs.rank(inputs.sizes.path(at), :inside(:field(field), route), suspect)
    == undeclared_rank(inputs.sizes.entry(at).name.value, :inside(:field(field), route), suspect)

  prove inputs.sizes.entry(at).part(:field(field)) is none
}

internal proof fn limits_hold(inputs: Inputs, path: [Step], value: Value, route: Route) {
  about inputs.admits(path, value), value.most(route)
  claim if inputs.admits(path, value) {
    covers(inputs.rank(path, route, nobody), value.most(route))
  }

  if route is :inside(step, rest) and inputs.admits(path, value) {
    prove every held in value.parts {
      held.step != step or covers(inputs.rank(path + [step], rest, nobody), held.value.most(rest))
    } by {
      limits_hold(inputs, path + [step], held.value, rest)
    }
  }
}

proof fn unlimited_admits(inputs: Inputs, path: [Step], value: Value) {
  require every other: [Step] { inputs.sizes.limit(other) is none }
  claim inputs.admits(path, value)

  prove every held in value.parts { inputs.admits(path + [held.step], held.value) } by {
    unlimited_admits(inputs, path + [held.step], held.value)
  }
}

// A value that kept to the old limits and keeps to a new one is still admitted.
internal proof fn still_admitted(
  before: Inputs,
  after: Inputs,
  at: [Step],
  more: [Step],
  limit: Count?,
  value: Value,
) {
  require is_changed(before, after, at + more, limit), before.admits(at, value)
  require if limit is some(most) { value.largest(more) <= most } else { true }
  claim after.admits(at, value)

  decreases more.size

  prove every held in value.parts { after.admits(at + [held.step], held.value) } by {
    if more.size > 0 and held.step == more[0] {
      still_admitted(before, after, at + [held.step], more[1..], limit, held.value)
    } else {
      elsewhere_admitted(before, after, at + more, limit, at + [held.step], held.value)
    }
  }
}

proof fn elsewhere_admitted(
  before: Inputs,
  after: Inputs,
  path: [Step],
  limit: Count?,
  at: [Step],
  value: Value,
) {
  require is_changed(before, after, path, limit),
    before.admits(at, value),
    not at.is_prefix_of(path)
  claim after.admits(at, value)

  prove every held in value.parts { after.admits(at + [held.step], held.value) } by {
    elsewhere_admitted(before, after, path, limit, at + [held.step], held.value)
  }
}
