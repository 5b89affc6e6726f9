// The limits that the host has declared on its inputs, by path.

import ./bound { Bound, Count, Measure }
import ./path { Step, extend_path, name_of }
import ./path_limits { PathLimits, has_way_to, one_step_on }
import ./rank { Route, agrees, along, covers, list_rule, nobody, rank, suspected, unlimited }
import ./totals { KnownTotals, capped }
import ./value { Value, list_rule_holds }

internal type Inputs {
  internal readonly sizes: PathLimits,
  internal readonly totals: PathLimits,
  internal readonly magnitudes: PathLimits,
  known: Frozen<KnownTotals>,
}
  claim @known.value.is_current(@sizes, @totals)

internal fn Inputs.limits(self, measure: Measure) -> read PathLimits {
  match measure {
    :size => @sizes
    :total => @totals
    :magnitude => @magnitudes
  }
}

// A declaration of any kind says that an input exists.
internal fn Inputs.has(self, name: Str) -> Bool {
  @sizes.find(name) is not none
    or @totals.find(name) is not none
    or @magnitudes.find(name) is not none
}

// A total limit on a path that goes through "[]" promises a list there.
internal spec fn Inputs.is_list(self, path: [Step]) -> Bool { @totals.entries.has(path + [:item]) }

// A declaration of any kind declares each field that it ends at or goes through.
internal spec fn Inputs.is_record(self, path: [Step]) -> Bool {
  any measure: Measure, name: Text { @limits(measure).entries.has(path + [:field(name)]) }
}

// Whether `path` would be both of those, once a limit of that kind was declared at `declared`.
internal spec fn Inputs.would_be_both(
  self,
  measure: Measure,
  declared: [Step],
  path: [Step],
) -> Bool {
  (@is_list(path) or (measure is :total and (path + [:item]).is_prefix_of(declared)))
    and (@is_record(path)
      or (path.size < declared.size
        and path.is_prefix_of(declared)
        and declared[path.size] is :field(_)))
}

// Returns the length of the shortest part of `path` that a limit there would make both.
internal fn Inputs.find_conflict(self, measure: Measure, path: [Step]) -> Size? {
  claim if result is some(length) {
    length < path.size and @would_be_both(measure, path, path[..length])
  }

  claim every length in 0..(result else path.size) {
    not @would_be_both(measure, path, path[..length])
      or (@is_list(path[..length]) and @is_record(path[..length]))
  }

  for length, step in path {
    outer = path[..length]
    is_conflict = match step {
      :field(_) => @totals.has_items(outer)
      :item => measure is :total
        and (@sizes.has_fields(outer) or @totals.has_fields(outer) or @magnitudes.has_fields(outer))
    }

    if is_conflict { return length }
  }

  none
}

// What the limits mean: whether a value at `path`, and everything inside it, is within them.
internal spec fn Inputs.admits(self, path: [Step], value: Value) -> Bool {
  (if @sizes.limit(path) is some(most) { value.size <= most } else { true })
    and (if @totals.limit(path) is some(most) { value.total() <= most } else { true })
    and (if @magnitudes.limit(path) is some(most) { value.magnitude <= most } else { true })
    and (value.holds_only_items() or not @is_list(path))
    and every held in value.parts { @admits(path + [held.step], held.value) }
}

spec data Steps { all: List<Step> }

// Whether a path has no limit of that kind. A total limit on a path that leads to it counts too.
spec fn Inputs.lacks(self, measure: Measure, path: [Step]) -> Bool {
  match measure {
    :size => @sizes.limit(path) is none
    :total => @totals.ceiling(path) is none
    :magnitude => @magnitudes.limit(path) is none
  }
}

// Whether a verdict asks for a limit that hasn't been declared.
internal spec fn Inputs.is_unlimited(self, verdict: Bound) -> Bool {
  any measure: Measure, path: Steps {
    @lacks(measure, path.all) and verdict == measure.unbounded(name_of(path.all))
  }
}

proof fn unlimited_at(inputs: Inputs, measure: Measure, path: Steps) {
  claim if inputs.lacks(measure, path.all) {
    inputs.is_unlimited(measure.unbounded(name_of(path.all)))
  }
}

internal spec fn Inputs.highest_rank(self, suspect: Bound) -> Int {
  if @is_unlimited(suspect) { suspected() } else { unlimited() }
}

internal spec fn Inputs.size_rank(self, path: [Step], suspect: Bound) -> Int {
  claim 0 <= result <= @highest_rank(suspect) by { unlimited_at(self, :size, Steps { all: path }) }

  if @sizes.limit(path) is some(most) { most } else { rank(:unbounded(name_of(path)), suspect) }
}

internal spec fn Inputs.total_rank(self, path: [Step], suspect: Bound) -> Int {
  claim 0 <= result <= @highest_rank(suspect) by { unlimited_at(self, :total, Steps { all: path }) }
  decreases @totals.entries_from(path)

  otherwise = if @is_list(path) {
    list_rule(@size_rank(path, suspect), @total_rank(path + [:item], suspect))
  } else {
    rank(:unbounded_total(name_of(path)), suspect)
  }

  if @totals.ceiling(path) is some(most) { min(most, otherwise) } else { otherwise }
}

spec fn Inputs.magnitude_rank(self, path: [Step], suspect: Bound) -> Int {
  claim 0 <= result <= @highest_rank(suspect) by {
    unlimited_at(self, :magnitude, Steps { all: path })
  }

  if @magnitudes.limit(path) is some(most) {
    most
  } else {
    rank(:unbounded_magnitude(name_of(path)), suspect)
  }
}

internal spec fn Inputs.own_rank(self, measure: Measure, path: [Step], suspect: Bound) -> Int {
  match measure {
    :size => @size_rank(path, suspect)
    :total => @total_rank(path, suspect)
    :magnitude => @magnitude_rank(path, suspect)
  }
}

// The rank of the bound that's found by following `route` on from `path`.
internal spec fn Inputs.rank(
  self,
  measure: Measure,
  path: [Step],
  route: Route,
  suspect: Bound,
) -> Int {
  claim 0 <= result <= @highest_rank(suspect)

  match route {
    :here => @own_rank(measure, path, suspect)
    :inside(step, rest) => @rank(measure, path + [step], rest, suspect)
  }
}

// The same, from the path that has this position in `limits(measure)`.
internal spec fn Inputs.rank_at(
  self,
  measure: Measure,
  at: Int,
  route: Route,
  suspect: Bound,
) -> Int {
  @rank(measure, @limits(measure).path(at), route, suspect)
}

// The same, inside the input called `name`, where nothing has a limit.
internal spec fn undeclared_rank(
  measure: Measure,
  name: Text,
  route: Route,
  suspect: Bound,
) -> Int {
  claim unlimited() <= result <= suspected()

  match route {
    :here => rank(measure.unbounded(name), suspect)
    :inside(step, rest) => undeclared_rank(measure, extend_path(name, step), rest, suspect)
  }
}

internal fn Inputs.new() -> Inputs {
  claim every path: [Step] { result.sizes.limit(path) is none }
  claim every value: Value { result.admits([], value) } by { unlimited_admits(result, [], value) }

  Inputs {
    sizes: PathLimits.new(),
    totals: PathLimits.new(),
    magnitudes: PathLimits.new(),
    known: Frozen.of(KnownTotals.new()),
  }
}

internal fn Inputs.set_limit(edit self, measure: Measure, path: [Step], limit: Count?) {
  claim is_changed(old self, self, measure, path, limit)

  match measure {
    :size => @sizes.set_limit(path, limit)
    // An entry promises the lists on the way to it, so none is added just to say "no limit".
    :total => if limit is not none or @totals.entries.has(path) { @totals.set_limit(path, limit) }
    :magnitude => return @magnitudes.set_limit(path, limit)
  }

  @known.edit_value((edit known) => known.update(@sizes, @totals, path))
}

// Whether `after` has `limit` at `path`, and every other limit is as it was. A total limit promises
// the lists on the way to it. Having none neither makes a promise nor takes one back.
internal spec fn is_changed(
  before: Inputs,
  after: Inputs,
  measure: Measure,
  path: [Step],
  limit: Count?,
) -> Bool {
  (if measure is :size {
    after.sizes.differs_only_at(before.sizes, path, limit)
  } else {
    identical(after.sizes, before.sizes)
  })
    and (if measure is :total and (limit is not none or before.totals.entries.has(path)) {
      after.totals.differs_only_at(before.totals, path, limit)
    } else {
      identical(after.totals, before.totals)
    })
    and (if measure is :magnitude {
      after.magnitudes.differs_only_at(before.magnitudes, path, limit)
    } else {
      identical(after.magnitudes, before.magnitudes)
    })
}

// What a limit promises about the values along `path`.
internal spec fn keeps_to(value: Value, measure: Measure, path: [Step], limit: Count?) -> Bool {
  most = limit else return true
  if measure is :total {
    keeps_to_total(value, path, most)
  } else {
    value.most(measure, along(path, :here)) <= most
  }
}

// A total limit also promises the lists on the way to those values.
spec fn keeps_to_total(value: Value, path: [Step], limit: Count) -> Bool {
  decreases path.size

  step = path.first() else return value.total() <= limit
  (step is not :item or value.holds_only_items()) and every held in value.parts {
    held.step != step or keeps_to_total(held.value, path[1..], limit)
  }
}

// Bounds the values at the path that has this position in `limits(measure)`.
internal fn Inputs.bound(self, measure: Measure, at: Int) -> Bound {
  claim every suspect: Bound {
    agrees(rank(result, suspect), @own_rank(measure, @limits(measure).path(at), suspect))
  }

  match measure {
    :size | :magnitude => {
      entry = @limits(measure).entry(at)
      bound_of(measure, entry.name.value, entry.limit)
    }
    :total => {
      proof known_total(self, @totals.path(at))
      proof known_ceiling(self, @totals.path(at))
      capped(@known.bounds[at], @known.ceilings[at])
    }
  }
}

// A limit on everything inside the values at a path. Only a total limit says anything about those.
internal spec fn Inputs.ceiling(self, measure: Measure, path: [Step]) -> Count? {
  if measure is :total { @totals.ceiling(path) } else { none }
}

internal fn Inputs.ceiling_at(self, measure: Measure, at: Int) -> Count? {
  claim result == @ceiling(measure, @limits(measure).path(at))

  proof known_ceiling(self, @totals.path(at))
  if measure is :total { @known.ceilings[at] } else { none }
}

proof fn known_ceiling(inputs: Inputs, path: [Step]) {
  claim if inputs.totals.entries.position(path) is some(at) {
    inputs.known.ceilings[at] == inputs.totals.ceiling(path)
  }

  decreases path.size

  if path.size > 0 { known_ceiling(inputs, path[..path.size - 1]) }
}

// A list's items can't pass its ceiling unless the list does, so the ceiling may be applied last.
proof fn known_total(inputs: Inputs, path: [Step]) {
  claim every suspect: Bound {
    if inputs.totals.entries.position(path) is some(at) {
      agrees(
        min(rank(inputs.known.bounds[at], suspect), inputs.totals.ceiling(path) else suspected()),
        inputs.total_rank(path, suspect),
      )
    }
  }

  decreases inputs.totals.entries_from(path)

  if inputs.is_list(path) { known_total(inputs, path + [:item]) }
}

fn bound_of(measure: Measure, input: Str, limit: Count?) -> Bound {
  if limit is some(most) { :at_most(most) } else { measure.unbounded(input) }
}

internal proof fn nothing_inside(
  inputs: Inputs,
  measure: Measure,
  path: [Step],
  route: Route,
  suspect: Bound,
) {
  claim if not inputs.limits(measure).entries.has(path) {
    inputs.rank(measure, path, route, suspect)
      == if inputs.ceiling(measure, path) is some(most) {
        most
      } else {
        undeclared_rank(measure, name_of(path), route, suspect)
      }
  }

  one_step_on(inputs.limits(measure), path, :item)
  if route is :inside(step, rest) {
    nothing_inside(inputs, measure, path + [step], rest, suspect)
  }
}

internal proof fn under_ceiling(inputs: Inputs, path: [Step], route: Route, suspect: Bound) {
  claim if inputs.totals.ceiling(path) is some(most) {
    inputs.rank(:total, path, route, suspect) <= most
  }

  if route is :inside(step, rest) { under_ceiling(inputs, path + [step], rest, suspect) }
}

// What's found along a step that an entry doesn't declare.
internal proof fn undeclared_part(inputs: Inputs, measure: Measure, at: Int, step: Step) {
  require 0 <= at < inputs.limits(measure).entries.size
  require inputs.limits(measure).entry(at).part(step) is none
  claim every route: Route, suspect: Bound {
    inputs.rank_at(measure, at, :inside(step, route), suspect)
      == if inputs.ceiling(measure, inputs.limits(measure).path(at)) is some(most) {
        most
      } else {
        undeclared_rank(
          measure,
          inputs.limits(measure).entry(at).name.value,
          :inside(step, route),
          suspect,
        )
      }
  } by {
    nothing_inside(inputs, measure, inputs.limits(measure).path(at) + [step], route, suspect)
  }
}

internal proof fn no_fields(inputs: Inputs, measure: Measure, at: Int) {
  require 0 <= at < inputs.limits(measure).entries.size
  require inputs.limits(measure).entry(at).fields.is_empty()
  claim every field: Text, route: Route, suspect: Bound {
    inputs.rank_at(measure, at, :inside(:field(field), route), suspect)
      == if inputs.ceiling(measure, inputs.limits(measure).path(at)) is some(most) {
        most
      } else {
        undeclared_rank(
          measure,
          inputs.limits(measure).entry(at).name.value,
          :inside(:field(field), route),
          suspect,
        )
      }
  } by {
    undeclared_part(inputs, measure, at, :field(field))
  }
}

internal proof fn declared_part(inputs: Inputs, measure: Measure, at: Int, step: Step, part: Int) {
  require 0 <= at < inputs.limits(measure).entries.size
  require inputs.limits(measure).entry(at).part(step) == part
  claim every route: Route, suspect: Bound {
    inputs.rank_at(measure, at, :inside(step, route), suspect)
      == inputs.rank_at(measure, part, route, suspect)
  }
}

// Whether a value keeps to its own limits, and to the total limits on the paths that lead to it.
spec fn Inputs.admits_at(self, path: [Step], value: Value) -> Bool {
  @admits(path, value)
    and if @totals.ceiling(path) is some(most) { value.total() <= most } else { true }
}

proof fn limits_hold(inputs: Inputs, measure: Measure, path: [Step], value: Value, route: Route) {
  require inputs.admits_at(path, value)
  claim covers(inputs.rank(measure, path, route, nobody), value.most(measure, route))

  if route is :inside(step, rest) {
    prove every held in value.parts {
      held.step != step
        or covers(inputs.rank(measure, path + [step], rest, nobody), held.value.most(measure, rest))
    } by {
      limits_hold(inputs, measure, path + [held.step], held.value, rest)
    }
  } else if inputs.is_list(path) {
    item_total = inputs.total_rank(path + [:item], nobody)
    prove every held in value.parts { covers(item_total, held.value.total()) } by {
      limits_hold(inputs, :total, path + [:item], held.value, :here)
    }

    list_rule_holds(value, inputs.size_rank(path, nobody), item_total)
  }
}

internal proof fn input_is_covered(inputs: Inputs, name: Text, value: Value) {
  require inputs.admits([:field(name)], value)
  claim every measure: Measure, route: Route {
    covers(inputs.rank(measure, [:field(name)], route, nobody), value.most(measure, route))
  } by {
    limits_hold(inputs, measure, [:field(name)], value, route)
  }
}

proof fn unlimited_admits(inputs: Inputs, path: [Step], value: Value) {
  require every other: [Step] {
    inputs.sizes.limit(other) is none
      and inputs.totals.limit(other) is none
      and inputs.magnitudes.limit(other) is none
      and not inputs.is_list(other)
  }

  claim inputs.admits(path, value)

  prove every held in value.parts { inputs.admits(path + [held.step], held.value) } by {
    unlimited_admits(inputs, path + [held.step], held.value)
  }
}

// A value that kept to the old limits and keeps to a new one is still admitted.
internal proof fn still_admitted(
  before: Inputs,
  after: Inputs,
  measure: Measure,
  at: [Step],
  more: [Step],
  limit: Count?,
  value: Value,
) {
  require is_changed(before, after, measure, at + more, limit), before.admits(at, value)
  require keeps_to(value, measure, more, limit)
  claim after.admits(at, value)

  decreases more.size

  // Taking a total limit away promises no new list, since those on the way to it already were.
  has_way_to(before.totals, at + more, at + [:item])
  prove every held in value.parts { after.admits(at + [held.step], held.value) } by {
    if more.size > 0 and held.step == more[0] {
      still_admitted(before, after, measure, at + [held.step], more[1..], limit, held.value)
    } else {
      elsewhere_admitted(before, after, at + more, at + [held.step], held.value)
    }
  }
}

proof fn elsewhere_admitted(before: Inputs, after: Inputs, path: [Step], at: [Step], value: Value) {
  require before.admits(at, value), not at.is_prefix_of(path)
  require every other: [Step] {
    other.is_prefix_of(path)
      or (after.sizes.limit(other) == before.sizes.limit(other)
        and after.totals.limit(other) == before.totals.limit(other)
        and after.magnitudes.limit(other) == before.magnitudes.limit(other)
        and after.totals.entries.has(other) == before.totals.entries.has(other))
  }

  claim after.admits(at, value)

  prove every held in value.parts { after.admits(at + [held.step], held.value) } by {
    elsewhere_admitted(before, after, path, at + [held.step], held.value)
  }
}
