// What the limits mean: which values keep to them, and what bounds they give. None of this runs.

part of inputs

// A total limit on a path that goes through "[]" promises a list there.
internal spec fn Inputs.is_list(self, path: [Step]) -> Bool { @totals.entries.has(path + [:item]) }

// Whether a value at `path`, and everything inside it, is within the limits.
internal spec fn Inputs.admits(self, path: [Step], value: Value) -> Bool {
  (if @sizes.limit(path) is some(most) { value.size <= most } else { true })
    and (if @totals.limit(path) is some(most) { value.total() <= most } else { true })
    and (if @magnitudes.limit(path) is some(most) { value.magnitude <= most } else { true })
    and (value.holds_only_items() or not @is_list(path))
    and every held in value.parts { @admits(path + [held.step], held.value) }
}

// Whether a value keeps to its own limits, and to the total limits on the paths that lead to it.
spec fn Inputs.admits_at(self, path: [Step], value: Value) -> Bool {
  @admits(path, value)
    and if @totals.enclosing_limit(path) is some(most) { value.total() <= most } else { true }
}

// What a limit promises about the values along `path`.
internal spec fn keeps_to(value: Value, measure: Measure, path: [Step], limit: Count?) -> Bool {
  most = limit else return true
  if measure is :total {
    keeps_to_total(value, path, most)
  } else {
    value.most(measure, along(path, :here)) <= most
  }
}

// A total limit also promises the lists on the way to those values.
spec fn keeps_to_total(value: Value, path: [Step], limit: Count) -> Bool {
  decreases path.size

  step = path.first() else return value.total() <= limit
  (step is not :item or value.holds_only_items()) and every held in value.parts {
    held.step != step or keeps_to_total(held.value, path[1..], limit)
  }
}

// A limit on everything inside the values at a path. Only a total limit says anything about those.
internal spec fn Inputs.enclosing_limit(self, measure: Measure, path: [Step]) -> Count? {
  if measure is :total { @totals.enclosing_limit(path) } else { none }
}

spec data Steps { all: List<Step> }

// Whether a path has no limit of that kind. A total limit on a path that leads to it counts too.
spec fn Inputs.lacks(self, measure: Measure, path: [Step]) -> Bool {
  match measure {
    :size => @sizes.limit(path) is none
    :total => @totals.enclosing_limit(path) is none
    :magnitude => @magnitudes.limit(path) is none
  }
}

// Whether a verdict asks for a limit that hasn't been declared.
internal spec fn Inputs.is_unlimited(self, verdict: Bound) -> Bool {
  any measure: Measure, path: Steps {
    @lacks(measure, path.all) and verdict == measure.unbounded(name_of(path.all))
  }
}

internal spec fn Inputs.highest_rank(self, suspect: Bound) -> Int {
  if @is_unlimited(suspect) { suspected() } else { unlimited() }
}

internal spec fn Inputs.size_rank(self, path: [Step], suspect: Bound) -> Int {
  claim 0 <= result <= @highest_rank(suspect) by { unlimited_at(self, :size, Steps { all: path }) }

  if @sizes.limit(path) is some(most) { most } else { rank(:unbounded(name_of(path)), suspect) }
}

internal spec fn Inputs.total_rank(self, path: [Step], suspect: Bound) -> Int {
  claim 0 <= result <= @highest_rank(suspect) by { unlimited_at(self, :total, Steps { all: path }) }
  decreases @totals.entries_from(path)

  otherwise = if @is_list(path) {
    list_rule(@size_rank(path, suspect), @total_rank(path + [:item], suspect))
  } else {
    rank(:unbounded_total(name_of(path)), suspect)
  }

  if @totals.enclosing_limit(path) is some(most) { min(most, otherwise) } else { otherwise }
}

spec fn Inputs.magnitude_rank(self, path: [Step], suspect: Bound) -> Int {
  claim 0 <= result <= @highest_rank(suspect) by {
    unlimited_at(self, :magnitude, Steps { all: path })
  }

  if @magnitudes.limit(path) is some(most) {
    most
  } else {
    rank(:unbounded_magnitude(name_of(path)), suspect)
  }
}

internal spec fn Inputs.own_rank(self, measure: Measure, path: [Step], suspect: Bound) -> Int {
  match measure {
    :size => @size_rank(path, suspect)
    :total => @total_rank(path, suspect)
    :magnitude => @magnitude_rank(path, suspect)
  }
}

// The rank of the bound that's found by following `route` on from `path`.
internal spec fn Inputs.rank(
  self,
  measure: Measure,
  path: [Step],
  route: Route,
  suspect: Bound,
) -> Int {
  claim 0 <= result <= @highest_rank(suspect)

  match route {
    :here => @own_rank(measure, path, suspect)
    :inside(step, rest) => @rank(measure, path + [step], rest, suspect)
  }
}

// The same, from the path that has this position in `limits(measure)`.
internal spec fn Inputs.rank_at(
  self,
  measure: Measure,
  at: Int,
  route: Route,
  suspect: Bound,
) -> Int {
  @rank(measure, @limits(measure).path(at), route, suspect)
}

// The same, inside the input called `name`, where nothing has a limit.
internal spec fn undeclared_rank(
  measure: Measure,
  name: Text,
  route: Route,
  suspect: Bound,
) -> Int {
  claim unlimited() <= result <= suspected()

  match route {
    :here => rank(measure.unbounded(name), suspect)
    :inside(step, rest) => undeclared_rank(measure, extend_path(name, step), rest, suspect)
  }
}

// The rank along a route from `path`, if the route meets no declaration. Only an enclosing limit
// can bound what's there.
internal spec fn Inputs.fallback_rank(
  self,
  measure: Measure,
  path: [Step],
  route: Route,
  suspect: Bound,
) -> Int {
  if @enclosing_limit(measure, path) is some(most) {
    most
  } else {
    undeclared_rank(measure, name_of(path), route, suspect)
  }
}
