// The limits that the host has declared on its inputs, by path.

import ./bound { Bound, Count }
import ./path { Step, extend_path, name_of }
import ./rank { Route, covers, nobody, rank, suspected, unlimited }
import ./value { Value }

// A path that has been declared, or that leads to one.
internal data Entry {
  name: Frozen<Text>,
  limit: Count? = none,
  item: Int? = none,               // The position of its items' entry.
  fields: Map<Text, Int> = Map(),  // The position of each field's entry.
}

internal fn Entry.size(self) -> Bound {
  if @limit is some(most) { :at_most(most) } else { :unbounded(@name.value) }
}

internal spec fn Entry.part(self, step: Step) -> Int? {
  match step {
    :item => @item
    :field(name) => @fields.get(name)
  }
}

type Entries = Map<List<Step>, Frozen<Entry>>

// It's shared, since each estimate keeps a copy. The first entry has all the inputs as its fields.
internal type Inputs { internal readonly entries: Frozen<Entries> }
  claim is_linked(@entries.value)

// Each entry can be reached from the first, so a search may stop where the entries do.
spec fn is_linked(entries: Entries) -> Bool {
  entries.position([]) == 0
    and (every path, _ in entries { path.size == 0 or entries.has(path[..path.size - 1]) })
    and (every i in 0..entries.size {
      if entries.entry_list()[i].value.item is some(item) { item > i } else { true }
    })
    and (every path, entry in entries { entry.name.value == name_of(path) })
    and every path, entry in entries {
      every step: Step { entry.part(step) == entries.position(path + [step]) }
    }
}

spec fn limit_in(entries: Entries, path: [Step]) -> Count? {
  if entries.get(path) is some(entry) { entry.limit } else { none }
}

internal spec fn Inputs.limit(self, path: [Step]) -> Count? { limit_in(@entries.value, path) }

internal spec fn Inputs.path(self, position: Int) -> [Step] {
  if 0 <= position < @entries.size { @entries.entry_list()[position].key } else { [] }
}

// What the limits mean: whether a value at `path`, and everything inside it, is within them.
internal spec fn Inputs.admits(self, path: [Step], value: Value) -> Bool {
  (if @limit(path) is some(most) { value.size <= most } else { true })
    and every held in value.parts { @admits(path + [held.step], held.value) }
}

spec data Steps { all: List<Step> }

// Whether a verdict asks for a limit that hasn't been declared.
internal spec fn Inputs.is_unlimited(self, verdict: Bound) -> Bool {
  any path: Steps {
    @limit(path.all) is none and verdict == :unbounded(name_of(path.all))
  }
}

proof fn unlimited_at(inputs: Inputs, path: Steps) {
  claim if inputs.limit(path.all) is none { inputs.is_unlimited(:unbounded(name_of(path.all))) }
}

internal spec fn Inputs.highest_rank(self, suspect: Bound) -> Int {
  if @is_unlimited(suspect) { suspected() } else { unlimited() }
}

// The rank of the limit that's found by following `route` on from `path`.
internal spec fn Inputs.rank(self, path: [Step], route: Route, suspect: Bound) -> Int {
  claim 0 <= result <= @highest_rank(suspect) by { unlimited_at(self, Steps { all: path }) }

  match route {
    :here => if @limit(path) is some(most) {
      most
    } else {
      rank(:unbounded(name_of(path)), suspect)
    }
    :inside(step, rest) => @rank(path + [step], rest, suspect)
  }
}

// The same, inside the input called `name`, where nothing has a limit.
internal spec fn undeclared_rank(name: Text, route: Route, suspect: Bound) -> Int {
  claim unlimited() <= result <= suspected()

  match route {
    :here => rank(:unbounded(name), suspect)
    :inside(step, rest) => undeclared_rank(extend_path(name, step), rest, suspect)
  }
}

internal fn Inputs.new() -> Inputs {
  claim every path: [Step] { result.limit(path) is none }
  claim every value: Value { result.admits([], value) } by { unlimited_admits(result, [], value) }

  var entries = Entries()
  entries[[]] = Frozen.of(Entry { name: Frozen.of("") })
  Inputs { entries: Frozen.of(entries) }
}

internal fn Inputs.entry(self, position: Int) -> read Entry { @entries.value_at(position).value }

// Returns the position of an input's entry.
internal fn Inputs.find(self, name: Str) -> Int? {
  claim result == @entries.position([:field(name)])

  @entry(0).fields.get(name)
}

// Sets the limit on the values along `path`, or removes it, and leaves all the others alone.
internal fn Inputs.set_limit(edit self, path: [Step], limit: Count?) {
  claim is_changed(old self, self, path, limit)

  @entries.edit_value((edit entries) => set_limit_in(edit entries, path, limit))
}

internal spec fn is_changed(before: Inputs, after: Inputs, path: [Step], limit: Count?) -> Bool {
  every other: [Step] {
    after.limit(other) == if other == path { limit } else { before.limit(other) }
  }
}

fn set_limit_in(edit entries: Entries, path: [Step], limit: Count?) {
  proved require is_linked(entries)
  claim is_linked(entries)
  claim every other: [Step] {
    limit_in(entries, other) == if other == path { limit } else { limit_in(old entries, other) }
  }

  for i, step in path {
    invariant is_linked(entries) and entries.has(path[..i])
    invariant every other: [Step] { limit_in(entries, other) == limit_in(old entries, other) }

    if not entries.has(path[..=i]) { add_entry(edit entries, path[..i], step) }
  }

  entries[path].edit_value((edit entry) => entry.limit = limit)
}

fn add_entry(edit entries: Entries, outer: [Step], step: Step) {
  proved require is_linked(entries) and entries.has(outer) and not entries.has(outer + [step])
  claim is_linked(entries) and entries.has(outer + [step])
  claim every other: [Step] { limit_in(entries, other) == limit_in(old entries, other) }

  position = entries.size
  name = Frozen.of(extend_path(entries[outer].name.value, step))
  entries[outer].edit_value((edit entry) => match step {
    :item => entry.item = position
    :field(field) => entry.fields[field] = position
  })

  entries[outer + [step]] = Frozen.of(Entry { name })
}

internal proof fn nothing_inside(inputs: Inputs, path: [Step], route: Route, suspect: Bound) {
  about inputs.rank(path, route, suspect)
  claim if not inputs.entries.has(path) {
    inputs.rank(path, route, suspect) == undeclared_rank(name_of(path), route, suspect)
  }

  if route is :inside(step, rest) { nothing_inside(inputs, path + [step], rest, suspect) }
}

internal proof fn no_fields(inputs: Inputs, at: Int, field: Text, route: Route, suspect: Bound) {
  require 0 <= at < inputs.entries.size, inputs.entry(at).fields.is_empty()
  claim inputs.rank(inputs.path(at), :inside(:field(field), route), suspect)
    == undeclared_rank(inputs.entry(at).name.value, :inside(:field(field), route), suspect)

  prove inputs.entry(at).part(:field(field)) is none
}

internal proof fn limits_hold(inputs: Inputs, path: [Step], value: Value, route: Route) {
  about inputs.admits(path, value), value.most(route)
  claim if inputs.admits(path, value) {
    covers(inputs.rank(path, route, nobody), value.most(route))
  }

  if route is :inside(step, rest) and inputs.admits(path, value) {
    prove every held in value.parts {
      held.step != step or covers(inputs.rank(path + [step], rest, nobody), held.value.most(rest))
    } by {
      limits_hold(inputs, path + [step], held.value, rest)
    }
  }
}

proof fn unlimited_admits(inputs: Inputs, path: [Step], value: Value) {
  require every _, entry in inputs.entries.value { entry.limit is none }
  claim inputs.admits(path, value)

  prove every held in value.parts { inputs.admits(path + [held.step], held.value) } by {
    unlimited_admits(inputs, path + [held.step], held.value)
  }
}

// A value that kept to the old limits and keeps to a new one is still admitted.
internal proof fn still_admitted(
  before: Inputs,
  after: Inputs,
  at: [Step],
  more: [Step],
  limit: Count?,
  value: Value,
) {
  require is_changed(before, after, at + more, limit), before.admits(at, value)
  require if limit is some(most) { value.largest(more) <= most } else { true }
  claim after.admits(at, value)

  decreases more.size

  prove every held in value.parts { after.admits(at + [held.step], held.value) } by {
    if more.size > 0 and held.step == more[0] {
      still_admitted(before, after, at + [held.step], more[1..], limit, held.value)
    } else {
      elsewhere_admitted(before, after, at + more, limit, at + [held.step], held.value)
    }
  }
}

proof fn elsewhere_admitted(
  before: Inputs,
  after: Inputs,
  path: [Step],
  limit: Count?,
  at: [Step],
  value: Value,
) {
  require is_changed(before, after, path, limit),
    before.admits(at, value),
    not at.is_prefix_of(path)
  claim after.admits(at, value)

  prove every held in value.parts { after.admits(at + [held.step], held.value) } by {
    elsewhere_admitted(before, after, path, limit, at + [held.step], held.value)
  }
}
