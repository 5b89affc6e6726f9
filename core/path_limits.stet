// A limit for each of some paths, kept as a tree so that it can be followed a step at a time.

import ./bound { Count }
import ./path { Step, extend_path, name_of }

// A path that has been declared, or that leads to one.
internal data Entry {
  name: Frozen<Text>,
  limit: Count? = none,
  outer: Int = 0,                  // The position of the entry that leads to it.
  item: Int? = none,               // The position of its items' entry.
  fields: Map<Text, Int> = Map(),  // The position of each field's entry.
}

internal spec fn Entry.part(self, step: Step) -> Int? {
  match step {
    :item => @item
    :field(name) => @fields.get(name)
  }
}

type Entries = Map<List<Step>, Frozen<Entry>>

// It's shared, since each estimate keeps a copy. The first entry has all the inputs as its fields.
internal type PathLimits { internal readonly entries: Frozen<Entries> }
  claim is_linked(@entries.value)

// Each entry can be reached from the first, so a search may stop where the entries do.
spec fn is_linked(entries: Entries) -> Bool {
  entries.position([]) == 0
    and (every path, _ in entries { path.size == 0 or entries.has(path[..path.size - 1]) })
    and (every i in 0..entries.size {
      every step: Step {
        if entries.entry_list()[i].value.part(step) is some(part) { part > i } else { true }
      }
    })
    and (every path, entry in entries {
      path.size == 0 or entries.position(path[..path.size - 1]) == entry.outer
    })
    and (every path, entry in entries { entry.name.value == name_of(path) })
    and every path, entry in entries {
      every step: Step { entry.part(step) == entries.position(path + [step]) }
    }
}

spec fn limit_in(entries: Entries, path: [Step]) -> Count? {
  if entries.get(path) is some(entry) { entry.limit } else { none }
}

internal spec fn PathLimits.limit(self, path: [Step]) -> Count? { limit_in(@entries.value, path) }

internal spec fn PathLimits.path(self, position: Int) -> [Step] {
  if 0 <= position < @entries.size { @entries.entry_list()[position].key } else { [] }
}

// This is only here to show that following a path's items ends.
internal spec fn PathLimits.entries_from(self, path: [Step]) -> Int {
  @entries.size - (@entries.position(path) else @entries.size)
}

internal fn PathLimits.new() -> PathLimits {
  claim every path: [Step] {
    result.limit(path) is none and result.entries.has(path) == (path.size == 0)
  }

  var entries = Entries()
  entries[[]] = Frozen.of(Entry { name: Frozen.of("") })
  PathLimits { entries: Frozen.of(entries) }
}

internal fn PathLimits.entry(self, position: Int) -> read Entry {
  @entries.value_at(position).value
}

// Returns the position of an input's entry.
internal fn PathLimits.find(self, name: Str) -> Int? {
  claim result == @entries.position([:field(name)])

  @entry(0).fields.get(name)
}

internal fn PathLimits.has_items(self, path: [Step]) -> Bool {
  claim result == @entries.has(path + [:item])

  @entries.get(path) is some(entry) and entry.item is not none
}

internal fn PathLimits.has_fields(self, path: [Step]) -> Bool {
  claim result == any name: Text { @entries.has(path + [:field(name)]) }

  entry = @entries.get(path) else return false
  prove every name, part in entry.fields {
    entry.part(:field(name)) == part and @entries.has(path + [:field(name)])
  }

  not entry.fields.is_empty()
}

// Returns the positions of the entries that are one step inside an entry.
internal fn PathLimits.parts(self, at: Int) -> List<Int> {
  proved require 0 <= at < @entries.size
  claim every part in result { at < part < @entries.size }
  claim every step: Step {
    if @entry(at).part(step) is some(part) { result.has(part) }
  }

  entry = @entry(at)
  prove every name, part in entry.fields { entry.part(:field(name)) == part }
  prove entry.part(:item) == entry.item
  var parts = entry.fields.values()
  if entry.item is some(item) { parts.push(item) }
  parts
}

// The smallest limit on a path, or on one that leads to it.
internal spec fn PathLimits.enclosing_limit(self, path: [Step]) -> Count? {
  if path.size == 0 {
    none
  } else {
    lesser(@enclosing_limit(path[..path.size - 1]), @limit(path))
  }
}

internal fn lesser(a: Count?, b: Count?) -> Count? {
  if a is some(first) and b is some(second) { min(first, second) } else { a else b }
}

// Sets the limit on the values along `path`, or removes it, and leaves all the others alone.
internal fn PathLimits.set_limit(edit self, path: [Step], limit: Count?) {
  claim @differs_only_at(old self, path, limit)
  claim keeps_positions(old @entries.value, @entries.value)

  @entries.edit_value((edit entries) => set_limit_in(edit entries, path, limit))
}

internal spec fn PathLimits.differs_only_at(
  self,
  before: PathLimits,
  path: [Step],
  limit: Count?,
) -> Bool {
  every other: [Step] {
    @limit(other) == (if other == path { limit } else { before.limit(other) })
      and @entries.has(other) == (before.entries.has(other) or other.is_prefix_of(path))
  }
}

spec fn keeps_positions(before: Entries, after: Entries) -> Bool {
  before.size <= after.size and every path: [Step] {
    if before.has(path) { after.position(path) == before.position(path) }
  }
}

fn set_limit_in(edit entries: Entries, path: [Step], limit: Count?) {
  proved require is_linked(entries)
  claim is_linked(entries) and keeps_positions(old entries, entries)
  claim every other: [Step] {
    limit_in(entries, other) == if other == path { limit } else { limit_in(old entries, other) }
  }

  claim every other: [Step] {
    entries.has(other) == ((old entries).has(other) or other.is_prefix_of(path))
  }

  for i, step in path {
    invariant is_linked(entries) and entries.has(path[..i])
    invariant keeps_positions(old entries, entries)
    invariant every other: [Step] { limit_in(entries, other) == limit_in(old entries, other) }
    invariant every other: [Step] {
      entries.has(other) == ((old entries).has(other) or other.is_prefix_of(path[..i]))
    }

    if not entries.has(path[..=i]) { add_entry(edit entries, path[..i], step) }
  }

  entries[path].edit_value((edit entry) => entry.limit = limit)
}

fn add_entry(edit entries: Entries, outer: [Step], step: Step) {
  proved require is_linked(entries) and entries.has(outer) and not entries.has(outer + [step])
  claim is_linked(entries) and entries.has(outer + [step])
  claim keeps_positions(old entries, entries)
  claim every other: [Step] { limit_in(entries, other) == limit_in(old entries, other) }
  claim every other: [Step] {
    entries.has(other) == ((old entries).has(other) or other == outer + [step])
  }

  position = entries.size
  name = Frozen.of(extend_path(entries[outer].name.value, step))
  entries[outer].edit_value((edit entry) => match step {
    :item => entry.item = position
    :field(field) => entry.fields[field] = position
  })

  at = entries.position(outer) else panic("a path is added after the one that leads to it")
  entries[outer + [step]] = Frozen.of(Entry { name, outer: at })
}

internal proof fn one_step_on(limits: PathLimits, path: [Step], step: Step) {
  claim limits.entries.position(path + [step])
    == if limits.entries.position(path) is some(at) { limits.entry(at).part(step) } else { none }
}

internal proof fn has_way_to(limits: PathLimits, path: [Step], outer: [Step]) {
  claim if limits.entries.has(path) and outer.is_prefix_of(path) { limits.entries.has(outer) }
  decreases path.size

  if path.size > outer.size { has_way_to(limits, path[..path.size - 1], outer) }
}
