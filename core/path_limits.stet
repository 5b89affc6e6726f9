// A limit for each of some paths, kept as a tree so that it can be followed a step at a time.

import ./bound { Bound, Count }
import ./path { Step, extend_path, name_of }

// A path that has been declared, or that leads to one.
internal data Entry {
  name: Frozen<Text>,
  limit: Count? = none,
  item: Int? = none,               // The position of its items' entry.
  fields: Map<Text, Int> = Map(),  // The position of each field's entry.
}

internal fn Entry.size(self) -> Bound {
  if @limit is some(most) { :at_most(most) } else { :unbounded(@name.value) }
}

internal spec fn Entry.part(self, step: Step) -> Int? {
  match step {
    :item => @item
    :field(name) => @fields.get(name)
  }
}

type Entries = Map<List<Step>, Frozen<Entry>>

// It's shared, since each estimate keeps a copy. The first entry has all the inputs as its fields.
internal type PathLimits { internal readonly entries: Frozen<Entries> }
  claim is_linked(@entries.value)

// Each entry can be reached from the first, so a search may stop where the entries do.
spec fn is_linked(entries: Entries) -> Bool {
  entries.position([]) == 0
    and (every path, _ in entries { path.size == 0 or entries.has(path[..path.size - 1]) })
    and (every i in 0..entries.size {
      if entries.entry_list()[i].value.item is some(item) { item > i } else { true }
    })
    and (every path, entry in entries { entry.name.value == name_of(path) })
    and every path, entry in entries {
      every step: Step { entry.part(step) == entries.position(path + [step]) }
    }
}

spec fn limit_in(entries: Entries, path: [Step]) -> Count? {
  if entries.get(path) is some(entry) { entry.limit } else { none }
}

internal spec fn PathLimits.limit(self, path: [Step]) -> Count? { limit_in(@entries.value, path) }

internal spec fn PathLimits.path(self, position: Int) -> [Step] {
  if 0 <= position < @entries.size { @entries.entry_list()[position].key } else { [] }
}

internal fn PathLimits.new() -> PathLimits {
  claim every path: [Step] { result.limit(path) is none }

  var entries = Entries()
  entries[[]] = Frozen.of(Entry { name: Frozen.of("") })
  PathLimits { entries: Frozen.of(entries) }
}

internal fn PathLimits.entry(self, position: Int) -> read Entry {
  @entries.value_at(position).value
}

// Returns the position of an input's entry.
internal fn PathLimits.find(self, name: Str) -> Int? {
  claim result == @entries.position([:field(name)])

  @entry(0).fields.get(name)
}

// Sets the limit on the values along `path`, or removes it, and leaves all the others alone.
internal fn PathLimits.set_limit(edit self, path: [Step], limit: Count?) {
  claim @differs_only_at(old self, path, limit)

  @entries.edit_value((edit entries) => set_limit_in(edit entries, path, limit))
}

internal spec fn PathLimits.differs_only_at(
  self,
  before: PathLimits,
  path: [Step],
  limit: Count?,
) -> Bool {
  every other: [Step] {
    @limit(other) == if other == path { limit } else { before.limit(other) }
  }
}

fn set_limit_in(edit entries: Entries, path: [Step], limit: Count?) {
  proved require is_linked(entries)
  claim is_linked(entries)
  claim every other: [Step] {
    limit_in(entries, other) == if other == path { limit } else { limit_in(old entries, other) }
  }

  for i, step in path {
    invariant is_linked(entries) and entries.has(path[..i])
    invariant every other: [Step] { limit_in(entries, other) == limit_in(old entries, other) }

    if not entries.has(path[..=i]) { add_entry(edit entries, path[..i], step) }
  }

  entries[path].edit_value((edit entry) => entry.limit = limit)
}

fn add_entry(edit entries: Entries, outer: [Step], step: Step) {
  proved require is_linked(entries) and entries.has(outer) and not entries.has(outer + [step])
  claim is_linked(entries) and entries.has(outer + [step])
  claim every other: [Step] { limit_in(entries, other) == limit_in(old entries, other) }

  position = entries.size
  name = Frozen.of(extend_path(entries[outer].name.value, step))
  entries[outer].edit_value((edit entry) => match step {
    :item => entry.item = position
    :field(field) => entry.fields[field] = position
  })

  entries[outer + [step]] = Frozen.of(Entry { name })
}
