// What's known about the size of a value, and of every value inside it.
//
// An Extent refers to the host's declared records, and doesn't copy their fields. So choosing
// between two inputs takes no longer if they have thousands of fields.

import ./bound { Bound }
import ./inputs { Inputs, no_fields, undeclared_rank }
import ./path { Step, extend_path }
import ./rank { Route, agrees, rank, suspected, unlimited }

// Covers a value's items or its fields all alike, and everything inside them.
type Rest =
  | all(Bound)
  | undeclared(Frozen<Text>)  // They belong to the input at this path, and have no limits.

type Items =
  | listed(Frozen<Extent>)  // It's shared, since each use of a name copies its Extent.
  | unlisted(Rest)

internal type Extent {
  internal readonly size: Bound,
  items: Items,
  fields: Rest,
  // Its fields may also be those of the Inputs' entries at these positions.
  records: Set<Int> = Set(),
}

// The rank of the largest size that may be found along a route.
internal spec fn Extent.rank(self, inputs: Inputs, route: Route, suspect: Bound) -> Int {
  claim 0 <= result <= suspected()

  match route {
    :here => rank(@size, suspect)
    :inside(:item, rest) => @items.rank(inputs, rest, suspect)
    :inside(step, rest) =>
      max(@fields.rank(step, rest, suspect), records_rank(@records, inputs, route, suspect))
  }
}

spec fn Items.rank(self, inputs: Inputs, route: Route, suspect: Bound) -> Int {
  claim 0 <= result <= suspected()

  match self {
    :listed(item) => item.rank(inputs, route, suspect)
    :unlisted(rest) => rest.rank(:item, route, suspect)
  }
}

spec fn Rest.rank(self, step: Step, route: Route, suspect: Bound) -> Int {
  match self {
    :all(bound) => rank(bound, suspect)
    :undeclared(input) => undeclared_rank(input.value, :inside(step, route), suspect)
  }
}

spec fn records_rank(records: Set<Int>, inputs: Inputs, route: Route, suspect: Bound) -> Int {
  claim 0 <= result <= suspected()
  claim every record in records {
    inputs.rank(inputs.sizes.path(record), route, suspect) <= result
  }

  claim result == 0 or any record in records {
    inputs.rank(inputs.sizes.path(record), route, suspect) == result
  }

  var most = 0
  for record in records {
    most = max(most, inputs.rank(inputs.sizes.path(record), route, suspect))
  }

  most
}

// Nothing in the value, at any depth, is larger than `bound`.
internal fn Extent.uniform(bound: Bound) -> Extent {
  claim every inputs: Inputs, route: Route, suspect: Bound {
    result.rank(inputs, route, suspect) == rank(bound, suspect)
  }

  Extent { size: bound, items: :unlisted(:all(bound)), fields: :all(bound) }
}

// The value is the input at `input`, and nothing is known about it.
internal fn Extent.undeclared(take input: Text) -> Extent {
  claim every inputs: Inputs, route: Route, suspect: Bound {
    result.rank(inputs, route, suspect) == undeclared_rank(old input, route, suspect)
  }

  name = Frozen.of(input)
  Extent {
    size: :unbounded(name.value),
    items: :unlisted(:undeclared(name)),
    fields: :undeclared(name),
  }
}

// The rank of the largest limit along a route, in any of the inputs at `positions`.
spec fn inputs_rank(inputs: Inputs, positions: [Int], route: Route, suspect: Bound) -> Int {
  claim 0 <= result <= suspected()
  claim every at in positions { inputs.rank(inputs.sizes.path(at), route, suspect) <= result }
  claim result == 0
    or any at in positions { inputs.rank(inputs.sizes.path(at), route, suspect) == result }

  last = positions.last() else return 0
  max(
    inputs_rank(inputs, positions[..positions.size - 1], route, suspect),
    inputs.rank(inputs.sizes.path(last), route, suspect),
  )
}

// The value is any of the inputs whose entries are at `positions`. They're joined a level at a
// time, which is much quicker than making an Extent for each.
internal fn Extent.input(inputs: Inputs, positions: [Int]) -> Extent {
  claim every route: Route, suspect: Bound {
    agrees(result.rank(inputs, route, suspect), inputs_rank(inputs, positions, route, suspect))
  }

  claim terminates

  // Each entry comes after the one that leads to it.
  decreases (inputs.sizes.entries.size - (positions.first() else inputs.sizes.entries.size), 1)

  if positions.is_empty() { return Extent.uniform(:at_most(0)) }

  size = largest_size(inputs, positions)
  items = Items.input(inputs, positions)
  if positions.first_where(at => inputs.sizes.entry(at).fields.is_empty()) is some(bare) {
    extent = Extent { size, items, fields: :undeclared(inputs.sizes.entry(bare).name) }

    // A field that one of the inputs doesn't declare has no limit, whatever the others say.
    prove every field: Text, route: Route, suspect: Bound {
      agrees(
        extent.rank(inputs, :inside(:field(field), route), suspect),
        inputs_rank(inputs, positions, :inside(:field(field), route), suspect),
      )
    } by {
      no_fields(inputs, bare, field, route, suspect)
    }

    // The items agree too, so every route that goes inside the value does.
    prove every step: Step, route: Route, suspect: Bound {
      agrees(
        extent.rank(inputs, :inside(step, route), suspect),
        inputs_rank(inputs, positions, :inside(step, route), suspect),
      )
    } by {
      cases step
    }

    prove every route: Route, suspect: Bound {
      agrees(extent.rank(inputs, route, suspect), inputs_rank(inputs, positions, route, suspect))
    } by {
      if route is :inside(step, rest) {
        prove agrees(
          extent.rank(inputs, :inside(step, rest), suspect),
          inputs_rank(inputs, positions, :inside(step, rest), suspect),
        )
      } else {
        // That leaves its own size.
        prove agrees(rank(extent.size, suspect), inputs_rank(inputs, positions, :here, suspect))
      }
    }

    return extent
  }

  records = Set.of(positions)
  prove every route: Route, suspect: Bound {
    records_rank(records, inputs, route, suspect) == inputs_rank(inputs, positions, route, suspect)
  }

  Extent { size, items, fields: :all(:at_most(0)), records }
}

fn largest_size(inputs: Inputs, positions: [Int]) -> Bound {
  claim every suspect: Bound {
    agrees(rank(result, suspect), inputs_rank(inputs, positions, :here, suspect))
  }

  var size: Bound = :at_most(0)
  for i, at in positions {
    invariant every suspect: Bound {
      agrees(rank(size, suspect), inputs_rank(inputs, positions[..i], :here, suspect))
    }

    size = size.larger(inputs.bound(:size, at))
  }

  size
}

fn Items.input(inputs: Inputs, positions: [Int]) -> Items {
  require not positions.is_empty()
  claim every route: Route, suspect: Bound {
    agrees(
      result.rank(inputs, route, suspect),
      inputs_rank(inputs, positions, :inside(:item, route), suspect),
    )
  }

  claim terminates
  decreases (inputs.sizes.entries.size - positions[0], 0)

  var items = List<Int>()
  for i, at in positions {
    invariant items.size == i
    invariant if i > 0 { items[0] > positions[0] }
    invariant every j in 0..i {
      inputs.sizes.path(items[j]) == inputs.sizes.path(positions[j]) + [:item]
    }

    entry = inputs.sizes.entry(at)
    items.push(entry.item else return :unlisted(:undeclared(entry.name)))
  }

  prove every route: Route, suspect: Bound {
    inputs_rank(inputs, items, route, suspect)
      == inputs_rank(inputs, positions, :inside(:item, route), suspect)
  }

  // allow(deep-input): it goes as deep as the host's paths, whatever the rule is.
  :listed(Frozen.of(Extent.input(inputs, items)))
}

internal fn Extent.list(size: Bound, item: Extent) -> Extent {
  claim result.size == size
  claim every inputs: Inputs, step: Step, route: Route, suspect: Bound {
    result.rank(inputs, :inside(step, route), suspect)
      == if step is :item { item.rank(inputs, route, suspect) } else { 0 }
  }

  Extent { size, items: :listed(Frozen.of(item)), fields: :all(:at_most(0)) }
}

fn Rest.extent(self, step: Step) -> Extent {
  match self {
    :all(bound) => Extent.uniform(bound)
    :undeclared(input) => Extent.undeclared(extend_path(input.value, step))
  }
}

internal fn Extent.item(self) -> Extent {
  claim every inputs: Inputs, route: Route, suspect: Bound {
    result.rank(inputs, route, suspect) == @rank(inputs, :inside(:item, route), suspect)
  }

  match @items {
    :listed(extent) => extent.value
    :unlisted(rest) => rest.extent(:item)
  }
}

internal fn Extent.field(self, inputs: Inputs, name: Str) -> Extent {
  claim every route: Route, suspect: Bound {
    agrees(
      result.rank(inputs, route, suspect),
      @rank(inputs, :inside(:field(name), route), suspect),
    )
  }

  :all(bound) = @fields else return @fields.extent(:field(name))
  var positions = List<Int>()
  for record in @records {
    invariant every done in @records {
      _rest.has(done) or any at in positions {
        inputs.sizes.path(at) == inputs.sizes.path(done) + [:field(name)]
      }
    }

    invariant every at in positions {
      any done in @records {
        inputs.sizes.path(at) == inputs.sizes.path(done) + [:field(name)]
      }
    }

    entry = inputs.sizes.entry(record)
    position = entry.fields.get(name)
      else return Extent.undeclared(extend_path(entry.name.value, :field(name)))
    positions.push(position)
  }

  prove every route: Route, suspect: Bound {
    inputs_rank(inputs, positions, route, suspect)
      == records_rank(@records, inputs, :inside(:field(name), route), suspect)
  }

  Extent.uniform(bound).either(Extent.input(inputs, positions))
}

// Returns an Extent for a value that may have either this Extent or the other.
internal fn Extent.either(take self, other: Extent) -> Extent {
  claim every inputs: Inputs, route: Route, suspect: Bound {
    agrees(
      result.rank(inputs, route, suspect),
      max((old self).rank(inputs, route, suspect), other.rank(inputs, route, suspect)),
    )
  }

  claim terminates
  decreases (@items.depth() + other.items.depth(), 1)

  Extent {
    size: @size.larger(other.size),
    // allow(deep-input): an Extent is as deep as the host's paths and `max_list_nesting` allow.
    items: @items.either(other.items),
    fields: @fields.either(other.fields),
    records: @records.union(other.records),
  }
}

// It takes `self`, so that joining a long list's items doesn't copy all that's joined so far.
fn Items.either(take self, other: Items) -> Items {
  claim every inputs: Inputs, route: Route, suspect: Bound {
    agrees(
      result.rank(inputs, route, suspect),
      max((old self).rank(inputs, route, suspect), other.rank(inputs, route, suspect)),
    )
  }

  decreases (@depth() + other.depth(), 0)

  match take self {
    :unlisted(a) => match (a, other) {
      (_, :unlisted(b)) => :unlisted(a.either(b))
      // Stopping here keeps an Extent from listing records at each level of a deep list.
      (:undeclared(_), _) => :unlisted(a)
      (:all(bound), :listed(b)) => :listed(Frozen.of(Extent.uniform(bound).either(b.value)))
    }
    :listed(a) => match other {
      :unlisted(:undeclared(_)) => other
      :unlisted(:all(bound)) => :listed(Frozen.of(a.into_owned().either(Extent.uniform(bound))))
      :listed(b) => :listed(Frozen.of(a.into_owned().either(b.value)))
    }
  }
}

spec fn Items.depth(self) -> Int {
  claim result >= 0

  if self is :listed(item) { 1 + item.items.depth() } else { 0 }
}

fn Rest.either(self, other: Rest) -> Rest {
  match (self, other) {
    (:all(a), :all(b)) => :all(a.larger(b))
    (:undeclared(_), _) => self
    (_, :undeclared(_)) => other
  }
}
