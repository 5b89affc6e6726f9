// Bounds a value, and every value inside it, by one measure: their sizes, totals or magnitudes.
//
// An Extent refers to the host's declared records, and doesn't copy their fields. So choosing
// between two inputs takes no longer if they have thousands of fields. It refers to their declared
// items too, so using an input takes no longer if a limit is declared a hundred lists inside it.

part extent/declared, extent/join

import ./bound { Bound, Count, Measure }
import ./inputs {
  Inputs, declared_part, no_fields, nothing_inside, undeclared_part, undeclared_rank,
  under_enclosing_limit,
}
import ./path { Step, extend_path }
import ./rank { Route, agrees, rank, suspected, unlimited }

// Covers a value's items or its fields all alike, and everything inside them.
type Rest =
  | all(Bound)
  | undeclared(Measure, Frozen<Text>)  // They belong to the input at this path, and have no limits.

// Items and Fields each have a way to say "any of these declared entries", by their positions in
// the measure's limits. They differ in whether those entries can be joined ahead of time.
//
// A list has one kind of item, so many lists can be joined into one listed Extent, which takes time
// for each level of the deepest. A few are quicker to keep apart. So only `:declared` has a cap.
type Items =
  | listed(Frozen<Extent>)  // It's shared, since each use of a name copies its Extent.
  | unlisted(Rest)
  | declared(List<Int>, Bound)  // Any of those entries, or `Extent.uniform` of that bound.

// Each join of declared items compares all their positions, pair by pair. Up to about this many,
// that's as quick as joining a shallow listed Extent, and at 64 it takes three times as long. The
// exact number changes no bound, but it can change which of two unlimited inputs a verdict names.
const max_declared = 8

// Joining records ahead of time would take time for each of their fields, though a rule may read
// only one. So any number of them are kept apart, in a Set, until a rule names a field.
type Fields {
  records: Set<Int> = Set(),  // They may be the fields of any of these entries.
  rest: Rest,                 // Otherwise this covers them.
}

internal type Extent { internal readonly bound: Bound, items: Items, fields: Fields }

// The rank of the largest size, total or magnitude that may be found along a route.
internal spec fn Extent.rank(
  self,
  inputs: Inputs,
  measure: Measure,
  route: Route,
  suspect: Bound,
) -> Int {
  claim 0 <= result <= suspected()

  match route {
    :here => rank(@bound, suspect)
    :inside(:item, rest) => @items.rank(inputs, measure, rest, suspect)
    :inside(:field(name), rest) => @fields.rank(inputs, measure, name, rest, suspect)
  }
}

spec fn Items.rank(self, inputs: Inputs, measure: Measure, route: Route, suspect: Bound) -> Int {
  claim 0 <= result <= suspected()

  match self {
    :listed(item) => item.rank(inputs, measure, route, suspect)
    :unlisted(rest) => rest.rank(:item, route, suspect)
    :declared(positions, uniform) =>
      max(rank(uniform, suspect), inputs_rank(inputs, measure, positions, route, suspect))
  }
}

spec fn Fields.rank(
  self,
  inputs: Inputs,
  measure: Measure,
  name: Text,
  route: Route,
  suspect: Bound,
) -> Int {
  max(
    @rest.rank(:field(name), route, suspect),
    records_rank(@records, inputs, measure, :inside(:field(name), route), suspect),
  )
}

spec fn Rest.rank(self, step: Step, route: Route, suspect: Bound) -> Int {
  match self {
    :all(bound) => rank(bound, suspect)
    :undeclared(measure, input) =>
      undeclared_rank(measure, input.value, :inside(step, route), suspect)
  }
}

spec fn records_rank(
  records: Set<Int>,
  inputs: Inputs,
  measure: Measure,
  route: Route,
  suspect: Bound,
) -> Int {
  claim 0 <= result <= suspected()
  claim every record in records { inputs.rank_at(measure, record, route, suspect) <= result }

  claim result == 0
    or any record in records { inputs.rank_at(measure, record, route, suspect) == result }

  var most = 0
  for record in records {
    most = max(most, inputs.rank_at(measure, record, route, suspect))
  }

  most
}

// The rank of the largest limit along a route, in any of the inputs at `positions`.
spec fn inputs_rank(
  inputs: Inputs,
  measure: Measure,
  positions: [Int],
  route: Route,
  suspect: Bound,
) -> Int {
  claim 0 <= result <= suspected()
  claim every at in positions { inputs.rank_at(measure, at, route, suspect) <= result }
  claim result == 0 or any at in positions { inputs.rank_at(measure, at, route, suspect) == result }

  last = positions.last() else return 0
  max(
    inputs_rank(inputs, measure, positions[..positions.size - 1], route, suspect),
    inputs.rank_at(measure, last, route, suspect),
  )
}

// Nothing in the value, at any depth, is larger than `bound`.
internal fn Extent.uniform(bound: Bound) -> Extent {
  claim every inputs: Inputs, measure: Measure, route: Route, suspect: Bound {
    result.rank(inputs, measure, route, suspect) == rank(bound, suspect)
  }

  Extent.around(bound, bound)
}

// The value has one bound, and everything inside it has another.
internal fn Extent.around(bound: Bound, inside: Bound) -> Extent {
  claim every inputs: Inputs, measure: Measure, route: Route, suspect: Bound {
    result.rank(inputs, measure, route, suspect)
      == rank(if route is :here { bound } else { inside }, suspect)
  }

  Extent { bound, items: :unlisted(:all(inside)), fields: Fields { rest: :all(inside) } }
}

internal fn Extent.list(bound: Bound, take item: Extent) -> Extent {
  claim result.bound == bound
  claim every inputs: Inputs, measure: Measure, step: Step, route: Route, suspect: Bound {
    result.rank(inputs, measure, :inside(step, route), suspect)
      == if step is :item { (old item).rank(inputs, measure, route, suspect) } else { 0 }
  }

  Extent { bound, items: :listed(Frozen.of(item)), fields: Fields { rest: :all(:at_most(0)) } }
}

fn Rest.extent(self, step: Step) -> Extent {
  match self {
    :all(bound) => Extent.uniform(bound)
    :undeclared(measure, input) => Extent.undeclared(measure, extend_path(input.value, step))
  }
}

fn Items.extent(self, inputs: Inputs, measure: Measure) -> Extent {
  claim every route: Route, suspect: Bound {
    agrees(result.rank(inputs, measure, route, suspect), @rank(inputs, measure, route, suspect))
  }

  claim result.items.depth(inputs, measure) <= max(@depth(inputs, measure) - 1, 0)

  match self {
    :listed(extent) => extent.value
    :unlisted(rest) => rest.extent(:item)
    :declared(positions, uniform) => Extent.input(inputs, measure, positions, uniform)
  }
}

internal fn Extent.item(self, inputs: Inputs, measure: Measure) -> Extent {
  claim every route: Route, suspect: Bound {
    agrees(
      result.rank(inputs, measure, route, suspect),
      @rank(inputs, measure, :inside(:item, route), suspect),
    )
  }

  @items.extent(inputs, measure)
}

internal fn Extent.field(self, inputs: Inputs, measure: Measure, name: Str) -> Extent {
  claim every route: Route, suspect: Bound {
    agrees(
      result.rank(inputs, measure, route, suspect),
      @rank(inputs, measure, :inside(:field(name), route), suspect),
    )
  }

  @fields.extent(inputs, measure, name)
}
