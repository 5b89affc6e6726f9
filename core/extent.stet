// Bounds a value, and every value inside it, by one measure: their sizes, totals or magnitudes.
//
// An Extent refers to the host's declared records, and doesn't copy their fields. So choosing
// between two inputs takes no longer if they have thousands of fields. It refers to their declared
// items too, so using an input takes no longer if a limit is declared a hundred lists inside it.

import ./bound { Bound, Count, Measure }
import ./inputs {
  Inputs, declared_part, no_fields, nothing_inside, undeclared_part, undeclared_rank, under_ceiling,
}
import ./path { Step, extend_path }
import ./rank { Route, agrees, rank, suspected, unlimited }

// Covers a value's items or its fields all alike, and everything inside them.
type Rest =
  | all(Bound)
  | undeclared(Measure, Frozen<Text>)  // They belong to the input at this path, and have no limits.

type Items =
  | listed(Frozen<Extent>)  // It's shared, since each use of a name copies its Extent.
  | unlisted(Rest)
  // They're those of the measure's entries at these positions, or have nothing over the bound.
  | declared(List<Int>, Bound)

// Each use of declared items goes through their positions, so more than this are joined and listed.
const max_declared = 8

internal type Extent {
  internal readonly bound: Bound,
  items: Items,
  fields: Rest,
  // Its fields may also be those of the measure's entries at these positions.
  records: Set<Int> = Set(),
}

// The rank of the largest size that may be found along a route.
internal spec fn Extent.rank(
  self,
  inputs: Inputs,
  measure: Measure,
  route: Route,
  suspect: Bound,
) -> Int {
  claim 0 <= result <= suspected()

  match route {
    :here => rank(@bound, suspect)
    :inside(:item, rest) => @items.rank(inputs, measure, rest, suspect)
    :inside(step, rest) => max(
      @fields.rank(step, rest, suspect),
      records_rank(@records, inputs, measure, route, suspect),
    )
  }
}

spec fn Items.rank(self, inputs: Inputs, measure: Measure, route: Route, suspect: Bound) -> Int {
  claim 0 <= result <= suspected()

  match self {
    :listed(item) => item.rank(inputs, measure, route, suspect)
    :unlisted(rest) => rest.rank(:item, route, suspect)
    :declared(positions, most) =>
      max(rank(most, suspect), inputs_rank(inputs, measure, positions, route, suspect))
  }
}

spec fn Rest.rank(self, step: Step, route: Route, suspect: Bound) -> Int {
  match self {
    :all(bound) => rank(bound, suspect)
    :undeclared(measure, input) =>
      undeclared_rank(measure, input.value, :inside(step, route), suspect)
  }
}

spec fn records_rank(
  records: Set<Int>,
  inputs: Inputs,
  measure: Measure,
  route: Route,
  suspect: Bound,
) -> Int {
  claim 0 <= result <= suspected()
  claim every record in records { inputs.rank_at(measure, record, route, suspect) <= result }

  claim result == 0
    or any record in records { inputs.rank_at(measure, record, route, suspect) == result }

  var most = 0
  for record in records {
    most = max(most, inputs.rank_at(measure, record, route, suspect))
  }

  most
}

// Nothing in the value, at any depth, is larger than `bound`.
internal fn Extent.uniform(bound: Bound) -> Extent {
  claim every inputs: Inputs, measure: Measure, route: Route, suspect: Bound {
    result.rank(inputs, measure, route, suspect) == rank(bound, suspect)
  }

  Extent.around(bound, bound)
}

// The value has one bound, and everything inside it has another.
internal fn Extent.around(bound: Bound, inside: Bound) -> Extent {
  claim every inputs: Inputs, measure: Measure, route: Route, suspect: Bound {
    result.rank(inputs, measure, route, suspect)
      == rank(if route is :here { bound } else { inside }, suspect)
  }

  Extent { bound, items: :unlisted(:all(inside)), fields: :all(inside) }
}

// The value is the input at `input`, and nothing is known about it.
fn Extent.undeclared(its_measure: Measure, take input: Text) -> Extent {
  claim every inputs: Inputs, measure: Measure, route: Route, suspect: Bound {
    result.rank(inputs, measure, route, suspect)
      == undeclared_rank(its_measure, old input, route, suspect)
  }

  name = Frozen.of(input)
  Extent {
    bound: its_measure.unbounded(name.value),
    items: :unlisted(:undeclared(its_measure, name)),
    fields: :undeclared(its_measure, name),
  }
}

// The rank of the largest limit along a route, in any of the inputs at `positions`.
spec fn inputs_rank(
  inputs: Inputs,
  measure: Measure,
  positions: [Int],
  route: Route,
  suspect: Bound,
) -> Int {
  claim 0 <= result <= suspected()
  claim every at in positions { inputs.rank_at(measure, at, route, suspect) <= result }
  claim result == 0 or any at in positions { inputs.rank_at(measure, at, route, suspect) == result }

  last = positions.last() else return 0
  max(
    inputs_rank(inputs, measure, positions[..positions.size - 1], route, suspect),
    inputs.rank_at(measure, last, route, suspect),
  )
}

// The value is any of the inputs whose entries are at `positions`, or has nothing in it that's over
// `most`. They're joined a level at a time, which is much quicker than making an Extent for each.
fn Extent.input(inputs: Inputs, measure: Measure, positions: [Int], most: Bound) -> Extent {
  claim every route: Route, suspect: Bound {
    agrees(
      result.rank(inputs, measure, route, suspect),
      max(rank(most, suspect), inputs_rank(inputs, measure, positions, route, suspect)),
    )
  }

  claim result.items.depth(inputs, measure) <= entries_left(inputs, measure, positions)
  claim terminates

  decreases (entries_left(inputs, measure, positions), 1)

  if positions.is_empty() { return Extent.uniform(most) }

  bound = largest_bound(inputs, measure, positions, most)
  (fields, records) = input_fields(inputs, measure, positions, most)
  extent = Extent { bound, items: Items.input(inputs, measure, positions, most), fields, records }

  // Each kind of route is covered by one of those three.
  prove every route: Route, suspect: Bound {
    agrees(
      extent.rank(inputs, measure, route, suspect),
      max(rank(most, suspect), inputs_rank(inputs, measure, positions, route, suspect)),
    )
  } by {
    if route is :inside(:field(field), rest) {
      prove agrees(
        extent.rank(inputs, measure, :inside(:field(field), rest), suspect),
        max(
          rank(most, suspect),
          inputs_rank(inputs, measure, positions, :inside(:field(field), rest), suspect),
        ),
      )
    } else if route is :inside(:item, rest) {
      prove agrees(
        extent.items.rank(inputs, measure, rest, suspect),
        max(
          rank(most, suspect),
          inputs_rank(inputs, measure, positions, :inside(:item, rest), suspect),
        ),
      )
    }
  }

  extent
}

// This falls at each level, since each entry comes after the one that leads to it.
spec fn entries_left(inputs: Inputs, measure: Measure, positions: [Int]) -> Int {
  if positions.min() is some(first) {
    max(inputs.limits(measure).entries.size - first, 0)
  } else {
    0
  }
}

fn largest_bound(inputs: Inputs, measure: Measure, positions: [Int], most: Bound) -> Bound {
  claim every suspect: Bound {
    agrees(
      rank(result, suspect),
      max(rank(most, suspect), inputs_rank(inputs, measure, positions, :here, suspect)),
    )
  }

  var bound = most
  for i, at in positions {
    invariant every suspect: Bound {
      agrees(
        rank(bound, suspect),
        max(rank(most, suspect), inputs_rank(inputs, measure, positions[..i], :here, suspect)),
      )
    }

    // Nothing is larger, and stopping saves copying the other inputs' names.
    if bound.exceeds(:too_large) { return bound }

    next = inputs.bound(measure, at)
    if next.exceeds(bound) { bound = next }
  }

  bound
}

// Returns what covers the fields of the inputs that declare none, and the positions of the others.
fn input_fields(
  inputs: Inputs,
  measure: Measure,
  positions: [Int],
  at_least: Bound,
) -> (Rest, Set<Int>) {
  claim every field: Text, route: Route, suspect: Bound {
    agrees(
      max(
        result.0.rank(:field(field), route, suspect),
        records_rank(result.1, inputs, measure, :inside(:field(field), route), suspect),
      ),
      max(
        rank(at_least, suspect),
        inputs_rank(inputs, measure, positions, :inside(:field(field), route), suspect),
      ),
    )
  }

  var most = at_least, records = List<Int>()
  for i, at in positions {
    invariant every field: Text, route: Route, suspect: Bound {
      max(
        rank(most, suspect),
        inputs_rank(inputs, measure, records, :inside(:field(field), route), suspect),
      )
        == max(
          rank(at_least, suspect),
          inputs_rank(inputs, measure, positions[..i], :inside(:field(field), route), suspect),
        )
    }

    entry = inputs.limits(measure).entry(at)
    if not entry.fields.is_empty() {
      records.push(at)
      continue
    }

    proof no_fields(inputs, measure, at)

    // A field that has no limit in one of the inputs has none, whatever the others say.
    ceiling = inputs.ceiling_at(measure, at) else return (:undeclared(measure, entry.name), Set())
    most = most.larger(:at_most(ceiling))
  }

  (:all(most), Set.of(records))
}

fn Items.input(inputs: Inputs, measure: Measure, positions: [Int], at_least: Bound) -> Items {
  claim every route: Route, suspect: Bound {
    agrees(
      result.rank(inputs, measure, route, suspect),
      max(
        rank(at_least, suspect),
        inputs_rank(inputs, measure, positions, :inside(:item, route), suspect),
      ),
    )
  }

  claim result.depth(inputs, measure) <= entries_left(inputs, measure, positions)
  claim terminates
  decreases (entries_left(inputs, measure, positions), 0)

  var most = at_least, items = List<Int>()
  for i, at in positions {
    invariant items.is_empty()
      or entries_left(inputs, measure, items) < entries_left(inputs, measure, positions)
    invariant every route: Route, suspect: Bound {
      max(rank(most, suspect), inputs_rank(inputs, measure, items, route, suspect)) == max(
        rank(at_least, suspect),
        inputs_rank(inputs, measure, positions[..i], :inside(:item, route), suspect),
      )
    }

    entry = inputs.limits(measure).entry(at)
    if entry.item is some(item) {
      proof declared_part(inputs, measure, at, :item, item)
      items.push(item)
      continue
    }

    proof undeclared_part(inputs, measure, at, :item)
    ceiling = inputs.ceiling_at(measure, at) else return :unlisted(:undeclared(measure, entry.name))
    most = most.larger(:at_most(ceiling))
  }

  if items.is_empty() { return :unlisted(:all(most)) }

  Items.of_entries(inputs, measure, items, most)
}

// Each item is any of the inputs at `positions`, or has nothing in it that's over `most`.
fn Items.of_entries(
  inputs: Inputs,
  measure: Measure,
  take positions: List<Int>,
  most: Bound,
) -> Items {
  claim every route: Route, suspect: Bound {
    agrees(
      result.rank(inputs, measure, route, suspect),
      max(rank(most, suspect), inputs_rank(inputs, measure, old positions, route, suspect)),
    )
  }

  claim result.depth(inputs, measure) <= 1 + entries_left(inputs, measure, old positions)
  claim terminates
  decreases (entries_left(inputs, measure, positions), 2)

  if positions.size <= max_declared { return :declared(positions, most) }

  // allow(deep-input): it goes as deep as the host's paths, whatever the rule is.
  :listed(Frozen.of(Extent.input(inputs, measure, positions, most)))
}

// The value is the input called `name`.
internal fn Extent.named(inputs: Inputs, measure: Measure, name: Str) -> Extent {
  claim every route: Route, suspect: Bound {
    agrees(
      result.rank(inputs, measure, route, suspect),
      inputs.rank(measure, [:field(name)], route, suspect),
    )
  } by {
    nothing_inside(inputs, measure, [:field(name)], route, suspect)
  }

  at = inputs.limits(measure).find(name)
    else return Extent.undeclared(measure, extend_path("", :field(name)))

  // An array here would be on the stack, which makes looking a name up twice as slow.
  positions: List<Int> = [at]
  Extent.input(inputs, measure, positions, :at_most(0))
}

internal fn Extent.list(bound: Bound, take item: Extent) -> Extent {
  claim result.bound == bound
  claim every inputs: Inputs, measure: Measure, step: Step, route: Route, suspect: Bound {
    result.rank(inputs, measure, :inside(step, route), suspect)
      == if step is :item { (old item).rank(inputs, measure, route, suspect) } else { 0 }
  }

  Extent { bound, items: :listed(Frozen.of(item)), fields: :all(:at_most(0)) }
}

fn Rest.extent(self, step: Step) -> Extent {
  match self {
    :all(bound) => Extent.uniform(bound)
    :undeclared(measure, input) => Extent.undeclared(measure, extend_path(input.value, step))
  }
}

fn Items.extent(self, inputs: Inputs, measure: Measure) -> Extent {
  claim every route: Route, suspect: Bound {
    agrees(result.rank(inputs, measure, route, suspect), @rank(inputs, measure, route, suspect))
  }

  claim result.items.depth(inputs, measure) <= max(@depth(inputs, measure) - 1, 0)

  match self {
    :listed(extent) => extent.value
    :unlisted(rest) => rest.extent(:item)
    :declared(positions, most) => Extent.input(inputs, measure, positions, most)
  }
}

internal fn Extent.item(self, inputs: Inputs, measure: Measure) -> Extent {
  claim every route: Route, suspect: Bound {
    agrees(
      result.rank(inputs, measure, route, suspect),
      @rank(inputs, measure, :inside(:item, route), suspect),
    )
  }

  @items.extent(inputs, measure)
}

internal fn Extent.field(self, inputs: Inputs, measure: Measure, name: Str) -> Extent {
  claim every route: Route, suspect: Bound {
    agrees(
      result.rank(inputs, measure, route, suspect),
      @rank(inputs, measure, :inside(:field(name), route), suspect),
    )
  }

  :all(bound) = @fields else return @fields.extent(:field(name))
  var most: Count = 0, positions = List<Int>()
  for record in @records {
    invariant every route: Route, suspect: Bound {
      every done in @records {
        _rest.has(done)
          or inputs.rank_at(measure, done, :inside(:field(name), route), suspect)
            <= max(most, inputs_rank(inputs, measure, positions, route, suspect))
      }
    }

    invariant every route: Route, suspect: Bound {
      max(most, inputs_rank(inputs, measure, positions, route, suspect))
        <= records_rank(@records, inputs, measure, :inside(:field(name), route), suspect)
    }

    entry = inputs.limits(measure).entry(record)
    if entry.fields.get(name) is some(position) {
      proof declared_part(inputs, measure, record, :field(name), position)
      positions.push(position)
      continue
    }

    proof undeclared_part(inputs, measure, record, :field(name))
    ceiling = inputs.ceiling_at(measure, record)
      else return Extent.undeclared(measure, extend_path(entry.name.value, :field(name)))
    most = max(most, ceiling)
  }

  prove every route: Route, suspect: Bound {
    max(most, inputs_rank(inputs, measure, positions, route, suspect))
      == records_rank(@records, inputs, measure, :inside(:field(name), route), suspect)
  }

  Extent.input(inputs, measure, positions, bound.larger(:at_most(most)))
}

// Returns an Extent for a value that may have either this Extent or the other.
internal fn Extent.either(take self, inputs: Inputs, measure: Measure, other: Extent) -> Extent {
  claim every route: Route, suspect: Bound {
    agrees(
      result.rank(inputs, measure, route, suspect),
      max(
        (old self).rank(inputs, measure, route, suspect),
        other.rank(inputs, measure, route, suspect),
      ),
    )
  }

  claim terminates
  decreases (@items.depth(inputs, measure) + other.items.depth(inputs, measure), 2)

  var joined = self
  joined.widen(inputs, measure, other)
  joined
}

// The same, in place, which saves copying the bounds and names that a join leaves as they are.
internal fn Extent.widen(edit self, inputs: Inputs, measure: Measure, other: Extent) {
  claim every route: Route, suspect: Bound {
    agrees(
      @rank(inputs, measure, route, suspect),
      max(
        (old self).rank(inputs, measure, route, suspect),
        other.rank(inputs, measure, route, suspect),
      ),
    )
  }

  claim terminates
  decreases (@items.depth(inputs, measure) + other.items.depth(inputs, measure), 1)

  if other.bound.exceeds(@bound) { @bound = other.bound }

  // Each level of a deep list takes the first side, where a second call would double the time.
  if edit @items is :listed(a) and other.items is :listed(b) {
    // allow(deep-input): an Extent is as deep as the host's paths and `max_list_nesting` allow.
    a.edit_value((edit item) => item.widen(inputs, measure, b.value))
  } else {
    @items.widen(inputs, measure, other.items)
  }

  @fields.widen(other.fields)
  @records.add_all(other.records)
  if measure is :total { @drop_covered_records(inputs) }
}

// Leaves out each record that has a total limit within `fields`. Otherwise a rule could have the
// same records listed at each level of a deep list.
fn Extent.drop_covered_records(edit self, inputs: Inputs) {
  claim every route: Route, suspect: Bound {
    @rank(inputs, :total, route, suspect) == (old self).rank(inputs, :total, route, suspect)
  } by {
    prove every record in (old self).records {
      if inputs.totals.ceiling(inputs.totals.path(record)) is some(most) {
        inputs.rank_at(:total, record, route, suspect) <= most
      }
    } by {
      under_ceiling(inputs, inputs.totals.path(record), route, suspect)
    }
  }

  if @records.is_empty() { return }

  covered = if @fields is :all(:at_most(count)) { count } else { Int.max_value() }
  @records.retain(
    record => not (inputs.ceiling_at(:total, record) is some(limit) and limit <= covered)
  )
}

fn Items.widen(edit self, inputs: Inputs, measure: Measure, other: Items) {
  claim every route: Route, suspect: Bound {
    agrees(
      @rank(inputs, measure, route, suspect),
      max(
        (old self).rank(inputs, measure, route, suspect),
        other.rank(inputs, measure, route, suspect),
      ),
    )
  }

  decreases (@depth(inputs, measure) + other.depth(inputs, measure), 0)

  match (edit self, other) {
    (:unlisted(a), :unlisted(b)) => a.widen(b)
    // Stopping here keeps an Extent from listing records at each level of a deep list.
    (:unlisted(:undeclared(_, _)), _) => {}
    (_, :unlisted(:undeclared(_, _))) => self = other
    (:declared(_, most), :unlisted(:all(bound))) => if bound.exceeds(most) { most = bound }
    (:unlisted(:all(bound)), :declared(positions, most)) =>
      self = :declared(positions, bound.larger(most))
    (:declared(positions, most), :declared(others, bound)) => {
      add_positions(edit positions, others)
      if bound.exceeds(most) { most = bound }
      if positions.size > max_declared { self = Items.of_entries(inputs, measure, positions, most) }
    }
    (:listed(a), _) =>
      a.edit_value((edit item) => item.widen(inputs, measure, other.extent(inputs, measure)))
    else => self = :listed(
      Frozen.of(@extent(inputs, measure).either(inputs, measure, other.extent(inputs, measure)))
    )
  }
}

fn add_positions(edit positions: List<Int>, others: [Int]) {
  claim every inputs: Inputs, measure: Measure, route: Route, suspect: Bound {
    inputs_rank(inputs, measure, positions, route, suspect) == max(
      inputs_rank(inputs, measure, old positions, route, suspect),
      inputs_rank(inputs, measure, others, route, suspect),
    )
  }

  for i, at in others {
    invariant every inputs: Inputs, measure: Measure, route: Route, suspect: Bound {
      inputs_rank(inputs, measure, positions, route, suspect) == max(
        inputs_rank(inputs, measure, old positions, route, suspect),
        inputs_rank(inputs, measure, others[..i], route, suspect),
      )
    }

    positions.push_unique(at)
  }
}

// This is only here to show that joins end.
spec fn Items.depth(self, inputs: Inputs, measure: Measure) -> Int {
  claim result >= 0

  match self {
    :listed(item) => 1 + item.items.depth(inputs, measure)
    :unlisted(_) => 0
    :declared(positions, _) => 1 + entries_left(inputs, measure, positions)
  }
}

fn Rest.widen(edit self, other: Rest) {
  match (self, other) {
    (:all(a), :all(b)) => if b.exceeds(a) { self = other }
    (:undeclared(_, _), _) => {}
    (_, :undeclared(_, _)) => self = other
  }
}
