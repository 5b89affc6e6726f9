// Reads an Extent from the limits that the host has declared on its inputs.

part of extent

// The value is the input called `name`.
internal fn Extent.named(inputs: Inputs, measure: Measure, name: Str) -> Extent {
  claim every route: Route, suspect: Bound {
    agrees(
      result.rank(inputs, measure, route, suspect),
      inputs.rank(measure, [:field(name)], route, suspect),
    )
  } by {
    nothing_inside(inputs, measure, [:field(name)], route, suspect)
  }

  at = inputs.limits(measure).find(name)
    else return Extent.undeclared(measure, extend_path("", :field(name)))

  // An array here would be on the stack, which makes looking a name up twice as slow.
  positions: List<Int> = [at]
  Extent.input(inputs, measure, positions, :at_most(0))
}

// The value is the input at `input`, and nothing is known about it.
fn Extent.undeclared(its_measure: Measure, take input: Text) -> Extent {
  claim every inputs: Inputs, measure: Measure, route: Route, suspect: Bound {
    result.rank(inputs, measure, route, suspect)
      == undeclared_rank(its_measure, old input, route, suspect)
  }

  name = Frozen.of(input)
  Extent {
    bound: its_measure.unbounded(name.value),
    items: :unlisted(:undeclared(its_measure, name)),
    fields: Fields { rest: :undeclared(its_measure, name) },
  }
}

// The value is any of the inputs whose entries are at `positions`, or has nothing in it that's over
// `uniform`. Joining them a level at a time is much quicker than making an Extent for each.
fn Extent.input(inputs: Inputs, measure: Measure, positions: [Int], uniform: Bound) -> Extent {
  claim every route: Route, suspect: Bound {
    agrees(
      result.rank(inputs, measure, route, suspect),
      max(rank(uniform, suspect), inputs_rank(inputs, measure, positions, route, suspect)),
    )
  }

  claim result.items.depth(inputs, measure) <= entries_left(inputs, measure, positions)
  claim terminates

  decreases (entries_left(inputs, measure, positions), 1)

  if positions.is_empty() { return Extent.uniform(uniform) }

  bound = largest_bound(inputs, measure, positions, uniform)
  fields = Fields.input(inputs, measure, positions, uniform)
  extent = Extent { bound, items: Items.input(inputs, measure, positions, uniform), fields }

  // Each kind of route is covered by one of those three.
  prove every route: Route, suspect: Bound {
    agrees(
      extent.rank(inputs, measure, route, suspect),
      max(rank(uniform, suspect), inputs_rank(inputs, measure, positions, route, suspect)),
    )
  } by {
    if route is :inside(:field(field), rest) {
      prove agrees(
        extent.rank(inputs, measure, :inside(:field(field), rest), suspect),
        max(
          rank(uniform, suspect),
          inputs_rank(inputs, measure, positions, :inside(:field(field), rest), suspect),
        ),
      )
    } else if route is :inside(:item, rest) {
      prove agrees(
        extent.items.rank(inputs, measure, rest, suspect),
        max(
          rank(uniform, suspect),
          inputs_rank(inputs, measure, positions, :inside(:item, rest), suspect),
        ),
      )
    }
  }

  extent
}

fn largest_bound(inputs: Inputs, measure: Measure, positions: [Int], uniform: Bound) -> Bound {
  claim every suspect: Bound {
    agrees(
      rank(result, suspect),
      max(rank(uniform, suspect), inputs_rank(inputs, measure, positions, :here, suspect)),
    )
  }

  var bound = uniform
  for i, at in positions {
    invariant every suspect: Bound {
      agrees(
        rank(bound, suspect),
        max(rank(uniform, suspect), inputs_rank(inputs, measure, positions[..i], :here, suspect)),
      )
    }

    // Nothing is larger, and stopping saves copying the other inputs' names.
    if bound.exceeds(:too_large) { return bound }

    next = inputs.bound(measure, at)
    if next.exceeds(bound) { bound = next }
  }

  bound
}

// Only the inputs that declare a field are kept as records. One Rest covers all the others.
fn Fields.input(inputs: Inputs, measure: Measure, positions: [Int], uniform: Bound) -> Fields {
  claim every field: Text, route: Route, suspect: Bound {
    agrees(
      result.rank(inputs, measure, field, route, suspect),
      max(
        rank(uniform, suspect),
        inputs_rank(inputs, measure, positions, :inside(:field(field), route), suspect),
      ),
    )
  }

  var widened = uniform, records = List<Int>()
  for i, at in positions {
    invariant every field: Text, route: Route, suspect: Bound {
      max(
        rank(widened, suspect),
        inputs_rank(inputs, measure, records, :inside(:field(field), route), suspect),
      )
        == max(
          rank(uniform, suspect),
          inputs_rank(inputs, measure, positions[..i], :inside(:field(field), route), suspect),
        )
    }

    entry = inputs.limits(measure).entry(at)
    if not entry.fields.is_empty() {
      records.push(at)
      continue
    }

    proof no_fields(inputs, measure, at)

    // A field that has no limit in one of the inputs has none, whatever the others say.
    limit = inputs.enclosing_limit_at(measure, at)
      else return Fields { rest: :undeclared(measure, entry.name) }
    widened = widened.larger(:at_most(limit))
  }

  Fields { records: Set.of(records), rest: :all(widened) }
}

fn Items.input(inputs: Inputs, measure: Measure, positions: [Int], uniform: Bound) -> Items {
  claim every route: Route, suspect: Bound {
    agrees(
      result.rank(inputs, measure, route, suspect),
      max(
        rank(uniform, suspect),
        inputs_rank(inputs, measure, positions, :inside(:item, route), suspect),
      ),
    )
  }

  claim result.depth(inputs, measure) <= entries_left(inputs, measure, positions)
  claim terminates
  decreases (entries_left(inputs, measure, positions), 0)

  var widened = uniform, items = List<Int>()
  for i, at in positions {
    invariant items.is_empty()
      or entries_left(inputs, measure, items) < entries_left(inputs, measure, positions)
    invariant every route: Route, suspect: Bound {
      max(rank(widened, suspect), inputs_rank(inputs, measure, items, route, suspect)) == max(
        rank(uniform, suspect),
        inputs_rank(inputs, measure, positions[..i], :inside(:item, route), suspect),
      )
    }

    entry = inputs.limits(measure).entry(at)
    if entry.item is some(item) {
      proof declared_part(inputs, measure, at, :item, item)
      items.push(item)
      continue
    }

    proof undeclared_part(inputs, measure, at, :item)
    limit =
      inputs.enclosing_limit_at(measure, at) else return :unlisted(:undeclared(measure, entry.name))
    widened = widened.larger(:at_most(limit))
  }

  if items.is_empty() { return :unlisted(:all(widened)) }

  Items.of_entries(inputs, measure, items, widened)
}

// Each item is any of the inputs at `positions`, or has nothing in it that's over `uniform`.
fn Items.of_entries(
  inputs: Inputs,
  measure: Measure,
  take positions: List<Int>,
  uniform: Bound,
) -> Items {
  claim every route: Route, suspect: Bound {
    agrees(
      result.rank(inputs, measure, route, suspect),
      max(rank(uniform, suspect), inputs_rank(inputs, measure, old positions, route, suspect)),
    )
  }

  claim result.depth(inputs, measure) <= 1 + entries_left(inputs, measure, old positions)
  claim terminates
  decreases (entries_left(inputs, measure, positions), 2)

  if positions.size <= max_declared { return :declared(positions, uniform) }

  // allow(deep-input): it goes as deep as the host's paths, whatever the rule is.
  :listed(Frozen.of(Extent.input(inputs, measure, positions, uniform)))
}

// The Extent of the field called `name`.
fn Fields.extent(self, inputs: Inputs, measure: Measure, name: Str) -> Extent {
  claim every route: Route, suspect: Bound {
    agrees(
      result.rank(inputs, measure, route, suspect),
      @rank(inputs, measure, name, route, suspect),
    )
  }

  :all(bound) = @rest else return @rest.extent(:field(name))
  var most: Count = 0, positions = List<Int>()
  for record in @records {
    invariant every route: Route, suspect: Bound {
      every done in @records {
        _rest.has(done)
          or inputs.rank_at(measure, done, :inside(:field(name), route), suspect)
            <= max(most, inputs_rank(inputs, measure, positions, route, suspect))
      }
    }

    invariant every route: Route, suspect: Bound {
      max(most, inputs_rank(inputs, measure, positions, route, suspect))
        <= records_rank(@records, inputs, measure, :inside(:field(name), route), suspect)
    }

    entry = inputs.limits(measure).entry(record)
    if entry.fields.get(name) is some(position) {
      proof declared_part(inputs, measure, record, :field(name), position)
      positions.push(position)
      continue
    }

    proof undeclared_part(inputs, measure, record, :field(name))
    limit = inputs.enclosing_limit_at(measure, record)
      else return Extent.undeclared(measure, extend_path(entry.name.value, :field(name)))
    most = max(most, limit)
  }

  prove every route: Route, suspect: Bound {
    max(most, inputs_rank(inputs, measure, positions, route, suspect))
      == records_rank(@records, inputs, measure, :inside(:field(name), route), suspect)
  }

  Extent.input(inputs, measure, positions, bound.larger(:at_most(most)))
}

// This falls at each level, since each entry comes after the one that leads to it.
spec fn entries_left(inputs: Inputs, measure: Measure, positions: [Int]) -> Int {
  if positions.min() is some(first) {
    max(inputs.limits(measure).entries.size - first, 0)
  } else {
    0
  }
}
