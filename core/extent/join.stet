// Joins two Extents, for a value that may have either.

part of extent

// Returns an Extent for a value that may have either this Extent or the other.
internal fn Extent.either(take self, inputs: Inputs, measure: Measure, other: Extent) -> Extent {
  claim every route: Route, suspect: Bound {
    agrees(
      result.rank(inputs, measure, route, suspect),
      max(
        (old self).rank(inputs, measure, route, suspect),
        other.rank(inputs, measure, route, suspect),
      ),
    )
  }

  claim terminates
  decreases (@items.depth(inputs, measure) + other.items.depth(inputs, measure), 2)

  var joined = self
  joined.widen(inputs, measure, other)
  joined
}

// The same, in place, which saves copying the bounds and names that a join leaves as they are.
internal fn Extent.widen(edit self, inputs: Inputs, measure: Measure, other: Extent) {
  claim every route: Route, suspect: Bound {
    agrees(
      @rank(inputs, measure, route, suspect),
      max(
        (old self).rank(inputs, measure, route, suspect),
        other.rank(inputs, measure, route, suspect),
      ),
    )
  }

  claim terminates
  decreases (@items.depth(inputs, measure) + other.items.depth(inputs, measure), 1)

  if other.bound.exceeds(@bound) { @bound = other.bound }

  // Each level of a deep list takes the first side, where a second call would double the time.
  if edit @items is :listed(a) and other.items is :listed(b) {
    // allow(deep-input): an Extent is as deep as the host's paths and `max_list_nesting` allow.
    a.edit_value((edit item) => item.widen(inputs, measure, b.value))
  } else {
    @items.widen(inputs, measure, other.items)
  }

  @fields.widen(inputs, measure, other.fields)
}

fn Fields.widen(edit self, inputs: Inputs, measure: Measure, other: Fields) {
  claim every name: Text, route: Route, suspect: Bound {
    agrees(
      @rank(inputs, measure, name, route, suspect),
      max(
        (old self).rank(inputs, measure, name, route, suspect),
        other.rank(inputs, measure, name, route, suspect),
      ),
    )
  }

  @rest.widen(other.rest)
  @records.add_all(other.records)
  @drop_covered_records(inputs, measure)
}

// Leaves out each record whose fields `rest` already covers. Otherwise a rule could have the same
// records listed at each level of a deep list.
fn Fields.drop_covered_records(edit self, inputs: Inputs, measure: Measure) {
  claim every name: Text, route: Route, suspect: Bound {
    @rank(inputs, measure, name, route, suspect)
      == (old self).rank(inputs, measure, name, route, suspect)
  } by {
    prove every record in (old self).records {
      if inputs.totals.enclosing_limit(inputs.totals.path(record)) is some(most) {
        inputs.rank_at(:total, record, :inside(:field(name), route), suspect) <= most
      }
    } by {
      under_enclosing_limit(
        inputs,
        inputs.totals.path(record),
        :inside(:field(name), route),
        suspect,
      )
    }
  }

  // Only a total limit bounds all of a record's fields, so no other measure has any to drop.
  if measure is not :total or @records.is_empty() { return }

  covered = if @rest is :all(:at_most(count)) { count } else { Int.max_value() }
  @records.retain(
    record => not (inputs.enclosing_limit_at(:total, record) is some(limit) and limit <= covered)
  )
}

fn Items.widen(edit self, inputs: Inputs, measure: Measure, other: Items) {
  claim every route: Route, suspect: Bound {
    agrees(
      @rank(inputs, measure, route, suspect),
      max(
        (old self).rank(inputs, measure, route, suspect),
        other.rank(inputs, measure, route, suspect),
      ),
    )
  }

  decreases (@depth(inputs, measure) + other.depth(inputs, measure), 0)

  match (edit self, other) {
    (:unlisted(a), :unlisted(b)) => a.widen(b)
    // Stopping here keeps an Extent from listing records at each level of a deep list.
    (:unlisted(:undeclared(_, _)), _) => {}
    (_, :unlisted(:undeclared(_, _))) => self = other
    (:declared(_, uniform), :unlisted(:all(bound))) => if bound.exceeds(uniform) { uniform = bound }
    (:unlisted(:all(bound)), :declared(positions, uniform)) =>
      self = :declared(positions, bound.larger(uniform))
    (:declared(positions, uniform), :declared(others, bound)) => {
      add_positions(edit positions, others)
      if bound.exceeds(uniform) { uniform = bound }
      if positions.size > max_declared {
        self = Items.of_entries(inputs, measure, positions, uniform)
      }
    }
    (:listed(a), _) =>
      a.edit_value((edit item) => item.widen(inputs, measure, other.extent(inputs, measure)))
    else => self = :listed(
      Frozen.of(@extent(inputs, measure).either(inputs, measure, other.extent(inputs, measure)))
    )
  }
}

fn add_positions(edit positions: List<Int>, others: [Int]) {
  claim every inputs: Inputs, measure: Measure, route: Route, suspect: Bound {
    inputs_rank(inputs, measure, positions, route, suspect) == max(
      inputs_rank(inputs, measure, old positions, route, suspect),
      inputs_rank(inputs, measure, others, route, suspect),
    )
  }

  for i, at in others {
    invariant every inputs: Inputs, measure: Measure, route: Route, suspect: Bound {
      inputs_rank(inputs, measure, positions, route, suspect) == max(
        inputs_rank(inputs, measure, old positions, route, suspect),
        inputs_rank(inputs, measure, others[..i], route, suspect),
      )
    }

    positions.push_unique(at)
  }
}

fn Rest.widen(edit self, other: Rest) {
  match (self, other) {
    (:all(a), :all(b)) => if b.exceeds(a) { self = other }
    (:undeclared(_, _), _) => {}
    (_, :undeclared(_, _)) => self = other
  }
}

// This is only here to show that joins end.
spec fn Items.depth(self, inputs: Inputs, measure: Measure) -> Int {
  claim result >= 0

  match self {
    :listed(item) => 1 + item.items.depth(inputs, measure)
    :unlisted(_) => 0
    :declared(positions, _) => 1 + entries_left(inputs, measure, positions)
  }
}
