// Stores the limits that the host has declared on its inputs, by path.

part inputs/conflicts, inputs/lemmas, inputs/meaning

import ./bound { Bound, Count, Measure }
import ./path { Step, extend_path, name_of }
import ./path_limits { PathLimits, has_way_to, one_step_on }
import ./rank { Route, agrees, along, covers, list_rule, nobody, rank, suspected, unlimited }
import ./totals { KnownTotals, capped }
import ./value { Value, list_rule_holds }

internal type Inputs {
  internal readonly sizes: PathLimits,
  internal readonly totals: PathLimits,
  internal readonly magnitudes: PathLimits,
  known: Frozen<KnownTotals>,
}
  claim @known.value.is_current(@sizes, @totals)

internal fn Inputs.limits(self, measure: Measure) -> read PathLimits {
  match measure {
    :size => @sizes
    :total => @totals
    :magnitude => @magnitudes
  }
}

// A declaration of any kind says that an input exists.
internal fn Inputs.has(self, name: Str) -> Bool {
  @sizes.find(name) is not none
    or @totals.find(name) is not none
    or @magnitudes.find(name) is not none
}

internal fn Inputs.new() -> Inputs {
  claim every path: [Step] { result.sizes.limit(path) is none }
  claim every value: Value { result.admits([], value) } by { unlimited_admits(result, [], value) }

  Inputs {
    sizes: PathLimits.new(),
    totals: PathLimits.new(),
    magnitudes: PathLimits.new(),
    known: Frozen.of(KnownTotals.new()),
  }
}

internal fn Inputs.set_limit(edit self, measure: Measure, path: [Step], limit: Count?) {
  claim is_changed(old self, self, measure, path, limit)

  match measure {
    :size => @sizes.set_limit(path, limit)
    // An entry promises the lists on the way to it, so none is added just to say "no limit".
    :total => if limit is not none or @totals.entries.has(path) { @totals.set_limit(path, limit) }
    :magnitude => @magnitudes.set_limit(path, limit)
  }

  // The known totals come from the size and total limits, so a magnitude leaves them as they are.
  if measure is not :magnitude {
    @known.edit_value((edit known) => known.update(@sizes, @totals, path))
  }
}

// Whether `after` has `limit` at `path`, and every other limit is as it was. A total limit promises
// the lists on the way to it. Having none neither makes a promise nor takes one back.
internal spec fn is_changed(
  before: Inputs,
  after: Inputs,
  measure: Measure,
  path: [Step],
  limit: Count?,
) -> Bool {
  (if measure is :size {
    after.sizes.differs_only_at(before.sizes, path, limit)
  } else {
    identical(after.sizes, before.sizes)
  })
    and (if measure is :total and (limit is not none or before.totals.entries.has(path)) {
      after.totals.differs_only_at(before.totals, path, limit)
    } else {
      identical(after.totals, before.totals)
    })
    and (if measure is :magnitude {
      after.magnitudes.differs_only_at(before.magnitudes, path, limit)
    } else {
      identical(after.magnitudes, before.magnitudes)
    })
}

// Bounds the values at the path that has this position in `limits(measure)`.
internal fn Inputs.bound(self, measure: Measure, at: Int) -> Bound {
  claim every suspect: Bound {
    agrees(rank(result, suspect), @own_rank(measure, @limits(measure).path(at), suspect))
  }

  match measure {
    :size | :magnitude => {
      entry = @limits(measure).entry(at)
      measure.bound(entry.name.value, entry.limit)
    }
    :total => {
      proof known_total(self, @totals.path(at))
      proof known_enclosing_limit(self, @totals.path(at))
      capped(@known.bounds[at], @known.enclosing_limits[at])
    }
  }
}

internal fn Inputs.enclosing_limit_at(self, measure: Measure, at: Int) -> Count? {
  claim result == @enclosing_limit(measure, @limits(measure).path(at))

  proof known_enclosing_limit(self, @totals.path(at))
  if measure is :total { @known.enclosing_limits[at] } else { none }
}
