// What the total limits come to, at each path that has one or leads to one.
//
// That depends on a path's whole length, and a verdict can lead a host to declare a very long one.
// So it's worked out when a limit is declared, and not each time that a rule uses the path.

import ./bound { Bound, Count, Measure, list_total }
import ./path { Step, name_of }
import ./path_limits { PathLimits, lesser }

// Each list has an item for each entry of the total limits, in the same order.
internal data KnownTotals {
  // The smallest total limit on the path, or on one that leads to it.
  enclosing_limits: List<Count?>,
  bounds: List<Bound>,  // Its total if it had no enclosing limit.
}

internal spec fn KnownTotals.is_current(self, sizes: PathLimits, totals: PathLimits) -> Bool {
  @enclosing_limits.size == totals.entries.size
    and @bounds.size == totals.entries.size
    and every path: [Step] {
      has_enclosing_limit(@enclosing_limits, totals, path)
        and has_bound(@bounds, sizes, totals, path)
    }
}

// Whether a path's enclosing limit follows from that of the path that leads to it.
spec fn has_enclosing_limit(enclosing_limits: [Count?], totals: PathLimits, path: [Step]) -> Bool {
  at = totals.entries.position(path) else return true
  if at >= enclosing_limits.size { return false }
  if path.size == 0 { return enclosing_limits[at] is none }
  outer = totals.entries.position(path[..path.size - 1]) else return false
  outer < enclosing_limits.size
    and enclosing_limits[at] == lesser(enclosing_limits[outer], totals.limit(path))
}

// Whether a path's bound follows from that of its items.
spec fn has_bound(bounds: [Bound], sizes: PathLimits, totals: PathLimits, path: [Step]) -> Bool {
  at = totals.entries.position(path) else return true
  item = totals.entries.position(path + [:item])
    else return bounds.get(at) == some(:unbounded_total(name_of(path)))
  item < bounds.size
    and bounds.get(at) == list_bound(
      name_of(path),
      sizes.limit(path),
      capped(bounds[item], totals.limit(path + [:item])),
    )
}

// The total of the promised list called `name`, by the list rule.
fn list_bound(name: Str, size: Count?, item_total: Bound) -> Bound {
  list_total(Measure.size.bound(name, size), item_total)
}

internal fn capped(bound: Bound, limit: Count?) -> Bound {
  if limit is some(most) { bound.smaller(:at_most(most)) } else { bound }
}

internal fn KnownTotals.new() -> KnownTotals {
  KnownTotals { enclosing_limits: [none], bounds: [:unbounded_total("")] }
}

// Catches up with a change to the size limit or the total limit at `path`.
internal fn KnownTotals.update(edit self, sizes: PathLimits, totals: PathLimits, path: [Step]) {
  proved require @enclosing_limits.size <= totals.entries.size
    and @bounds.size <= totals.entries.size
  proved require every other: [Step] {
    other.is_prefix_of(path)
      or (has_enclosing_limit(@enclosing_limits, totals, other)
        and has_bound(@bounds, sizes, totals, other))
  }

  claim @is_current(sizes, totals)

  // Any new entry is on the path, so the loop replaces what it starts with.
  @enclosing_limits.grow_to(totals.entries.size, none)
  @bounds.grow_to(totals.entries.size, :too_large)
  for length in reverse 0..path.size + 1 {
    invariant @enclosing_limits.size == totals.entries.size and @bounds.size == totals.entries.size
    invariant every other: [Step] {
      (other.is_prefix_of(path) and other.size < length)
        or (has_enclosing_limit(@enclosing_limits, totals, other)
          and has_bound(@bounds, sizes, totals, other))
    }

    at = totals.entries.position(path[..length]) else continue
    entry = totals.entry(at)
    @bounds[at] = if entry.item is some(item) {
      size = sizes.entries.get(path[..length])?.limit
      list_bound(entry.name.value, size, capped(@bounds[item], totals.entry(item).limit))
    } else {
      :unbounded_total(entry.name.value)
    }

    update_enclosing_limit(edit @enclosing_limits, totals, at)
  }
}

// Updates an entry's enclosing limit, and if that changes it, those of the entries inside it.
fn update_enclosing_limit(edit enclosing_limits: List<Count?>, totals: PathLimits, at: Int) {
  proved require 0 <= at < enclosing_limits.size == totals.entries.size
  claim enclosing_limits.size == old enclosing_limits.size
  claim every path: [Step] {
    if path == totals.path(at) or has_enclosing_limit(old enclosing_limits, totals, path) {
      has_enclosing_limit(enclosing_limits, totals, path)
    }
  }

  claim terminates
  decreases totals.entries.size - at

  entry = totals.entry(at)
  limit = if at == 0 { none } else { lesser(enclosing_limits[entry.outer], entry.limit) }
  if enclosing_limits[at] == limit { return }

  enclosing_limits[at] = limit

  parts = totals.parts(at)
  for i, part in parts {
    invariant enclosing_limits.size == old enclosing_limits.size
    invariant every path: [Step] {
      if path == totals.path(at) or has_enclosing_limit(old enclosing_limits, totals, path) {
        has_enclosing_limit(enclosing_limits, totals, path)
          or (totals.entries.position(path) is some(left) and parts[i..].has(left))
      }
    }

    // allow(deep-input): it goes as deep as the paths that the host has declared.
    update_enclosing_limit(edit enclosing_limits, totals, part)
  }
}
