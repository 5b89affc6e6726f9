// Finds where a limit would make a path both a promised list and a record with a declared field.

part of inputs

// A declaration of any kind declares each field that it ends at or goes through.
internal spec fn Inputs.is_record(self, path: [Step]) -> Bool {
  any measure: Measure, name: Text { @limits(measure).entries.has(path + [:field(name)]) }
}

// Whether `path` would be both of those, once a limit of that kind was declared at `declared`.
internal spec fn Inputs.would_be_both(
  self,
  measure: Measure,
  declared: [Step],
  path: [Step],
) -> Bool {
  (@is_list(path) or (measure is :total and (path + [:item]).is_prefix_of(declared)))
    and (@is_record(path)
      or (path.size < declared.size
        and path.is_prefix_of(declared)
        and declared[path.size] is :field(_)))
}

// Returns the length of the shortest part of `path` that a limit there would make both.
internal fn Inputs.find_conflict(self, measure: Measure, path: [Step]) -> Size? {
  claim if result is some(length) {
    length < path.size and @would_be_both(measure, path, path[..length])
  }

  claim every length in 0..(result else path.size) {
    not @would_be_both(measure, path, path[..length])
      or (@is_list(path[..length]) and @is_record(path[..length]))
  }

  for length, step in path {
    outer = path[..length]
    is_conflict = match step {
      :field(_) => @totals.has_items(outer)
      :item => measure is :total
        and (@sizes.has_fields(outer) or @totals.has_fields(outer) or @magnitudes.has_fields(outer))
    }

    if is_conflict { return length }
  }

  none
}
