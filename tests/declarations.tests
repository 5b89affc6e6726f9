import costlimit {
  BadPath, Budget, Declarations, ListWithFields, Measure, NoSuchInput, RuleError, largest_limit,
  parse,
}
import random
import ./model { set_limit }

// The shortest start of `path` that these declarations promise to be a list, and also give a field.
fn first_that_is_both(declared: [(Measure, Text)], path: Str) -> Text? {
  List.filled_by(path.size, length => "{path[..length]}").first_where(outer => {
    declared.any(((measure, other)) => measure is :total and other.starts_with("{outer}[]"))
      and declared.any(((_, other)) => other.starts_with("{outer}."))
  })
}

test "a declaration or a search is refused just when a path would be a list with a field" (
  seed: u64,
) {
  var rng = random.new(seed), host = Declarations.new(), declared = List<(Measure, Text)>()
  host.input("a")
  steps: List<Text> = ["[]", "[]", ".x", ".y"]
  rule = parse("a")
  budget = Budget { cost: 1 }
  for _ in 0..12 {
    measure = Measure.all[rng.below(3)]
    path = "a" + List.filled_by(rng.below(5), _ => steps[rng.below(4)]).join("")
    if first_that_is_both(declared + [(measure, path)], path) is some(both) {
      expect refused_path(() => set_limit(edit host, measure, path, 3)) == both
      expect refused_path(() => { _ = largest_limit(host, rule, path, budget, measure) }) == both
      continue
    }

    expect largest_limit(host, rule, path, budget, measure) == :not_needed
    if measure is :size and rng.below(2) == 0 {
      host.input(path)
    } else {
      set_limit(edit host, measure, path, 3)
    }

    declared.push((measure, path))
  }
}

fn refused_path(call: fn() fails BadPath | ListWithFields | NoSuchInput | RuleError) -> Text? {
  call() catch ListWithFields(refusal) { return refusal.path }
  none
}

test "of several paths that would be both, the error names the shortest, as a verdict would" {
  var host = Declarations.new()
  host.input(`a["b c"].x`)
  host.input_magnitude(`a["b c"][].y`, 1)
  expect host.input_total(`["a"]["b c"][][]`, 1) fails ListWithFields { path: `a["b c"]` }
}

test "a refused declaration leaves no field or promise behind" {
  var host = Declarations.new()
  host.input("a[].x")
  expect host.input_total("a[][].y", 1) fails ListWithFields { path: "a[]" }
  expect host.input("a.count") succeeds
}
