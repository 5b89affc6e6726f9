// Draws limits for the host in model_host.tests, inputs that keep to them, and rules to run on
// those.

import random { Rng }
import ./interpreter { Value }
import ./model_host { Limits, number_paths, paths }

// Small size limits, on nearly all of the paths.
pub fn random_sizes(edit rng: Rng, unlimited_one_in: Int = 12) -> Limits {
  var sizes = Map<Text, Int>()
  for path in paths {
    if rng.below(unlimited_one_in) > 0 { sizes[path] = rng.below(5) }
  }

  Limits { sizes }
}

// For tests of verdicts, which need inputs with no limit.
pub fn half_unlimited_sizes(edit rng: Rng) -> Limits { random_sizes(edit rng, unlimited_one_in: 2) }

// Limits of all three kinds.
pub fn random_limits(edit rng: Rng) -> Limits {
  random_sample(edit rng, random_sizes(edit rng)).limits
}

pub data Sample { inputs: List<(Text, Value)>, limits: Limits }

// Draws inputs that keep to these size limits. Then it adds total limits on some of the paths and
// magnitude limits on most, each as low as those inputs allow.
pub fn random_sample(edit rng: Rng, limits: Limits) -> Sample {
  inputs = random_inputs(edit rng, limits)
  totals = Map.of(paths.filter(_ => rng.below(2) == 0), path => {
    (path, values_at(inputs, path).map(value => value.total()).max() else 0)
  })

  magnitudes = Map.of((paths + number_paths).filter(_ => rng.below(4) > 0), path => {
    (path, values_at(inputs, path).map(value => value.magnitude()).max() else 0)
  })

  Sample { inputs, limits: Limits { ..limits, totals, magnitudes } }
}

// Most sizes are at their limits, where a bound that's too low would show.
fn random_size(edit rng: Rng, limit: Int?) -> Int {
  most = limit else 6
  if rng.below(4) > 0 { most } else { rng.below(most + 1) }
}

fn random_texts(edit rng: Rng, count: Int?, length: Int?) -> Value {
  :list(
    List.filled_by(
      random_size(edit rng, count),
      _ => Value.text("x".repeat(random_size(edit rng, length))),
    )
  )
}

fn random_number(edit rng: Rng) -> Value { :number(F64(rng.below(13) - 6) / 2.0) }

pub fn random_inputs(edit rng: Rng, limits: Limits) -> List<(Text, Value)> {
  sizes = limits.sizes
  rows = List.filled_by(random_size(edit rng, sizes.get("rows")), _ => Value.record([
    ("tags", random_texts(edit rng, sizes.get("rows[].tags"), sizes.get("rows[].tags[]"))),
    ("count", random_number(edit rng)),
  ]))
  grid = List.filled_by(
    random_size(edit rng, sizes.get("grid")),
    _ => random_texts(edit rng, sizes.get("grid[]"), sizes.get("grid[][]")),
  )
  [("rows", :list(rows)), ("grid", :list(grid)), ("count", random_number(edit rng))]
}

fn values_at(inputs: [(Text, Value)], path: Str) -> List<Value> {
  var values: List<Value> = [:record(inputs)]
  for step in path.replace("[]", ".[]").split('.') {
    values =
      values.flat_map(value => if step == "[]" { value.items() } else { [value.field(step)] })
  }

  values
}

pub fn random_rule(edit rng: Rng, depth: Int = 4, names: [Text] = ["rows", "grid"]) -> Text {
  if depth == 0 or rng.below(8) == 0 {
    if rng.below(4) > 0 { return names[rng.below(names.size)] }
    return pick(edit rng, ["0", "true", `"abc"`, "[]"])
  }

  local = pick(edit rng, ["x", "y", "rows"])
  a = random_rule(edit rng, depth - 1, names)
  b = random_rule(edit rng, depth - 1, names)
  body = random_rule(edit rng, depth - 1, names + [local, local])
  match rng.below(10) {
    0 => "({a}).tags"
    1 => "[{a}, {b}]"
    2 => "{pick(edit rng, ["concat", "longer", "pairs", "dashes", "same"])}({a}, {b})"
    3 => "{pick(edit rng, ["flatten", "half", "shuffle", "search", "stars"])}({a})"
    4 => "(if {random_rule(edit rng, depth - 1, names)} then {a} else {b})"
    5 => "(let {local} = {a} in {body})"
    6 | 7 => "({a}).map({local} => {body})"
    else => "({a}).{pick(edit rng, ["filter", "filter", "any", "all"])}({local} => {body})"
  }
}

// A rule that works with numbers. It gives one if `is_number`, and otherwise a list.
pub fn random_counting_rule(
  edit rng: Rng,
  is_number: Bool = false,
  depth: Int = 4,
  numbers: [Text] = ["count"],
) -> Text {
  if depth == 0 or rng.below(8) == 0 {
    if not is_number {
      return pick(edit rng, ["rows", "grid", "rows.map(r => r.count)"])
    }

    if rng.below(2) == 0 { return numbers[rng.below(numbers.size)] }
    return pick(edit rng, ["0", "0.5", "2", "2.5", "search(rows).count"])
  }

  local = pick(edit rng, ["m", "n"])
  number = random_counting_rule(edit rng, true, depth - 1, numbers)
  list = random_counting_rule(edit rng, false, depth - 1, numbers)
  alike = random_counting_rule(edit rng, is_number, depth - 1, numbers)
  body = random_counting_rule(edit rng, rng.below(2) == 0, depth - 1, numbers + [local, local])

  // It's often a written number or a local, since only those can be taken off.
  near = random_counting_rule(edit rng, true, min(rng.below(2), depth - 1), numbers)
  match (rng.below(if is_number { 10 } else { 15 }), is_number) {
    (0, _) => "(if {number} then {alike} else {if is_number { number } else { list }})"
    (1, _) => "(let {local} = {number} in {body})"
    (2, _) => random_rule(edit rng, 1, ["({list})", "({number})"])
    (3 | 4, true) => "minus({number}, {alike})"
    (5, true) => "times({number}, {alike})"
    (6, true) => "same({list}, {number})"
    (_, true) => "{pick(edit rng, ["size", "sum", "search"])}({list})"
    (3 | 4, false) => "take({list}, {number})"
    (5 | 6, false) => "range({number})"
    (7, false) => "({list}).filter({local} => {body})"
    (8, false) => "drop({list}, {near})"
    (9, false) => "slice({list}, {near}, {number})"
    (10, false) => "between({near}, {number})"
    (11, false) => "spill({list}, {alike})"
    (12, false) => "range(size(padding({pick(edit rng, [`"ab"`, near, list])}, {number})))"
    (_, false) => "({list}).map({local} => {body})"
  }
}

fn pick(edit rng: Rng, words: [Str]) -> Text { words[rng.below(words.size)] }
