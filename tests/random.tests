import costlimit {
  Bound, Budget, Declarations, ListWithFields, Measure, Part, Shape, Span, estimate, largest_limit,
  parse,
}
import random { Rng }
import ../test/helpers { set_limit }
import ./generators {
  half_unlimited_sizes, random_counting_rule, random_inputs, random_limits, random_rule,
  random_sample, random_sizes,
}
import ./interpreter { Meter, Value, evaluate }
import ./model_host { Limits, declare, number_paths, paths }

fn is_under(count: Int, bound: Bound) -> Bool {
  if bound is :at_most(most) { count <= most } else { true }
}

fn has_shape(value: Value, shape: Shape) -> Bool {
  is_under(value.size(), shape.size)
    and is_under(value.total(), shape.total)
    and is_under(value.magnitude(), shape.magnitude)
    and value.items().all(item => has_shape(item, shape.part(:item)))
    and (value is not :record(_)
      or ["tags", "count"].all(name => has_shape(value.field(name), shape.part(:field(name)))))
}

// A test that calls this runs once with each kind of rule.
fn either_rule(edit rng: Rng) -> Text {
  if each(true, false) {
    random_rule(edit rng)
  } else {
    random_counting_rule(edit rng, rng.below(3) == 0)
  }
}

test "no evaluation goes over the bound, for the whole rule or for any node" (seed: u64) {
  var rng = random.new(seed)
  limits = random_sizes(edit rng)
  rule = parse(either_rule(edit rng))

  for _ in 0..3 {
    sample = random_sample(edit rng, limits)
    found = estimate(declare(sample.limits), rule)
    var meter = Meter {}
    value = evaluate(rule, sample.inputs, edit meter).value
    expect is_under(meter.steps.values().sum(), found.cost)
    expect has_shape(value, found.output)
    for part in found.breakdown {
      expect is_under(meter.runs.get((part.span.start, part.span.end)) else 0, part.runs)
      expect is_under(meter.steps.get((part.span.start, part.span.end)) else 0, part.own_cost)
    }
  }
}

test "the counted parts add up to the bound, or lead to an input with no limit" (seed: u64) {
  var rng = random.new(seed)
  limits = random_sizes(edit rng)
  rule = random_rule(edit rng)

  // Few rules are too large by chance, so each is also compared with an :at_most output.
  found = estimate(declare(limits), parse(each(rule, "same({rule}, dashes(rows, grid))")))
  expect found.breakdown[0].total_cost == found.cost

  match found.cost {
    :at_most(cost) => {
      own_costs = found.breakdown.filter(part => part.is_counted).map(part => {
        :at_most(own) = part.own_cost else panic("a part of a bounded rule is bounded")
        Int(own)
      })

      expect own_costs.sum() == cost
      expect found.costliest.own_cost is :at_most(worst) and own_costs.max() == worst
    }
    :unbounded(input) => {
      expect input.starts_with("rows") or input.starts_with("grid")
      expect not limits.sizes.has(input)
      expect found.costliest.own_cost == found.cost
    }
    :unbounded_total(_) | :unbounded_magnitude(_) => {
      expect found.costliest.own_cost == found.cost
    }
    :too_large => {
      // These rules and limits are small, so only the total of an :at_most output can do that.
      expect ["same", "dashes"].all(name => found.breakdown.any(part => part.label == name))
      expect found.costliest.own_cost == found.cost
    }
  }
}

// Declares the total limit that a verdict asks for, or if that's refused, the one that REFERENCE.md
// says to. Returns the path that got it.
fn limit_total(edit host: Declarations, path: Str) -> Text {
  host.input_total(path, 9) catch ListWithFields(refusal) {
    host.input_total(refusal.path, 9)
    return refusal.path
  }

  path
}

// Declares a size or a magnitude limit, and returns false if that's refused, as it is for a field
// of one of the lists that those total limits promise.
fn try_limit(edit host: Declarations, measure: Measure, path: Str, totals: [Text]) -> Bool {
  set_limit(edit host, measure, path, 3) catch ListWithFields(refusal) {
    expect path.starts_with("{refusal.path}.")
    expect totals.any(limited => limited.starts_with("{refusal.path}[]"))
    return false
  }

  true
}

test "a verdict names an input that has no limit, and that the cost depends on" (seed: u64) {
  var rng = random.new(seed)
  limits = half_unlimited_sizes(edit rng)
  var host = declare(limits)
  text = random_rule(edit rng)
  rule = parse(text)

  // Limit each input that's named, until none is.
  var named = List<Text>(), totals = List<Text>()
  loop {
    cost = estimate(host, rule).cost
    if cost is :unbounded_total(path) {
      expect not totals.any(limited => path.starts_with(limited))
      totals.push(limit_total(edit host, path))
      continue
    }

    :unbounded(input) = cost else break
    expect not limits.sizes.has(input)
    expect not named.has(input)
    if not try_limit(edit host, :size, input, totals) { break }
    named.push(input)
  }

  // A total limit may have done instead of any of them.
  if not totals.is_empty() { return }

  // Each was needed. But `pairs` and `same` cost a minimum, where a later limit may do instead.
  for input in if text.contains("pairs") or text.contains("same") {
    named.last_items(1)
  } else {
    named
  } {
    var without = copy host
    without.input(input)
    expect estimate(without, rule).cost == :unbounded(input)
  }
}

test "no verdict anywhere in an estimate asks for a limit that's been declared" (seed: u64) {
  var rng = random.new(seed)
  limits = random_sample(edit rng, half_unlimited_sizes(edit rng)).limits
  var host = declare(limits)

  // With this, a size may need a total limit too.
  host.operation("stars", 1, :constant(0), :text(:total(0)))
  found = estimate(host, parse(either_rule(edit rng)))

  var verdicts = List<Bound>()
  for part in found.breakdown {
    verdicts.extend([part.runs, part.own_cost, part.total_cost, part.size])
  }

  item = found.output.part(:item)
  for shape in [found.output, item, item.part(:item), item.part(:field("tags"))] {
    verdicts.extend([shape.size, shape.total, shape.magnitude])
  }

  for verdict in verdicts {
    if verdict is :unbounded(path) { expect not limits.sizes.has(path) }
    if verdict is :unbounded_total(path) {
      expect not limits.totals.any((limited, _) => path.starts_with(limited))
    }

    if verdict is :unbounded_magnitude(path) { expect not limits.magnitudes.has(path) }
  }
}

test "declaring each limit that a verdict asks for ends, unless it's on a list's field" (
  seed: u64,
) {
  var rng = random.new(seed), host = declare(random_sizes(edit rng)), asked = List<Bound>()
  var totals = List<Text>()
  rule = parse(random_counting_rule(edit rng))
  loop {
    cost = estimate(host, rule).cost
    expect not asked.has(cost)
    match cost {
      :unbounded(path) => if not try_limit(edit host, :size, path, totals) { break }
      :unbounded_total(path) => totals.push(limit_total(edit host, path))
      :unbounded_magnitude(path) => if not try_limit(edit host, :magnitude, path, totals) { break }
      :at_most(_) | :too_large => break
    }

    asked.push(cost)
  }
}

test "what's too large is still too large once every input has a limit" (seed: u64) {
  var rng = random.new(seed)
  limits = half_unlimited_sizes(edit rng)
  list = either_rule(edit rng)
  rule = parse(
    each(
      "take({list}, same(0, 0))",
      "pairs(range(same(0, 0)), {list})",
      "dashes({list}, rows).filter(x => true)",
    )
  )

  // A small limit could make a count 0, which would bring back anything that it multiplies.
  var limited =
    declare(Limits { sizes: Map.of(paths, path => (path, limits.sizes.get(path) else 1_000)) })
  for path in number_paths { limited.input_magnitude(path, 1_000) }

  before = estimate(declare(limits), rule)
  after = estimate(limited, rule)
  expect before.cost != :too_large or after.cost == :too_large
  expect before.output.size != :too_large or after.output.size == :too_large
  expect before.output.total != :too_large or after.output.total == :too_large
}

test "magnitude limits change nothing else unless an operation names a magnitude" (seed: u64) {
  var rng = random.new(seed)
  limits = random_limits(edit rng)
  rule = parse(random_rule(edit rng))
  before = estimate(declare(Limits { ..limits, magnitudes: Map() }), rule)
  after = estimate(declare(limits), rule)
  expect after.breakdown == before.breakdown and after.output.total == before.output.total
}

test "a field has the same bounds in square brackets as after a dot" (seed: u64) {
  var rng = random.new(seed)
  host = declare(random_sizes(edit rng))
  text = either_rule(edit rng)
  dotted = estimate(host, parse(text))
  bracketed =
    estimate(host, parse(text.replace(".tags", `["tags"]`).replace(".count", `["count"]`)))
  expect bracketed.breakdown.map(part => Part { ..part, span: Span {} })
    == dotted.breakdown.map(part => Part { ..part, span: Span {} })
}

test "total limits change no size, nor the input that a size's verdict names" (seed: u64) {
  var rng = random.new(seed)
  limits = random_limits(edit rng)
  rule = parse(random_rule(edit rng))

  // One more is on a path that no size limit mentions. A promised list can't be given a field.
  extra = if limits.totals.has("grid[][]") { "rows[].notes[]" } else { "grid[].tags[]" }
  var host = declare(Limits { ..limits, magnitudes: Map() })
  host.input_total(extra, 1)
  expect estimate(host, rule).breakdown.map(part => part.size)
    == estimate(declare(Limits { sizes: limits.sizes }), rule).breakdown.map(part => part.size)
}

test "the largest limit is the one that trying each limit finds" (seed: u64) {
  var rng = random.new(seed)
  var host = declare(random_limits(edit rng))
  rule = parse(either_rule(edit rng))
  measure = each(Measure.all)
  choices = if measure is :magnitude { number_paths } else { paths }
  input = choices[rng.below(choices.size)]
  budget = Budget {
    cost: rng.below(300),
    output_size: if rng.below(3) == 0 { 8 } else { none },
    output_total: if rng.below(3) == 0 { 40 } else { none },
  }

  answer = largest_limit(host, rule, input, budget, measure)

  for limit in List.filled_by(20, i => i) + [300, 1 << 32, Int.max_value()] {
    set_limit(edit host, measure, input, limit)
    expect estimate(host, rule).fits(budget) == match answer {
      :up_to(most) => limit <= most
      :not_needed => true
      :impossible => false
    }
  }
}

test "whatever gives the number that's taken off, what's left is within the bound" (seed: u64) {
  var rng = random.new(seed)
  limits = random_sizes(edit rng)
  inputs = random_inputs(edit rng, limits)
  number = random_counting_rule(edit rng, true, rng.below(4))
  rule = parse(each("between({number}, 9)", "let n = {number} in between(n, 9)"))
  var host = declare(limits)
  for path in number_paths { host.input_magnitude(path, 3) }

  found = estimate(host, rule)
  var meter = Meter {}
  expect has_shape(evaluate(rule, inputs, edit meter).value, found.output)
  expect is_under(meter.total, found.cost)
}

test "the bound is met exactly when nothing is skipped and every input is full" {
  row = Value.record([("tags", :list(List.filled(2, Value.text("x"))))])
  inputs: List<(Text, Value)> = [("rows", :list(List.filled(3, row)))]
  rule = parse(
    each(
      "rows.map(r => r.tags.map(t => [t, r]))",
      "let tags = flatten(rows.map(r => r.tags)) in pairs(tags, concat(rows, rows)).map(p => half(p))",
      "if true then rows.filter(r => true).all(r => search(r.tags)) else 0",
      "let first = 2020 in between(first, 2027).map(year => drop(rows, 1))",
      `[spill(rows, rows), slice(rows, 1, 3).map(r => padding("ab", 5))]`,
    )
  )

  sizes =
    Map<Text, Int>.of_pairs([("rows", 3), ("rows[]", 0), ("rows[].tags", 2), ("rows[].tags[]", 1)])
  var meter = Meter {}
  _ = evaluate(rule, inputs, edit meter)
  expect estimate(declare(Limits { sizes }), rule).cost == :at_most(meter.steps.values().sum())
}
