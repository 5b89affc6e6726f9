// The main proof is about every Run that `evaluates` a rule. If a slip made that false of some real
// evaluation, the proof would still pass, and say nothing about it. So these tests take what a real
// interpreter did, and try the definition on it.

import random
import ../tests/generators
import ../tests/interpreter { Meter, Trace, evaluate }
import ../tests/model_host { Limits, declare, paths }
import ./declarations { Declarations }
import ./inputs { keeps_to }
import ./parse { parse }
import ./path { parse_path }
import ./value { Held }

spec fn as_value(value: interpreter.Value) -> Value {
  match value {
    :null | :boolean(_) | :number(_) => Value { size: 0, magnitude: value.magnitude(), parts: [] }
    :text(text) => Value { size: text.size, magnitude: 0, parts: [] }
    :list(items) => Value {
      size: items.size,
      magnitude: 0,
      parts: items.map(item => Held { step: :item, value: as_value(item) }),
    }
    :record(fields) => Value {
      size: 0,
      magnitude: 0,
      parts: fields.map(field => Held { step: :field(field.0), value: as_value(field.1) }),
    }
  }
}

spec fn as_run(trace: Trace) -> Run {
  Run {
    value: as_value(trace.value),
    cost: trace.steps,
    inner: trace.inner.map(inner => as_run(inner)),
  }
}

// These two have no code. Each call tries their claims, since only a claim can use a spec function.
fn check_inputs(host: Declarations, limits: Limits, inputs: interpreter.Value) {
  tested claim host.admits(as_value(inputs))
  tested claim every path in paths {
    keeps_to(as_value(inputs), :size, parse_path(path), limits.sizes.get(path))
  }
}

fn check_trace(host: Declarations, rule: Expr, inputs: interpreter.Value, trace: Trace) {
  tested claim as_run(trace).evaluates(rule, host.operations, :inputs(as_value(inputs)))
}

// Evaluates a rule, and returns its steps.
fn check(
  text: Str,
  limits: Limits,
  inputs: [(Text, interpreter.Value)],
  error_at: Int? = none,
) -> Int {
  host = declare(limits)
  rule = parse(text)
  var meter = Meter { error_at }
  trace = evaluate(rule, inputs, edit meter)
  check_inputs(host, limits, :record(inputs))
  check_trace(host, rule, :record(inputs), trace)
  trace.steps
}

test "the proof covers each kind of node and operation, with an error at any step or none" {
  tags: interpreter.Value = :list([:text("a"), :text("bc"), :text("def")])
  row: interpreter.Value = :record([("tags", tags), ("undeclared", tags)])
  inputs: List<(Text, interpreter.Value)> = [("rows", :list([row, row])), ("grid", :list([tags]))]
  limits = Limits {
    sizes: Map.of_pairs([
      ("rows", 2),
      ("rows[]", 0),
      ("rows[].tags", 3),
      ("rows[].tags[]", 3),
      ("grid", 1),
      ("grid[]", 3),
    ]),
  }

  rule = each(
    `[1, "text", true, [], rows, search(rows).tags, rows.missing]`,
    "[if true then rows else grid, if false then rows else grid]",
    "let rows = grid in let x = rows in let rows = 1 in [x, rows, grid]",
    "rows.map(row => row.tags.filter(tag => tag))",
    "[search(grid).any(tag => tag), search(grid).any(tag => 0)]",
    "[search(grid).all(tag => tag), search(grid).all(tag => 1)]",
    "[concat(rows, grid), longer(rows, grid), longer(grid, rows), pairs(search(grid), rows)]",
    "[half(flatten(grid)), search(flatten(grid)), dashes(rows, grid), shuffle(search(grid))]",
    "[0.5, 3.000, minus(2, 5), times(2.5, minus(0, 2.5)), size(rows), sum([1, 2.5]), same(1, 1)]",
    "[range(2.5), take(search(grid), 2), take(range(3), 7), take(rows, 0), take(1, 1)]",
    "[drop(rows, 1), drop(rows, 5), slice(search(grid), 1, 2.5), between(2, 4), between(4, 2)]",
    `[spill(search(grid), rows), spill(rows, "abc"), padding("ab", 5), padding(rows, 1)]`,
    "let m = 1 in let n = m in [drop(rows, n), [0, 2].map(n => between(n, 3)), drop(rows, rows.x)]",
  )

  steps = check(rule, limits, inputs)
  for error_at in 0..steps {
    expect error_at <= check(rule, limits, inputs, error_at) <= steps
  }
}

test "the proof covers what the interpreter does with a random rule" (seed: u64) {
  var rng = random.new(seed)
  sizes = generators.random_sizes(edit rng)
  rule = if each(true, false) {
    generators.random_rule(edit rng)
  } else {
    generators.random_counting_rule(edit rng)
  }

  sample = generators.random_sample(edit rng, sizes)
  steps = check(rule, sample.limits, sample.inputs)
  expect check(rule, sample.limits, sample.inputs, error_at: rng.below(steps)) <= steps
}
