// How an estimate's work grows. It's measured in bytes allocated, which don't vary as times do.

import costlimit { Declarations, Measure, estimate, parse }
import random
import sim
import ../test/helpers { set_limit }
import ./generators { random_rule, random_sizes }
import ./model_host { Limits, declare }

// The work for a rule in which `rows` may be any of so many records. Each has limits at `paths`.
fn work(take host: Declarations, records: Int, paths: [Text], body: Str) -> Int {
  names = List.filled_by(records, i => "r{i}")
  for name in names {
    for path in paths { host.input(name + path, 3) }
  }

  rule = parse("[{names.join(",")}].map(rows => {body})")
  sim.bytes_allocated(() => { _ = estimate(host, rule) })
}

test "reading a list of records from any of many records takes work in proportion to them" {
  few = work(Declarations.new(), 64, [".items[].name"], "rows.items")
  many = work(Declarations.new(), 512, [".items[].name"], "rows.items")

  // That's eight times the records, and the rest allows for how lists and sets grow.
  expect many <= 12 * few
}

test "whatever a rule does with any of many records, the work is in proportion to them" (
  seed: u64,
) {
  var rng = random.new(seed)
  host = declare(random_sizes(edit rng))
  paths = List.filled_by(4, _ => {
    List.filled_by(rng.below(5), _ => if rng.below(2) == 0 { "[]" } else { ".tags" }).join("")
  })

  body = random_rule(edit rng, 3, ["rows", "rows.tags", "search(rows)"])
  expect work(host, 256, paths, body) <= 12 * work(host, 32, paths, body)
}

// The work for choosing often between lists that may be any of many records at each level.
fn work_for_levels(levels: Size) -> Int {
  var host = Declarations.new()
  names = List.filled_by(1_000, i => "r{i}")
  for i, name in names {
    host.input_total(name, 10 + i)
    host.input_total("{name}.note", 5)
  }

  deepen = "let x = if true then [x] else r in ".repeat(levels)
  rule = parse("[{names.join(",")}].map(r => let x = r in {deepen}[{"[x, x],".repeat(200)}])")
  sim.bytes_allocated(() => { _ = estimate(host, rule) })
}

test "records with total limits aren't gone through again at each level of a list" {
  expect work_for_levels(60) <= 6 * work_for_levels(1)
}

// The work for a rule if two inputs each have a limit at the end of these steps.
fn work_under(take host: Declarations, measure: Measure, steps: [Str], rule: Str) -> Int {
  for input in ["left", "right"] { set_limit(edit host, measure, input + steps.join(""), 5) }

  tree = parse(rule)
  sim.bytes_allocated(() => { _ = estimate(host, tree) })
}

test "the levels of a declared path that a rule doesn't reach take no work" (seed: u64) {
  var rng = random.new(seed)
  host = declare(random_sizes(edit rng))
  measure = each(Measure.all)
  steps = List.filled_by(120, _ => if rng.below(20) > 0 { "[]" } else { ".tags" })

  // These rules are too small to reach 20 levels into an input.
  rule = random_rule(edit rng, 3, ["left", "right", "rows"])
  expect work_under(host, measure, steps, rule) == work_under(host, measure, steps[..20], rule)
}

test "nor do they when a rule chooses between that path and an output of any depth" {
  host = declare(Limits { sizes: Map.of(model_host.paths, path => (path, 3)) })
  measure = each(Measure.all)
  steps = List.filled_by(120, _ => "[]")
  output = each("dashes(rows, rows)", "dashes(right, right)")
  rule = each("[left, {output}]", "[{output}, left]")
  expect work_under(host, measure, steps, rule) == work_under(host, measure, steps[..20], rule)
}
