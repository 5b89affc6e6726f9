import costlimit { Bound, Part, estimate, parse }
import random
import ./generators { random_rule }
import ./model_host { Limits, declare, paths }
import ./shop { estimated }

fn blamed(rule: Str) -> Text {
  span = estimated(rule).costliest.span
  rule[span.start..span.end]
}

test "the breakdown gives each node's runs, costs and size" {
  rows = estimated(`let w = "abc" in banned.filter(b => b.contains(w))`).breakdown.map(part => {
    "{"  ".repeat(part.depth)}{part.label} {part.runs} {part.own_cost} {part.total_cost} {part.size}"
  })

  expect rows == [
    "let w 1 1 2,004 50",
    "  literal 1 1 1 3",
    "  filter 1 51 2,002 50",
    "    banned 1 1 1 50",
    "    contains 50 1,850 1,950 0",
    "      b 50 50 50 12",
    "      w 50 50 50 3",
  ]
}

test "a cheap call that's made often is blamed before a dear one that's made once" {
  expect blamed(`[orders.contains(banned), orders.map(o => o.items.contains("abc"))]`)
    == `o.items.contains("abc")`
}

test "the cheaper side of a branch is listed, but isn't counted or blamed" {
  rule = "if true then orders.concat(orders) else [orders.concat([]), orders.concat(banned)]"
  expect blamed(rule) == "orders.concat(banned)"
  left_out = estimated(rule).breakdown.filter(part => not part.is_counted)
  expect left_out.map(part => part.label) == ["concat", "orders", "orders"]
  expect left_out.map(part => "{part.runs} {part.own_cost} {part.total_cost} {part.size}")
    == ["1 201 203 200", "1 1 1 100", "1 1 1 100"]
}

test "each kind of node has its label" {
  found = estimated("if orders[0].items.any(i => i) then [1] else let x = 1 in x")
  expect found.breakdown.map(part => part.label) == [
    "if", "any", ".items", "[]", "orders", "literal", "i", "list", "literal", "let x", "literal",
    "x",
  ]
}

test "a tie goes to the first side of a branch, and to the first node" {
  expect estimated("if 1 then 2 else 3").breakdown.map(part => part.is_counted)
    == [true, true, true, false]
  expect blamed("[orders.concat(banned), banned.concat(orders)]") == "orders.concat(banned)"
}

test "the loop that makes a bound unbounded or too large is the one that's blamed" {
  expect blamed("orders.map(o => o.notes.all(n => n > 1))") == "o.notes.all(n => n > 1)"
  expect blamed("huge.map(a => huge.map(b => 1))") == "huge.map(b => 1)"
}

fn number(bound: Bound) -> Int {
  :at_most(count) = bound else panic("every input that matters has a small limit")
  count
}

// The parts that are directly inside the one at `at`.
fn children(parts: [Part], at: Int) -> List<Part> {
  after = parts[at + 1..]
  end = after.find_where(part => part.depth <= parts[at].depth) else after.size
  after[..end].filter(part => part.depth == parts[at].depth + 1)
}

test "each part's figures follow from its children's, on either side of a branch" (seed: u64) {
  var rng = random.new(seed)
  var host = declare(Limits { sizes: Map.of(paths, path => (path, Int(rng.below(5)))) })

  // This test adds figures up, so `same` needs a number for the total of what `dashes` returns.
  host.operation("dashes", 2, :constant(0), :text(:max(:size(0), :size(1))))
  rule = parse(random_rule(edit rng))
  for _ in 0..100 {
    match estimate(host, rule).cost {
      :unbounded(input) => host.input(input, rng.below(5))
      // A limit on the whole input covers that path, and promises no list, so none is refused.
      :unbounded_total(path) =>
        host.input_total(if path.starts_with("rows") { "rows" } else { "grid" }, rng.below(5))
      :unbounded_magnitude(input) => host.input_magnitude(input, rng.below(5))
      :at_most(_) | :too_large => break
    }
  }

  parts = estimate(host, rule).breakdown
  expect parts[0].runs == :at_most(1) and parts[0].is_counted
  for at, part in parts {
    inside = children(parts, at)
    costs = inside.map(child => number(child.total_cost))
    inner = if part.label == "if" { costs[0] + max(costs[1], costs[2]) } else { costs.sum() }
    expect number(part.total_cost) == number(part.own_cost) + inner

    if part.label == "if" {
      counted = inside.filter(child => child.is_counted)
      expect counted.size == if part.is_counted { 2 } else { 0 }
      expect not part.is_counted or counted.sum(child => number(child.total_cost)) == inner
    } else {
      expect inside.all(child => child.is_counted == part.is_counted)
    }

    is_loop = ["map", "filter", "any", "all"].has(part.label)
    for i, child in inside {
      times = if is_loop and i == 1 and part.runs != :at_most(0) {
        number(inside[0].size)
      } else {
        1
      }

      expect number(child.runs) == number(part.runs) * times
    }
  }
}
