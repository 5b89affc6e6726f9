import costlimit {
  BadPath, Budget, Count, Expr, Limit, ListWithFields, NoSuchInput, estimate, largest_limit, parse,
}
import ./shop { estimated, extended_shop }

fn limit(rule: Str, input: Str, cost: Count) -> Limit {
  largest_limit(extended_shop(), parse(rule), input, Budget { cost })
}

// This costs 2 + orders * (4 + 2 * items).
const nested = "orders.map(o => o.items.map(i => i))"

test "a rule fits a budget that it meets exactly" {
  expect estimated(nested).fits(Budget { cost: 4_402, output_size: 100 })
  expect not estimated(nested).fits(Budget { cost: 4_401 })
  expect not estimated(nested).fits(Budget { cost: 4_402, output_size: 99 })
  expect not estimated("events.map(e => e)").fits(Budget { cost: Int.max_value() })
}

test "the largest limit is found for an input, or for a path inside one" {
  expect limit(nested, "orders", 442) == :up_to(10) and limit(nested, "orders", 441) == :up_to(9)
  expect limit(nested, "orders[].items", 1_002) == :up_to(3)
  expect limit(nested, "orders", 2) == :up_to(0)
  expect limit(nested, "orders", 44_002) == :up_to(1_000)
}

test "an input that's used twice shrinks in both places" {
  expect limit("orders.map(a => orders.map(b => 1))", "orders", 2 + 30 * 63) == :up_to(30)
}

test "the input that an unbounded verdict names can be given a limit that passes" {
  var host = extended_shop()
  rule = parse("orders.map(o => o.notes.map(n => n))")
  budget = Budget { cost: 2_000 }
  :unbounded(input) = estimate(host, rule).cost else panic("notes have no limit")
  expect largest_limit(host, rule, input, budget) == :up_to(7)
  host.input(input, 7)
  expect estimate(host, rule).fits(budget)
}

test "a verdict doesn't mistake a field with a dot in its name for a path that has a limit" {
  var host = extended_shop()
  host.input("labels.app.name", 5)

  // This is the tree of labels["app.name"].any(x => x).
  label = Expr { node: :field(parse("labels"), "app.name") }
  rule = Expr { node: :iterate(:any, label, "x", parse("x")) }
  :unbounded(input) = estimate(host, rule).cost else panic("that label has no limit")
  expect largest_limit(host, rule, input, Budget { cost: 23 }) == :up_to(10)
  host.input(input, 10)
  expect estimate(host, rule).cost == :at_most(23)
}

test "a name that's cut short isn't taken for some other path" {
  var host = extended_shop()
  rule = parse("orders.{"n".repeat(300)}.any(x => x)")
  :unbounded(input) = estimate(host, rule).cost else panic("that field has no limit")
  expect largest_limit(host, rule, input, Budget { cost: 23 }) fails BadPath { .. }
  expect host.input(input, 10) fails BadPath { .. }
}

test "the chosen input may not be the trouble" {
  expect limit(nested, "banned", 5_000) == :not_needed
  expect limit(nested, "banned", 4_000) == :impossible
  expect limit(nested, "orders[].items", 401) == :impossible
}

test "a budget can limit the result's size" {
  budget = Budget { cost: 1_000, output_size: 60 }
  expect largest_limit(extended_shop(), parse("orders.concat(banned)"), "orders", budget)
    == :up_to(10)
}

test "the search reaches the largest Int" {
  budget = Budget { cost: Int.max_value(), output_size: Int.max_value() }
  expect largest_limit(extended_shop(), parse("events"), "events", budget)
    == :up_to(Int.max_value())
  expect limit("events.map(e => e)", "events", Int.max_value()) == :up_to((1 << 62) - 2)
}

fn total_limit(rule: Str, input: Str) -> Limit {
  largest_limit(extended_shop(), parse(rule), input, Budget { cost: 10 }, :total)
}

test "a search checks the input, then whether the limit could be declared, and then the rule" {
  expect total_limit("typo", "nope[]") fails NoSuchInput { path: "nope[]" }
  expect total_limit(each("typo", "1"), "orders[][]") fails ListWithFields { path: "orders[]" }
  expect total_limit("typo", "orders[]") fails :unknown_name("typo", _)
}

expect limit(nested, "ordres", 10) fails NoSuchInput { path: "ordres" }
expect limit(nested, "orders.", 10) fails BadPath { .. }
expect limit("typo", "orders", 10) fails :unknown_name("typo", _)
