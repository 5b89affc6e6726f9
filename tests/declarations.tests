import costlimit {
  BadPath, Budget, Declarations, ListWithFields, Measure, NoSuchArgument, NoSuchInput, RuleError,
  estimate, largest_limit, parse,
}
import random
import ../test/helpers { set_limit }
import ./shop { cost, estimated, extended_shop }

test "a later declaration replaces an earlier one, and a bad one changes nothing" {
  var host = extended_shop()
  rule = parse("orders.map(o => size(o))")
  host.operation("size", 1, :constant(7), :scalar)
  expect host.operation("size", 1, :size(1), :scalar) fails NoSuchArgument { argument: 1, .. }
  expect host.operation("size", 1, :size(0), :part(2, [])) fails NoSuchArgument { argument: 2, .. }
  expect host.input("orders[", 1) fails BadPath { path: "orders[" }
  expect estimate(host, rule).cost == :at_most(2 + 100 * 10)
  host.input("orders")
  expect estimate(host, rule).cost == :unbounded("orders")
}

test "an estimate keeps the declarations that it was made with" {
  var host = extended_shop()
  first = estimated("orders", host)
  host.input("orders[].items", 5)
  expect first.output.at([:item, :field("items")]).size == :at_most(20)
  expect estimated("orders", host).output.at([:item, :field("items")]).size == :at_most(5)
}

test "operations of the same name and different arities keep their own costs" {
  var host = Declarations.new()
  for arity in each([1, 2], [2, 1]) { host.operation("-", arity, :constant(10 * arity), :scalar) }
  expect estimate(host, parse("-1")).cost == :at_most(2 + 10)
  expect estimate(host, parse("1 - 1")).cost == :at_most(3 + 20)
}

test "a total limit that a mistaken rule asks for can't make an order a list" {
  var host = extended_shop()
  mistaken = "orders.all(o => o.take(1) == o.take(1))"
  budget = Budget { cost: 1_000_000 }
  expect cost(mistaken, host) == :unbounded_total("orders[][]")
  expect host.input_total("orders[][]", 0) fails ListWithFields { path: "orders[]" }
  expect largest_limit(host, parse(mistaken), "orders[][]", budget, :total) fails ListWithFields {
    path: "orders[]",
  }

  expect cost("orders == orders", host) == :unbounded_total("orders[]")

  // This is what REFERENCE.md says to do instead.
  host.input_total("orders[]", 2_000)
  expect cost("orders == orders", host) == :at_most(200_103)
  expect cost(mistaken, host) is :at_most(_)
}

test "a promised list can't be given a field, nor a record be promised to be a list" {
  var host = extended_shop()
  expect host.input("orders.count", each(none, some(5))) fails ListWithFields { path: "orders" }
  expect host.input_total("orders.count", 5) fails ListWithFields { path: "orders" }
  expect host.input_magnitude("orders.count", 5) fails ListWithFields { path: "orders" }
  expect host.input_total("page[]", 5) fails ListWithFields { path: "page" }
  expect host.input("orders[][]", 5) succeeds
}

// The shortest start of `path` that these declarations promise to be a list, and also give a field.
fn first_that_is_both(declared: [(Measure, Text)], path: Str) -> Text? {
  List.filled_by(path.size, length => "{path[..length]}").first_where(outer => {
    declared.any(((measure, other)) => measure is :total and other.starts_with("{outer}[]"))
      and declared.any(((_, other)) => other.starts_with("{outer}."))
  })
}

// The path that a call says would be both a promised list and a record, if it says so.
fn refused_path(call: fn() fails BadPath | ListWithFields | NoSuchInput | RuleError) -> Text? {
  call() catch ListWithFields(refusal) { return refusal.path }
  none
}

test "a declaration or a search is refused just when a path would be a list with a field" (
  seed: u64,
) {
  var rng = random.new(seed), host = Declarations.new(), declared = List<(Measure, Text)>()
  host.input("a")
  steps: List<Text> = ["[]", "[]", ".x", ".y"]
  rule = parse("a")
  budget = Budget { cost: 1 }
  for _ in 0..12 {
    measure = Measure.all[rng.below(3)]
    path = "a" + List.filled_by(rng.below(5), _ => steps[rng.below(4)]).join("")
    if first_that_is_both(declared + [(measure, path)], path) is some(both) {
      expect refused_path(() => set_limit(edit host, measure, path, 3)) == both
      expect refused_path(() => { _ = largest_limit(host, rule, path, budget, measure) }) == both
      continue
    }

    expect largest_limit(host, rule, path, budget, measure) == :not_needed
    if measure is :size and rng.below(2) == 0 {
      host.input(path)
    } else {
      set_limit(edit host, measure, path, 3)
    }

    declared.push((measure, path))
  }
}

test "of several paths that would be both, the error names the shortest, as a verdict would" {
  var host = Declarations.new()
  host.input(`a["b c"].x`)
  host.input_magnitude(`a["b c"][].y`, 1)
  expect host.input_total(`["a"]["b c"][][]`, 1) fails ListWithFields { path: `a["b c"]` }
}

test "the error cuts a long path short, as a verdict would" {
  var host = extended_shop()
  name = "n".repeat(300)
  host.input("{name}.x")
  expect refused_path(() => host.input_total("{name}[]", 1)) == "{"n".repeat(256)} …"
}

test "a refused declaration leaves no field or promise behind" {
  var host = Declarations.new()
  host.input("a[].x")
  expect host.input_total("a[][].y", 1) fails ListWithFields { path: "a[]" }
  expect host.input("a.count") succeeds
}

expect "{ListWithFields { path: "orders[]" }}"
  == "orders[] can't be both a promised list and a record with a declared field"
