import costlimit { Budget, Declarations, Formula, NoSuchArgument, estimate, largest_limit, parse }
import ./shop { cost, estimated, extended_shop, total }

fn doubled(times: Size, body: Str = "x") -> Text {
  "let x = 1 in {"let x = [x, x] in ".repeat(times)}{body}"
}

const addresses_for_each = "let all = orders.map(o => o.address) in orders.map(o => all)"

test "a literal's total is its size, and a written list adds its items' to its length" {
  expect total(each("1", "true", "[]", "events.any(e => e)")) == :at_most(0)
  expect total(`"héllo"`) == :at_most(6)
  expect total(`[[1, 2], "abc"]`) == :at_most(7)
}

test "a literal holds nothing, though its parts keep their sizes" {
  part = estimated(`"abc".x`).output
  expect part.size == :at_most(3) and part.total == :at_most(0)
}

test "one of several values has the largest of their totals" {
  expect total(`if true then ["abc"] else [1, 2]`) == :at_most(4)
  expect total(`[[1, 2], "abc"].map(x => x)`) == :at_most(2 + 2 * 3)
  expect total(`[[1, 2], "abc"].filter(x => x)`) == :at_most(7)
}

test "what's held twice counts twice, and the total doesn't wrap around" {
  found = estimated(doubled(60))
  expect found.cost == :at_most(243) and found.output.size == :at_most(2)
  expect found.output.total == :at_most((1 << 61) - 2)
  expect total(doubled(62)) == :at_most(Int.max_value() - 1)
  expect total(doubled(63)) == :too_large
}

test "a map follows the list rule" {
  found = estimated(addresses_for_each)
  expect found.cost == :at_most(505) and found.output.size == :at_most(100)
  expect found.output.total == :at_most(3_010_100)
  expect found.output.at([:item]).total == :at_most(30_100)
  expect total("[].map(x => events)") == :at_most(0)
}

test "an input needs a total limit, whatever its size limit is" {
  var host = extended_shop()
  found = estimated("[events]", host)
  expect found.cost == :at_most(2) and found.output.size == :at_most(1)
  expect found.output.total == :unbounded_total("events")
  host.input("events", 10)
  expect total("[events]", host) == :unbounded_total("events")
  host.input_total("events", 4_000)
  expect total("[events]", host) == :at_most(4_001)
  expect total("events.filter(e => true)", host) == :at_most(4_000)
  expect estimated("events", host).output.size == :at_most(10)
  host.input("events")
  expect total("events.filter(e => true)", host) == :at_most(4_000)
}

test "a value inside an input has the smallest total limit on the way to it" {
  var host = extended_shop()
  host.input_total("orders[]", 2_000)
  expect total("orders", host) == :at_most(200_100)
  expect total("orders.map(o => o.status)", host) == :at_most(200_100)
  expect total("orders.map(o => o.address)", host) == :at_most(30_100)
  host.input_total("orders", 60_000)
  expect total("orders", host) == :at_most(60_000)
}

test "a promised list's total follows its size limit, as that's taken away and replaced" {
  var host = extended_shop()
  host.input_total("orders[]", 2_000)
  expect cost("orders == orders", host) == :at_most(200_103)
  host.input("orders")
  expect cost("orders == orders", host) == :unbounded("orders")
  host.input("orders", 10)
  expect cost("orders == orders", host) == :at_most(20_013)
}

test "a total limit says that an input exists, but doesn't stand in for a size limit" {
  var host = Declarations.new()
  host.input_total("events", 4_000)
  expect estimated("events.all(e => true)", host).cost == :unbounded("events")
  expect total("events.map(e => e)", host) == :unbounded("events")
}

test "of two inputs that a value may come from, the verdict names the one with no total limit" {
  var host = extended_shop()
  host.input_total("user", 40)
  value = each("if true then user else events", "if true then events else user")
  expect total("({value}).x", host) == :unbounded_total("events.x")
}

test "a budget may limit the total, and `output_size` still limits only the outermost list" {
  found = estimated(doubled(60))
  budget = Budget { cost: 1_000, output_size: 2 }
  expect found.fits(budget)
  expect not found.fits(Budget { ..budget, output_total: each(1_000_000, (1 << 61) - 3) })
  expect found.fits(Budget { ..budget, output_total: (1 << 61) - 2 })
  endless = estimated(each(doubled(63), "[events]"))
  expect not endless.fits(Budget { ..budget, output_total: Int.max_value() })
}

test "the largest limit keeps the total within budget" {
  var host = extended_shop()
  budget = Budget { cost: 1_000_000, output_total: 100_000 }
  expect largest_limit(host, parse(addresses_for_each), "orders", budget) == :up_to(18)
  host.input("orders", 18)
  expect total(addresses_for_each, host) == :at_most(97_542)
}

test "the largest limit is a size limit by default, even for an input that has only a total limit" {
  var host = extended_shop()
  host.input_total("tags[]", 9)
  budget = Budget { cost: 10, output_total: 105 }
  expect largest_limit(host, parse("events"), "events", budget) == :impossible
  expect largest_limit(host, parse("tags"), "tags", budget) == :up_to(10)
  host.input_total("tags", 105)
  expect largest_limit(host, parse("tags"), "tags", budget) == :not_needed
}

test "the search can vary a total limit, and leaves the other limits as they are" {
  var host = extended_shop()
  budget = Budget { cost: 1_000, output_total: 100_000 }
  expect largest_limit(host, parse("orders"), "orders[]", budget, :total) == :up_to(999)
  expect largest_limit(host, parse("orders"), "orders", budget, :total) == :up_to(100_000)
  host.input_total("orders", 60_000)
  expect largest_limit(host, parse("orders"), "orders[]", budget, :total) == :not_needed
  expect largest_limit(host, parse("events.all(e => true)"), "events", budget, :total)
    == :impossible
}

test "a total limit that's already declared doesn't count toward not being needed" {
  var host = extended_shop()
  host.input_total("orders[]", 5)
  budget = Budget { cost: 1_000, output_total: 100_000 }
  expect largest_limit(host, parse("orders"), "orders[]", budget, :total) == :up_to(999)
}

test "a total limit is needed if only its promise of a list makes the rule fit" {
  var host = Declarations.new()
  host.input("tags", 0)
  rule = parse("tags")
  budget = Budget { cost: 1, output_total: 0 }
  expect not estimate(host, rule).fits(budget)
  expect largest_limit(host, rule, "tags[]", budget, :total) == :up_to(Int.max_value())
  host.input_total(each("tags[]", "tags[].name"), 7)
  expect largest_limit(host, rule, "tags[]", budget, :total) == :not_needed
}

test "a formula may name an argument's total" {
  expect estimated(`[[1, 2], "abc"] == events`).cost == :at_most(14)
  found = estimated(doubled(60, "x == x"))
  expect found.cost == :at_most((1 << 61) + 243) and found.costliest.label == "=="
  expect found.output.total == :at_most(0)

  var host = extended_shop()
  expect host.operation("f", 1, :total(1), :scalar) fails NoSuchArgument { argument: 1, .. }
}

test "a cost's verdict says which kind of limit the first unbounded part needs" {
  expect estimated("[events == events, events.any(e => e)]").cost == :unbounded_total("events")
  expect estimated("[events.any(e => e), events == events]").cost == :unbounded("events")
  expect estimated("events.any(e => e == e)").cost == :unbounded("events")
  expect estimated("[].any(x => events == events)").cost == :at_most(2)
}

test "a text output's total is its size, but :at_most may nest to any depth" {
  var host = extended_shop()
  for is_text in [true, false] {
    both: Formula = :sum(:size(0), :size(1))
    host.operation("join", 2, both, if is_text { :text(both) } else { :at_most(both) })
    output = estimated(`[join("ab", "cde")]`, host).output
    expect output.size == :at_most(1) and output.at([:item]).size == :at_most(5)
    expect output.total == if is_text { :at_most(6) } else { :too_large }
    expect output.at([:item, :item]).size == :at_most(if is_text { 0 } else { 5 })
    expect output.at([:item, :item]).total == if is_text { :at_most(0) } else { :too_large }
    expect total(`join("", "")`, host) == :at_most(0)
    expect total(`join("", events)`, host)
      == if is_text { :unbounded("events") } else { :too_large }
  }
}

test "a :list output follows the list rule, a :part has its own total, and :either the larger" {
  var host = extended_shop()
  host.operation("thrice", 1, :constant(0), :list(:constant(3), :text(:total(0))))
  expect total(`[["abc"], "de"][0]`, host) == :at_most(4)
  expect total(`"de".or_else(["abc"])`, host) == :at_most(4)
  expect total(`thrice(["abc"])`, host) == :at_most(3 + 3 * 4)
}
