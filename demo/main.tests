import system { FakeStdout }

fn printed(rule: Str) -> List<Text> {
  var stdout = FakeStdout.new()
  with Console = edit stdout { review(shop(), rule) }
  stdout.out.utf8_lossy().lines().map(line => "{line.trim()}")
}

test "the samples are within budget, over it, and unbounded" {
  expect printed(samples[0]).last() == "It's within budget."
  expect printed(samples[1]).has("Costliest part: i.name.contains(word)")
  expect printed(samples[2]).last_items(5) == [
    "Cost: unbounded (events has no limit). Result size: 0.",
    "Result total: 0.",
    "Costliest part: events.all(e => e.amount > 0)",
    "It's over the budget of 1,000,000.",
    "It would pass with events limited to 166,666.",
  ]
}

test "== costs the smaller of its arguments' totals" {
  expect printed(samples[3]).has("Costliest part: a.address == b.address")
  expect printed(samples[3]).last() == "It would pass with orders limited to 57."
  expect printed("events == events")
    .has("Cost: unbounded (events has no total limit). Result size: 0.")
}

test "a take bounds a loop over an input with no limit" {
  expect printed(samples[4]).has("Cost: 77. Result size: 0.")
  expect printed("orders.take(page.size)").has("Cost: 54. Result size: 50.")
}

test "a range needs a magnitude limit, and the demo offers one" {
  lines = printed(samples[5])
  expect lines.has("Cost: unbounded (page.count has no magnitude limit). Result size: 0.")
  expect lines.last() == "It would pass with page.count within 1,654 of 0."
}

test "a drop, a slice and a range between two numbers count only what's left" {
  expect printed(samples[6]).has("Cost: 179. Result size: 0.")
  expect printed("range(2020, 2027)").has("Cost: 10. Result size: 7.")
  expect printed("orders.drop(97)").has("Cost: 4. Result size: 3.")
  expect printed("events.slice(90, 93)").has("Cost: 5. Result size: 3.")
  expect printed("orders.drop(page.size)").has("Cost: 5. Result size: 100.")
}

test "squaring costs the same each time, so only the shop's cap on digits can stop it" {
  lines = printed("let x = {each("3", "0.3")} in {"let x = x * x in ".repeat(40)}x")
  expect lines.has("Cost: 203. Result size: 0.") and lines.last() == "It's within budget."
}

fn cost(host: Declarations, rule: Str) -> Bound { estimate(host, parse(rule)).cost }

// What a call's failure says, if it fails.
fn refusal<E: Shown>(call: fn() fails E) -> Text? {
  call() catch e { return "{e}" }
  none
}

fn is_both(path: Str) -> Text {
  "{path} can't be both a promised list and a record with a declared field"
}

test "a total limit that a mistaken rule asks for can't make an order a list" {
  var host = shop()
  mistaken = "orders.all(o => o.take(1) == o.take(1))"
  expect cost(host, mistaken) == :unbounded_total("orders[][]")
  expect refusal(() => host.input_total("orders[][]", 0)) == is_both("orders[]")
  expect refusal(() => {
    _ = largest_limit(host, parse(mistaken), "orders[][]", budget, :total)
  }) == is_both("orders[]")

  expect cost(host, "orders == orders") == :unbounded_total("orders[]")

  // This is what README.md says to do instead.
  host.input_total("orders[]", 2_000)
  expect cost(host, "orders == orders") == :at_most(200_103)
  expect cost(host, mistaken) is :at_most(_)
}

test "a promised list can't be given a field, nor a record be promised to be a list" {
  var host = shop()
  expect refusal(() => host.input("orders.count", each(none, some(5)))) == is_both("orders")
  expect refusal(() => host.input_total("orders.count", 5)) == is_both("orders")
  expect refusal(() => host.input_magnitude("orders.count", 5)) == is_both("orders")
  expect refusal(() => host.input_total("page[]", 5)) == is_both("page")
  expect host.input("orders[][]", 5) succeeds
}

fn shop_with_more_operations() -> Declarations {
  var host = shop()
  host.operation("/", 2, :constant(1), :scalar)
  host.operation("[]", 2, :constant(1), :part(0, [:item]))
  host
}

test "a written text in square brackets is a field, and any other index is the operation" {
  host = shop_with_more_operations()
  expect cost(host, `orders[0]["items"].all(i => true)`) == :at_most(46)
  expect cost(host, "orders[0].items.all(i => true)") == :at_most(46)
  expect cost(host, `let k = "items" in orders[0][k]`) == :at_most(9)
}

test "a rule reaches the limit on a quoted field, even if indexing isn't declared" {
  var host = each(shop_with_more_operations(), shop())
  host.input(`labels["app.name"]`, 30)
  expect cost(host, `labels["app.name"].contains("x")`) == :at_most(34)
}

test "a count that's too large doesn't hide the list that needs a limit" {
  var host = shop_with_more_operations()
  rule = "events.take(page.size / 2).all(e => true)"
  expect cost(host, rule) == :unbounded("events")
  expect largest_limit(host, parse(rule), "events", Budget { cost: 1_000 }) == :up_to(330)

  huge = estimate(host, parse("events.take(9223372036854775808)"))
  expect huge.cost == :unbounded("events") and huge.output.size == :unbounded("events")
  host.input("events", 330)
  expect cost(host, rule) == :at_most(998)
}

test "a number still beats a count that's too large, and with neither that stays too large" {
  host = shop_with_more_operations()
  expect cost(host, "orders.take(page.size / 2).all(o => true)") == :at_most(308)
  expect cost(host, "events.take(10).all(e => true)") == :at_most(34)
  expect cost(host, "range(page.size / 2)") == :too_large
}
