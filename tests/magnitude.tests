import costlimit {
  BadPath, Budget, Declarations, Expr, Limit, NoSuchArgument, Output, estimate, largest_limit,
  parse,
}
import ./shop { banned_word_search, cost, estimated, extended_shop, magnitude }

test "a written number has its own magnitude, and no size or total" {
  (rule, expected) = each(
    ("2.5", 3),
    ("3.000", 3),
    ("007", 7),
    ("0.001", 1),
    ("9223372036854775807", Int.max_value()),
  )
  output = estimated(rule).output
  expect output.magnitude == :at_most(expected)
  expect output.size == :at_most(0) and output.total == :at_most(0)
}

test "a number that's huge, or that only the host can read, is too large and still costs 1" {
  huge = ["9223372036854775807.5", "18446744073709551619", "9".repeat(1_000_000)].map(
    text => parse(text)
  )
  built = ["1e9", "-5"].map(text => Expr { node: :literal(:number(text)) })
  for rule in huge + built {
    found = estimate(extended_shop(), rule)
    expect found.output.magnitude == :too_large and found.cost == :at_most(1)
  }
}

test "any other literal, a written list and a loop have magnitude 0" {
  expect magnitude(each(`"12"`, "true", "[12]", "(12).x")) == :at_most(0)
  expect magnitude("events.{each("map", "filter", "any", "all")}(e => 12)") == :at_most(0)
}

test "a magnitude limit covers its own path alone, and a later one replaces it" {
  var host = extended_shop()
  expect magnitude("page.count", host) == :unbounded_magnitude("page.count")
  host.input_magnitude("page.count", 50)
  expect magnitude("page.count", host) == :at_most(50)
  other = each("page", "page.count.x", "page.number")
  expect magnitude(other, host) == :unbounded_magnitude(other)
  host.input_magnitude("page.count", 70)
  expect host.input_magnitude("page.count.", 1) fails BadPath { path: "page.count." }
  expect magnitude("page.count", host) == :at_most(70)
}

test "a magnitude limit says that an input exists, but promises no list and limits nothing else" {
  var host = Declarations.new()
  host.input_magnitude("scores[]", 0)
  output = estimated("scores", host).output
  expect output.size == :unbounded("scores") and output.part(:item).size == :unbounded("scores[]")
  expect output.part(:item).total == :unbounded_total("scores[]")
  expect output.part(:item).magnitude == :at_most(0)
  host.input("scores", 0)
  expect estimated("scores", host).output.total == :unbounded_total("scores")
}

test "a number keeps its bound through locals, branches, lists, maps and filters" {
  var host = extended_shop()
  host.input_magnitude("orders[].count", 9)
  host.input_magnitude("events[].count", 4)
  (rule, expected) = each(
    ("let n = if true then 3 else 7 in [n, 5].filter(x => true).map(x => x)", 7),
    (`[2, "abcde", [8]]`, 2),
    ("orders.filter(o => true).map(o => o.count)", 9),
    ("(if true then events else orders).map(o => o.count)", 9),
    ("events.map(e => if true then e.count else 6)", 6),
    ("[]", 0),
  )
  expect estimated(rule, host).output.part(:item).magnitude == :at_most(expected)
  expect estimated("(if true then orders else banned).map(o => o.count)", host).output
      .part(:item).magnitude
    == :unbounded_magnitude("banned[].count")
}

test "an output has the magnitude that its declaration promises, if any" {
  var host = extended_shop()
  host.operation("text", 1, :constant(0), :text(:constant(20)))
  host.operation("twice", 1, :constant(0), :list(:constant(2), :part(0, [])))
  host.operation("decode", 1, :constant(0), :at_most(:size(0)))
  expect magnitude(each("[3, 8][20]", "3.or_else(8)", "twice(8)[0]"), host) == :at_most(8)
  expect magnitude(each("text(8)", "text(8)[0]", "twice(8)", "random().x"), host) == :at_most(0)
  expect magnitude(each("random()", `decode("")`, `decode("1")[0].x`), host) == :too_large
}

test "an operation may return a number, which has no size and holds nothing" {
  output = estimated("2 - 5").output
  expect output.magnitude == :at_most(7)
  expect output.size == :at_most(0) and output.total == :at_most(0)
  expect magnitude("(2 - 5).x") == :at_most(0)
}

test "a size that's turned into a number can be turned back into a size" {
  var host = extended_shop()
  rule = "range(orders.size() * 2 + 1).map(i => range(i))"
  found = estimated(rule)
  expect found.cost == :at_most(41_216)
  expect found.output.size == :at_most(201) and found.output.total == :at_most(40_602)
  expect largest_limit(host, parse(rule), "orders", Budget { cost: 10_000 }) == :up_to(48)
  host.input("orders", 48)
  expect estimated(rule, host).cost == :at_most(9_808)
}

test "a cost and a size follow from the largest number that may reach them" {
  found = estimated("let n = if true then 3 else 7 in [n, 5].filter(x => true).map(x => range(x))")
  expect found.cost == :at_most(33) and found.output.total == :at_most(16)
  expect found.output.size == :at_most(2) and found.output.part(:item).size == :at_most(7)
}

test "a formula may name the largest magnitude along a path" {
  var host = extended_shop()
  rule = "orders.map(o => o.count).sum()"
  expect estimated(rule, host).cost == :at_most(403)
  expect magnitude(rule, host) == :unbounded_magnitude("orders[].count")
  host.input_magnitude("orders[].count", 9)
  expect estimated(rule, host).cost == :at_most(403) and magnitude(rule, host) == :at_most(900)
}

const for_each_page = "range(page.count).all(i => orders.all(o => true))"

test "a cost that depends on a magnitude needs a magnitude limit, and no other will do" {
  var host = extended_shop()
  expect estimated(for_each_page, host).cost == :unbounded_magnitude("page.count")
  host.input("page.count", 0)
  host.input_total("page.count", 0)
  expect estimated(for_each_page, host).cost == :unbounded_magnitude("page.count")
  host.input_magnitude("page.count", 50)
  expect estimated(for_each_page, host).cost == :at_most(10_204)
}

test "the search can vary a magnitude limit, whether or not one is declared" {
  var host = extended_shop()
  if each(true, false) { host.input_magnitude("page.count", each(5, 50)) }
  rule = parse(for_each_page)
  expect largest_limit(host, rule, "page.count", Budget { cost: 10_000 }, :magnitude) == :up_to(49)
}

test "a verdict follows a number back to the size that it came from" {
  expect estimated("range(events.size())").cost == :unbounded("events")
  expect magnitude("events.size() * 0") == :at_most(0)
}

test "a huge magnitude doesn't wrap around into a small cost or size" {
  found = estimated(each("range(3037000500 * 3037000500)", "range(random())"))
  expect found.cost == :too_large and found.output.size == :too_large
  expect magnitude("3037000499 * 3037000499") == :at_most(3037000499 * 3037000499)
}

test "a magnitude has to be that of an argument" {
  var host = extended_shop()
  expect host.operation(
    "f",
    1,
    each(:magnitude(1), :magnitude_at(1, [])),
    :scalar,
  ) fails NoSuchArgument { argument: 1, .. }
  expect host.operation("f", 1, :constant(0), :number(:size(1))) fails NoSuchArgument {
    argument: 1,
    ..,
  }
}

test "taking three costs three, and taking more than there are costs what they all do" {
  found = estimated(banned_word_search("orders.take(3)"))
  expect found.cost == :at_most(2_895_199)
  expect found.costliest.label == "contains" and found.costliest.own_cost == :at_most(2_883_000)
  expect estimated(banned_word_search("orders.take(500)")).cost == :at_most(96_506_504)
}

test "a list that's only taken from may need no size limit" {
  rule = parse(banned_word_search("orders.take(3)"))
  expect largest_limit(extended_shop(), rule, "orders", Budget { cost: 3_000_000 }) == :not_needed
  expect largest_limit(extended_shop(), rule, "orders", Budget { cost: 2_000_000 }) == :up_to(2)
  expect estimated("events.take(10).all(e => true)").cost == :at_most(34)
}

test "what's taken has the total that a filter's would have at that size" {
  var host = extended_shop()
  nothing = estimated("events.take(0)", host).output
  expect nothing.size == :at_most(0) and nothing.total == :at_most(0)
  expect estimated("events.take(10)", host).output.total == :unbounded_total("events[]")
  host.input_total("events", 4_000)
  ten = estimated("events.take(10)", host).output
  expect ten.size == :at_most(10) and ten.total == :at_most(4_000)
  host.input_total("events[]", 50)
  expect estimated("events.take(10)", host).output.total == :at_most(510)
}

test "what's taken is a list, and its items keep their bounds" {
  output = estimated(`[8, "abc", 2].take(1)`).output
  expect output.part(:item).magnitude == :at_most(8) and output.part(:item).size == :at_most(3)
  expect magnitude(each("events.take(1)", "events.take(1).x")) == :at_most(0)
}

test "a count with no bound is harmless if the list has one" {
  rule = "orders.take(page.count).all(o => true)"
  expect estimated(rule).cost == :at_most(305)
  for (cost, answer) in [(1_000, Limit.not_needed), (100, Limit.up_to(31)), (4, Limit.impossible)] {
    expect largest_limit(extended_shop(), parse(rule), "page.count", Budget { cost }, :magnitude)
      == answer
  }

  for (count, cost) in [("3037000500 * 3037000500", 106), ("random()", 104)] {
    found = estimated("orders.take({count})")
    expect found.cost == :at_most(cost) and found.output.size == :at_most(100)
  }
}

test "if neither the list nor the count has a bound, a limit on either will do" {
  var host = extended_shop()
  rule = "events.take(page.count)"
  expect estimated(rule, host).output.size == :unbounded("events")
  expect estimated("events.take(random())", host).output.size == :unbounded("events")
  if each(true, false) { host.input("events", 6) } else { host.input_magnitude("page.count", 6) }
  expect estimated(rule, host).output.size == :at_most(6)
}

test "a count that's too large doesn't hide the list that needs a limit" {
  var host = extended_shop()
  rule = "events.take(page.size / 2).all(e => true)"
  expect cost(rule, host) == :unbounded("events")
  expect largest_limit(host, parse(rule), "events", Budget { cost: 1_000 }) == :up_to(330)

  huge = estimate(host, parse("events.take(9223372036854775808)"))
  expect huge.cost == :unbounded("events") and huge.output.size == :unbounded("events")
  host.input("events", 330)
  expect cost(rule, host) == :at_most(998)
}

test "a number still beats a count that's too large, and with neither that stays too large" {
  expect cost("orders.take(page.size / 2).all(o => true)") == :at_most(308)
  expect cost("events.take(10).all(e => true)") == :at_most(34)
  expect cost("range(page.size / 2)") == :too_large
}

test "a total that's too large one way asks for the limit that would bound it the other way" {
  var host = extended_shop()
  rule = "events.take(4611686018427387904)"
  host.input_total("events[]", 50)
  expect estimated(rule, host).output.total == :unbounded("events")
  host.input("events", 10)
  expect estimated(rule, host).output.total == :at_most(510)
}

test "what's taken from, and how many, have to be arguments" {
  var host = extended_shop()
  output: Output = each(:some_of(1, :size(0)), :some_of(0, :size(1)))
  expect host.operation("f", 1, :constant(0), output) fails NoSuchArgument { argument: 1, .. }
}
