import costlimit {
  Bound, Budget, Expr, Formula, Limit, NoSuchArgument, Output, estimate, largest_limit, parse,
}
import ./shop { banned_word_search, estimated, extended_shop }

// The bound on a formula, for a call with this one argument.
fn bound_of(formula: Formula, argument: Str = "0") -> Bound {
  var host = extended_shop()
  host.operation("f", 1, :constant(0), :number(formula))
  estimated("f({argument})", host).output.magnitude
}

// How much a difference takes off for that formula.
fn taken_off(formula: Formula, argument: Str = "0") -> Int {
  :at_most(left) = bound_of(:difference(:constant(Int.max_value()), formula), argument)
    else panic("what's left of a number is a number")
  Int.max_value() - left
}

test "seven years cost seven" {
  found = estimated("range(2020, 2027)")
  expect found.cost == :at_most(10)
  expect found.output.size == :at_most(7) and found.output.total == :at_most(7)
  expect found.output.part(:item).magnitude == :at_most(2_027)
  expect estimated("range(2020, 2027).all(y => orders.all(o => true))").cost == :at_most(1_432)
}

test "a slice or a drop costs only what's left" {
  found = estimated(banned_word_search("orders.slice(90, 93)"))
  expect found.cost == :at_most(2_895_198)
  expect found.costliest.label == "contains" and found.costliest.own_cost == :at_most(2_883_000)
  expect estimated(banned_word_search("orders.drop(97)")).cost == :at_most(2_895_197)
  expect estimated(banned_word_search("orders.drop(500)")).cost == :at_most(5)
}

test "a range that's empty or backward costs nothing" {
  found = estimated(each("range(7, 7)", "range(9, 2)"))
  expect found.cost == :at_most(3) and found.output.size == :at_most(0)
}

test "what's left after a drop has the size and total of so many items" {
  var host = extended_shop()
  expect estimated("orders.drop(0)", host).output.size == :at_most(100)
  host.input_total("orders[]", 50)
  output = estimated("orders.drop(97)", host).output
  expect output.size == :at_most(3) and output.total == :at_most(153)
}

test "the largest limit allows for what's dropped" {
  rule = "orders.drop(90).all(o => true)"
  expect estimated(rule).cost == :at_most(25)
  expect largest_limit(extended_shop(), parse(rule), "orders", Budget { cost: 100 }) == :up_to(137)
}

test "a slice bounds a list with no limit, and a drop doesn't" {
  expect estimated("events.slice(1000, 1010).all(e => true)").cost == :at_most(26)
  expect estimated("events.drop(5).all(e => true)").cost == :unbounded("events")
}

test "the end of a range needs a magnitude limit" {
  var host = extended_shop()
  rule = "range(10, page.last)"
  expect estimated(rule, host).cost == :unbounded_magnitude("page.last")
  host.input_magnitude("page.last", 50)
  found = estimated(rule, host)
  expect found.cost == :at_most(44) and found.output.size == :at_most(40)
  expect largest_limit(host, parse(rule), "page.last", Budget { cost: 100 }, :magnitude)
    == :up_to(106)
}

test "a range is exact up to the largest Int, and too large past it" {
  near = estimated("range(9223372036854775800, 9223372036854775807)")
  expect near.cost == :at_most(10) and near.output.size == :at_most(7)
  past = estimated("range({each("5", "9223372036854775808")}, 9223372036854775808)")
  expect past.cost == :too_large and past.output.size == :too_large
}

test "a huge number takes off everything, and one that only the host can read takes off nothing" {
  expect estimated("orders.drop(9223372036854775808)").output.size == :at_most(0)
  unread = Expr { node: :literal(:number(each("0e9", "-5"))) }
  rule = Expr { node: :call("drop", [parse("orders"), unread]) }
  expect estimate(extended_shop(), rule).output.size == :at_most(100)
}

test "a written number takes off its magnitude, and a written text its size or total" {
  magnitude: Formula = each(:magnitude(0), :magnitude_at(0, []))
  expect taken_off(magnitude, "2.5") == 3 and taken_off(magnitude, each(`"12"`, "true")) == 0
  size: Formula = each(:size(0), :size_at(0, []), :total(0))
  expect taken_off(size, `"abc"`) == 3 and taken_off(size, "12") == 0
  expect taken_off(:size_at(0, [:item]), `"abc"`) == 0
  expect taken_off(:magnitude_at(0, [:item]), "12") == 0
}

test "a name for a written value takes off as much as that value, until it's hidden" {
  (rule, size) = each(
    ("let n = 97 in orders.drop(n)", 3),
    ("let m = 97 in let n = m in let m = 0 in orders.drop(n)", 3),
    ("let page = 97 in if true then orders.drop(page) else []", 3),
    ("let n = 97 in let n = page.count in orders.drop(n)", 100),
    ("let n = if true then 97 else 0 in orders.drop(n)", 100),
  )
  expect estimated(rule).output.size == :at_most(size)
}

test "a loop's item takes off nothing, even if it hides a name for a written value" {
  (count, size) = each(("m", 3), ("n", 100))
  rule = "let m = 97 in let n = 97 in [97, 0].map(n => orders.drop({count}))"
  expect estimated(rule).output.part(:item).size == :at_most(size)
}

test "nothing is taken off for a count that may be smaller than its bound, or an error" {
  var host = extended_shop()
  host.input_magnitude("page.count", 97)
  host.operation("same", 1, :constant(1), :part(0, []))
  count = each(
    "page.count",
    "page.unlimited",
    "50 - 47",
    "same(97)",
    "(97).x",
    "if true then 97 else 0",
    "if page.missing then 97 else 98",
    "let x = page.missing in 97",
  )
  expect estimated("orders.drop({count})", host).output.size == :at_most(100)
}

test "a limit on what's only taken off is never needed, and never helps" {
  rule = parse("range(page.first, 50)")
  expect estimate(extended_shop(), rule).cost == :at_most(54)
  for (cost, answer) in [(54, Limit.not_needed), (53, Limit.impossible)] {
    expect largest_limit(extended_shop(), rule, "page.first", Budget { cost }, :magnitude) == answer
  }
}

test "comparing each pair of a list's items costs one for each pair" {
  var host = extended_shop()
  rule = "orders.distinct()"
  expect estimated(rule, host).cost == :at_most(4_952)
  expect estimated("[].distinct()", host).cost == :at_most(2)
  expect largest_limit(host, parse(rule), "orders", Budget { cost: 1_000 }) == :up_to(45)
  host.input("orders", 45)
  expect estimated(rule, host).cost == :at_most(992)
}

test "a difference stops at 0" {
  (taken, left) = each((0, 7), (6, 1), (7, 0), (8, 0), (Int.max_value(), 0))
  expect bound_of(:difference(:constant(7), :constant(taken))) == :at_most(left)
}

const huge: Formula = :sum(:constant(Int.max_value()), :constant(1))

test "a bound that's too large or unbounded stays as it is, whatever is taken from it" {
  taken: Formula = each(:constant(5), :constant(Int.max_value()), huge, :size_at(0, [:item]))
  expect bound_of(:difference(huge, taken), "events") == :too_large
  expect bound_of(:difference(:size(0), taken), "events") == :unbounded("events")
  expect bound_of(:difference(:total(0), taken), "events") == :unbounded_total("events")
  expect bound_of(:difference(:magnitude(0), taken), "events") == :unbounded_magnitude("events")
}

test "nothing is taken off for an input, which may be far below its limit" {
  taken: Formula = each(:size(0), :size_at(0, [:item]), :total(0), :magnitude(0))
  expect taken_off(taken, each("banned", "events")) == 0
}

test "any formula can be taken off" {
  (formula, amount): (Formula, Int) = each(
    (:sum(:constant(3), :size(0)), 3),
    (:product(:constant(3), :constant(5)), 15),
    (:product(:constant(3), :size(0)), 0),
    (:max(:constant(3), :size(0)), 3),
    (:min(:constant(3), :constant(5)), 3),
    (:min(:constant(3), :size(0)), 0),
    (:divided(:constant(7), 2), 4),
    (:log2(:constant(9)), 4),
    (huge, Int.max_value()),
    (:product(huge, huge), Int.max_value()),
    (:divided(huge, 2), 1 << 62),
  )
  expect taken_off(formula, "orders") == amount
}

test "what's taken from what's taken off counts at its limit" {
  room: Formula = :difference(:constant(80), :size(0))
  expect taken_off(room, "banned") == 30
  expect taken_off(room, each("orders", "events")) == 0
  expect taken_off(:difference(huge, huge)) == 0
}

test "a difference can stand in any output that has a formula" {
  var host = extended_shop()
  fewer: Formula = :difference(:size(0), :constant(1))
  output: Output = each(:text(fewer), :at_most(fewer), :list(fewer, :scalar), :some_of(0, fewer))
  host.operation("f", 1, :constant(0), :either(:scalar, output))
  expect estimated("f(orders)", host).output.size == :at_most(99)
}

test "both sides of a difference have to be about arguments that the operation has" {
  var host = extended_shop()
  formula: Formula = each(:difference(:size(1), :size(0)), :difference(:size(0), :magnitude(1)))
  expect host.operation("f", 1, formula, :scalar) fails NoSuchArgument { argument: 1, .. }
  expect host.operation("f", 1, :constant(0), :text(formula)) fails NoSuchArgument {
    argument: 1,
    ..,
  }
}
