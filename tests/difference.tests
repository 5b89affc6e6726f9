import costlimit {
  Bound, Budget, Declarations, Estimate, Formula, NoSuchArgument, Output, estimate, largest_limit,
  parse,
}

fn shop() -> Declarations {
  var host = Declarations.new()
  host.input("orders", 100)
  host.input("orders[].items", 20)
  host.input("orders[].items[].name", 80)
  host.input("banned", 50)
  host.input("banned[]", 12)
  host.input("events")
  host.input("page")

  pairs: Formula = :divided(:product(:size(0), :difference(:size(0), :constant(1))), 2)
  host.operation("distinct", 1, pairs, :part(0, []))
  host.operation("contains", 2, :product(:size(0), :size(1)), :scalar)
  host
}

fn estimated(rule: Str, host: Declarations = shop()) -> Estimate { estimate(host, parse(rule)) }

// The bound on a formula, for a call with this one argument.
fn bound_of(formula: Formula, argument: Str = "0") -> Bound {
  var host = shop()
  host.operation("f", 1, :constant(0), :number(formula))
  estimated("f({argument})", host).output.magnitude
}

// How much a difference takes off for that formula.
fn taken_off(formula: Formula, argument: Str = "0") -> Int {
  :at_most(left) = bound_of(:difference(:constant(Int.max_value()), formula), argument)
    else panic("what's left of a number is a number")
  Int.max_value() - left
}

test "comparing each pair of a list's items costs one for each pair" {
  var host = shop()
  rule = "orders.distinct()"
  expect estimated(rule, host).cost == :at_most(4_952)
  expect estimated("[].distinct()", host).cost == :at_most(2)
  expect largest_limit(host, parse(rule), "orders", Budget { cost: 1_000 }) == :up_to(45)
  host.input("orders", 45)
  expect estimated(rule, host).cost == :at_most(992)
}

test "a difference stops at 0" {
  (taken, left) = each((0, 7), (6, 1), (7, 0), (8, 0), (Int.max_value(), 0))
  expect bound_of(:difference(:constant(7), :constant(taken))) == :at_most(left)
}

const huge: Formula = :sum(:constant(Int.max_value()), :constant(1))

test "a bound that's too large or unbounded stays as it is, whatever is taken from it" {
  taken: Formula = each(:constant(5), :constant(Int.max_value()), huge, :size_at(0, [:item]))
  expect bound_of(:difference(huge, taken), "events") == :too_large
  expect bound_of(:difference(:size(0), taken), "events") == :unbounded("events")
  expect bound_of(:difference(:total(0), taken), "events") == :unbounded_total("events")
  expect bound_of(:difference(:magnitude(0), taken), "events") == :unbounded_magnitude("events")
}

test "nothing is taken off for an input, which may be far below its limit" {
  taken: Formula = each(:size(0), :size_at(0, [:item]), :total(0), :magnitude(0))
  expect taken_off(taken, each("banned", "events")) == 0
}

test "any formula can be taken off" {
  (formula, amount): (Formula, Int) = each(
    (:sum(:constant(3), :size(0)), 3),
    (:product(:constant(3), :constant(5)), 15),
    (:product(:constant(3), :size(0)), 0),
    (:max(:constant(3), :size(0)), 3),
    (:min(:constant(3), :constant(5)), 3),
    (:min(:constant(3), :size(0)), 0),
    (:divided(:constant(7), 2), 4),
    (:log2(:constant(9)), 4),
    (huge, Int.max_value()),
    (:product(huge, huge), Int.max_value()),
    (:divided(huge, 2), 1 << 62),
  )
  expect taken_off(formula, "orders") == amount
}

test "what's taken from what's taken off counts at its limit" {
  room: Formula = :difference(:constant(80), :size(0))
  expect taken_off(room, "banned") == 30
  expect taken_off(room, each("orders", "events")) == 0
  expect taken_off(:difference(huge, huge)) == 0
}

test "a difference can stand in any output that has a formula" {
  var host = shop()
  fewer: Formula = :difference(:size(0), :constant(1))
  output: Output = each(:text(fewer), :at_most(fewer), :list(fewer, :scalar), :some_of(0, fewer))
  host.operation("f", 1, :constant(0), :either(:scalar, output))
  expect estimated("f(orders)", host).output.size == :at_most(99)
}

test "both sides of a difference have to be about arguments that the operation has" {
  var host = shop()
  formula: Formula = each(:difference(:size(1), :size(0)), :difference(:size(0), :magnitude(1)))
  expect host.operation("f", 1, formula, :scalar) fails NoSuchArgument { argument: 1, .. }
  expect host.operation("f", 1, :constant(0), :text(formula)) fails NoSuchArgument {
    argument: 1,
    ..,
  }
}
