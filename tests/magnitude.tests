import costlimit { BadPath, Bound, Declarations, Estimate, Expr, estimate, parse }

fn shop() -> Declarations {
  var host = Declarations.new()
  host.input("orders", 100)
  host.input("orders[].items", 20)
  host.input("orders[].items[].name", 80)
  host.input("banned", 50)
  host.input("banned[]", 12)
  host.input("events")
  host.input("page")
  host.operation("contains", 2, :product(:size(0), :size(1)), :scalar)
  host.operation("random", 0, :constant(1), :scalar)
  host
}

fn estimated(rule: Str, host: Declarations = shop()) -> Estimate { estimate(host, parse(rule)) }

fn magnitude(rule: Str, host: Declarations = shop()) -> Bound {
  estimated(rule, host).output.magnitude
}

test "a written number has its own magnitude, and no size or total" {
  (rule, expected) = each(
    ("2.5", 3),
    ("3.000", 3),
    ("007", 7),
    ("0.001", 1),
    ("9223372036854775807", Int.max_value()),
  )
  output = estimated(rule).output
  expect output.magnitude == :at_most(expected)
  expect output.size == :at_most(0) and output.total == :at_most(0)
}

test "a number that's huge, or that only the host can read, is too large and still costs 1" {
  huge = ["9223372036854775807.5", "18446744073709551619", "9".repeat(1_000_000)].map(
    text => parse(text)
  )
  built = ["1e9", "-5"].map(text => Expr { node: :literal(:number(text)) })
  for rule in huge + built {
    found = estimate(shop(), rule)
    expect found.output.magnitude == :too_large and found.cost == :at_most(1)
  }
}

test "any other literal, a written list and a loop have magnitude 0" {
  expect magnitude(each(`"12"`, "true", "[12]", "(12).x")) == :at_most(0)
  expect magnitude("events.{each("map", "filter", "any", "all")}(e => 12)") == :at_most(0)
}

test "a magnitude limit covers its own path alone, and a later one replaces it" {
  var host = shop()
  expect magnitude("page.count", host) == :unbounded_magnitude("page.count")
  host.input_magnitude("page.count", 50)
  expect magnitude("page.count", host) == :at_most(50)
  other = each("page", "page.count.x", "page.number")
  expect magnitude(other, host) == :unbounded_magnitude(other)
  host.input_magnitude("page.count", 70)
  expect host.input_magnitude("page.count.", 1) fails BadPath { path: "page.count." }
  expect magnitude("page.count", host) == :at_most(70)
}

test "a magnitude limit says that an input exists, but promises no list and limits nothing else" {
  var host = Declarations.new()
  host.input_magnitude("scores[]", 0)
  output = estimated("scores", host).output
  expect output.size == :unbounded("scores") and output.part(:item).size == :unbounded("scores[]")
  expect output.part(:item).total == :unbounded_total("scores[]")
  expect output.part(:item).magnitude == :at_most(0)
  host.input("scores", 0)
  expect estimated("scores", host).output.total == :unbounded_total("scores")
}

test "a number keeps its bound through locals, branches, lists, maps and filters" {
  var host = shop()
  host.input_magnitude("orders[].count", 9)
  host.input_magnitude("events[].count", 4)
  (rule, expected) = each(
    ("let n = if true then 3 else 7 in [n, 5].filter(x => true).map(x => x)", 7),
    (`[2, "abcde", [8]]`, 2),
    ("orders.filter(o => true).map(o => o.count)", 9),
    ("(if true then events else orders).map(o => o.count)", 9),
    ("events.map(e => if true then e.count else 6)", 6),
    ("[]", 0),
  )
  expect estimated(rule, host).output.part(:item).magnitude == :at_most(expected)
  expect estimated("(if true then orders else banned).map(o => o.count)", host).output
      .part(:item).magnitude
    == :unbounded_magnitude("banned[].count")
}

test "an output has the magnitude that its declaration promises, if any" {
  var host = shop()
  host.operation("[]", 2, :constant(0), :part(0, [:item]))
  host.operation("||", 2, :constant(0), :either(:part(0, []), :part(1, [])))
  host.operation("text", 1, :constant(0), :text(:constant(20)))
  host.operation("twice", 1, :constant(0), :list(:constant(2), :part(0, [])))
  host.operation("decode", 1, :constant(0), :at_most(:size(0)))
  expect magnitude(each("[3, 8][20]", "3 || 8", "twice(8)[0]"), host) == :at_most(8)
  expect magnitude(each("text(8)", "text(8)[0]", "twice(8)", "random().x"), host) == :at_most(0)
  expect magnitude(each("random()", `decode("")`, `decode("1")[0].x`), host) == :too_large
}
