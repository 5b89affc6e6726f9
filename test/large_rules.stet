// Runs hostile rules of about a megabyte through the package, and prints how long each took. If any
// work were quadratic or exponential in a rule's length, this wouldn't finish.

import costlimit { Bound, Budget, Declarations, estimate, largest_limit, parse }
import ./helpers { check_answer, time }

// Two inputs, with a hundred limited fields each, two sets of a hundred similar records, and
// an input with a limit 120 lists inside it.
fn wide_host() -> Declarations {
  var host = Declarations.new()
  for input in ["a", "b"] {
    host.input(input, 10)
    for i in 0..100 { host.input("{input}.field{i}", i) }
  }

  for i in 0..100 { host.input("record{i}.inner.x", i) }
  for i in 0..100 {
    host.input_total("capped{i}", 10 + i)
    host.input_total("capped{i}.note", 5)
  }

  for i in 0..100 { host.input_magnitude("counted{i}.n", i) }
  host.input_total("deep{"[]".repeat(120)}", 5)

  host.operation("item", 1, :constant(0), :part(0, [:item]))
  host.operation("take", 2, :constant(0), :some_of(0, :magnitude(1)))
  host.operation("range", 1, :magnitude(0), :list(:magnitude(0), :number(:magnitude(0))))
  host.operation("drop", 2, :constant(0), :some_of(0, :difference(:size(0), :magnitude(1))))
  host.operation("*", 2, :constant(0), :number(:product(:magnitude(0), :magnitude(1))))
  host.operation("+", 2, :constant(0), :either(:part(0, []), :part(1, [])))
  host
}

fn check(name: Str, text: Str, expected: Bound) {
  taken = time(() => check_answer(name, estimate(wide_host(), parse(text)).cost, expected))
  Console.print("{name}: {text.size.with_commas()} bytes in {taken}")
}

fn main() {
  check("a long list", "[{"1,".repeat(500_000)}]", :at_most(500_001))
  check(
    "a long list, deep down",
    "{"let x = 1 in ".repeat(490)}[{"a.x,".repeat(250_000)}]",
    :at_most(500_981),
  )
  check(
    "a long list under a chain",
    "[{"1,".repeat(500_000)}]{".x".repeat(490)}",
    :at_most(500_491),
  )
  check(
    "a long list in lists and calls",
    "{"(1 + ".repeat(200)}{"[".repeat(60)}{"1,".repeat(500_000)}{"]".repeat(60)}{")".repeat(200)}",
    :at_most(500_460),
  )
  check(
    "a long name, used often",
    "let x = a.{"n".repeat(500_000)} in [{"x.y,".repeat(125_000)}]",
    :at_most(250_004),
  )
  check("many fields in square brackets", "[{`a["b.c"],`.repeat(110_000)}]", :at_most(220_001))
  check(
    "a long name in square brackets, used often",
    "let x = a[\"{". ".repeat(250_000)}\"] in [{`x["y"],`.repeat(70_000)}]",
    :at_most(140_004),
  )
  check(
    "spaces after a deep rule",
    "{"let x = 1 in ".repeat(490)}1{" ".repeat(1_000_000)}",
    :at_most(981),
  )
  check(
    "shapes that could double",
    "let x = a in {"let x = if 1 then [x, b] else [[x], [a]] in ".repeat(30)}1",
    :at_most(243),
  )
  check("wide shapes, joined often", "[{"a,b,".repeat(250_000)}]", :at_most(500_001))

  // These three are the slowest for their length.
  check(
    "deep lists, joined often",
    "let x = {"[".repeat(63)}a{"]".repeat(63)} in [{"x,".repeat(500_000)}]",
    :at_most(500_066),
  )
  levels = List.filled_by(9, i => "deep{".item()".repeat(i)}")
  check(
    "many levels of a deep path, joined often",
    "let x = {levels[1..].join("+")} in [{"x,deep,".repeat(140_000)}]",
    :at_most(280_053),
  )
  any_record = List.filled_by(100, i => "record{i}").join("+")
  check(
    "a field of many records, read often",
    "let x = {any_record} in [{"x.inner,".repeat(125_000)}]",
    :at_most(250_201),
  )
  check("loops in loops", "{"a.any(x => ".repeat(490)}1{")".repeat(490)}", :too_large)

  capped = List.filled_by(100, i => "capped{i}").join("+")
  check(
    "records with total limits, at each level of a list",
    "let r = {capped} in let x = r in {"let x = [x] + r in ".repeat(60)}[{"[x, x], ".repeat(125_000)}]",
    :at_most(375_503),
  )

  check("a million nines", "range({"9".repeat(1_000_000)})", :too_large)
  zeros = "0".repeat(500_000)
  check("a million zeros", "range({zeros}7.{zeros}1)", :at_most(10))
  check(
    "a number, squared often",
    "let x = 2 in {"let x = x * x in ".repeat(490)}range(x)",
    :too_large,
  )
  check("many takes", "[{"a.take(3),".repeat(100_000)}]", :at_most(300_001))
  counted = List.filled_by(100, i => "counted{i}").join("+")
  check(
    "a number in many records, read often",
    "let x = {counted} in [{"range(x.n),".repeat(90_000)}]",
    :at_most(201 + 90_000 * 102),
  )
  check("many drops", "[{"a.drop(7).any(x => x),".repeat(45_000)}]", :at_most(1 + 45_000 * 10))
  check(
    "a long number, dropped often",
    "let n = {"9".repeat(500_000)} in [{"a.drop(n).any(x => x),".repeat(22_000)}]",
    :at_most(3 + 22_000 * 4),
  )

  started = Clock.monotonic()
  rule = parse("a.map(x => [{"1,".repeat(50_000)}])")
  limit = largest_limit(wide_host(), rule, "a", Budget { cost: 200_000 })
  Console.print("the largest limit for a long rule: {Clock.monotonic() - started}")
  check_answer("the largest limit", limit, :up_to(3))

  ranges = parse("[{"range(a.n),".repeat(90_000)}]")
  check_answer(
    "the largest magnitude limit",
    largest_limit(wide_host(), ranges, "a.n", Budget { cost: 1_000_000 }, :magnitude),
    :up_to(8),
  )

  drops = parse("[{"a.drop(90).any(x => x),".repeat(45_000)}]")
  check_answer(
    "the largest limit after a drop",
    largest_limit(wide_host(), drops, "a", Budget { cost: 1_000_000 }),
    :up_to(99),
  )
}
