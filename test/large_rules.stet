// Runs hostile rules of about a megabyte through the package, and prints how long each took. If any
// work were quadratic or exponential in a rule's length, this wouldn't finish.

import costlimit { Bound, Budget, Count, Declarations, Measure, estimate, largest_limit, parse }
import ./helpers { check_answer, time }

// Two inputs, with a hundred limited fields each, two sets of a hundred similar records, and
// an input with a limit 120 lists inside it.
fn wide_host() -> Declarations {
  var host = Declarations.new()
  for input in ["a", "b"] {
    host.input(input, 10)
    for i in 0..100 { host.input("{input}.field{i}", i) }
  }

  for i in 0..100 { host.input("record{i}.inner.x", i) }
  for i in 0..100 {
    host.input_total("capped{i}", 10 + i)
    host.input_total("capped{i}.note", 5)
  }

  for i in 0..100 { host.input_magnitude("counted{i}.n", i) }
  host.input_total("deep{"[]".repeat(120)}", 5)

  host.operation("item", 1, :constant(0), :part(0, [:item]))
  host.operation("take", 2, :constant(0), :some_of(0, :magnitude(1)))
  host.operation("range", 1, :magnitude(0), :list(:magnitude(0), :number(:magnitude(0))))
  host.operation("drop", 2, :constant(0), :some_of(0, :difference(:size(0), :magnitude(1))))
  host.operation("*", 2, :constant(0), :number(:product(:magnitude(0), :magnitude(1))))
  host.operation("+", 2, :constant(0), :either(:part(0, []), :part(1, [])))
  host
}

fn check(name: Str, text: Str, expected: Bound) {
  taken = time(() => check_answer(name, estimate(wide_host(), parse(text)).cost, expected))
  Console.print("{name}: {text.size.with_commas()} bytes in {taken}")
}

fn check_limit(name: Str, text: Str, input: Str, measure: Measure, cost: Count, expected: Count) {
  taken = time(() => {
    limit = largest_limit(wide_host(), parse(text), input, Budget { cost }, measure)
    check_answer(name, limit, :up_to(expected))
  })

  Console.print("{name}: {text.size.with_commas()} bytes in {taken}")
}

// An expression that may be any of the hundred inputs whose names start with `prefix`.
fn any_of_hundred(prefix: Str) -> Text { List.filled_by(100, i => "{prefix}{i}").join("+") }

fn check_long_and_deep_rules() {
  check("a long list", "[{"1,".repeat(500_000)}]", :at_most(500_001))
  check(
    "a long list, deep down",
    "{"let x = 1 in ".repeat(490)}[{"a.x,".repeat(250_000)}]",
    :at_most(500_981),
  )
  check(
    "a long list under a chain",
    "[{"1,".repeat(500_000)}]{".x".repeat(490)}",
    :at_most(500_491),
  )
  check(
    "a long list in lists and calls",
    "{"(1 + ".repeat(200)}{"[".repeat(60)}{"1,".repeat(500_000)}{"]".repeat(60)}{")".repeat(200)}",
    :at_most(500_460),
  )
  check(
    "spaces after a deep rule",
    "{"let x = 1 in ".repeat(490)}1{" ".repeat(1_000_000)}",
    :at_most(981),
  )
  check("loops in loops", "{"a.any(x => ".repeat(490)}1{")".repeat(490)}", :too_large)
}

fn check_field_names() {
  check(
    "a long name, used often",
    "let x = a.{"n".repeat(500_000)} in [{"x.y,".repeat(125_000)}]",
    :at_most(250_004),
  )
  check("many fields in square brackets", "[{`a["b.c"],`.repeat(110_000)}]", :at_most(220_001))
  check(
    "a long name in square brackets, used often",
    "let x = a[\"{". ".repeat(250_000)}\"] in [{`x["y"],`.repeat(70_000)}]",
    :at_most(140_004),
  )
}

fn check_joins() {
  check(
    "shapes that could double",
    "let x = a in {"let x = if 1 then [x, b] else [[x], [a]] in ".repeat(30)}1",
    :at_most(243),
  )
  check("wide shapes, joined often", "[{"a,b,".repeat(250_000)}]", :at_most(500_001))

  // These two are the slowest for their length.
  check(
    "deep lists, joined often",
    "let x = {"[".repeat(63)}a{"]".repeat(63)} in [{"x,".repeat(500_000)}]",
    :at_most(500_066),
  )
  levels = List.filled_by(9, i => "deep{".item()".repeat(i)}")
  check(
    "many levels of a deep path, joined often",
    "let x = {levels[1..].join("+")} in [{"x,deep,".repeat(140_000)}]",
    :at_most(280_053),
  )
}

fn check_many_records() {
  check(
    "a field of many records, read often",
    "let x = {any_of_hundred("record")} in [{"x.inner,".repeat(125_000)}]",
    :at_most(250_201),
  )
  deepen = "let x = [x] + r in ".repeat(60)
  check(
    "records with total limits, at each level of a list",
    "let r = {any_of_hundred("capped")} in let x = r in {deepen}[{"[x, x], ".repeat(125_000)}]",
    :at_most(375_503),
  )
  check(
    "a number in many records, read often",
    "let x = {any_of_hundred("counted")} in [{"range(x.n),".repeat(90_000)}]",
    :at_most(201 + 90_000 * 102),
  )
}

fn check_numbers() {
  check("a million nines", "range({"9".repeat(1_000_000)})", :too_large)
  zeros = "0".repeat(500_000)
  check("a million zeros", "range({zeros}7.{zeros}1)", :at_most(10))
  check(
    "a number, squared often",
    "let x = 2 in {"let x = x * x in ".repeat(490)}range(x)",
    :too_large,
  )
  check("many takes", "[{"a.take(3),".repeat(100_000)}]", :at_most(300_001))
  check("many drops", "[{"a.drop(7).any(x => x),".repeat(45_000)}]", :at_most(1 + 45_000 * 10))
  check(
    "a long number, dropped often",
    "let n = {"9".repeat(500_000)} in [{"a.drop(n).any(x => x),".repeat(22_000)}]",
    :at_most(3 + 22_000 * 4),
  )
}

fn check_searches() {
  long = "a.map(x => [{"1,".repeat(50_000)}])"
  check_limit("the largest limit for a long rule", long, "a", :size, cost: 200_000, expected: 3)
  ranges = "[{"range(a.n),".repeat(90_000)}]"
  check_limit("the largest magnitude", ranges, "a.n", :magnitude, cost: 1_000_000, expected: 8)
  drops = "[{"a.drop(90).any(x => x),".repeat(45_000)}]"
  check_limit("the largest limit after a drop", drops, "a", :size, cost: 1_000_000, expected: 99)
}

fn main() {
  check_long_and_deep_rules()
  check_field_names()
  check_joins()
  check_many_records()
  check_numbers()
  check_searches()
}
