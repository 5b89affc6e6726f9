// Runs 10 KB rules that keep choosing between inputs through `largest_limit`, and checks that they
// take about as long if those inputs have a thousand fields each as if they have one.

import costlimit { Budget, Declarations, Limit, largest_limit, parse }

data WrongAnswer { rule: Text }
data TooSlow { rule: Text }

// `a` and `b` have the same fields, and `other` has different ones.
fn host_with(fields: Int) -> Declarations {
  var host = Declarations.new()
  host.input("c", 10)
  for i in 0..fields {
    host.input("a.field{i}", i)
    host.input("b.field{i}", fields - i)
    host.input("other.column{i}", i)
  }

  host.operation("+", 2, :constant(0), :either(:part(0, []), :part(1, [])))
  host
}

// Takes the best of three tries, since the machine may be busy.
fn time(host: Declarations, text: Str, expected: Limit) -> Duration {
  rule = parse(text)
  var best = 1h
  for _ in 0..3 {
    started = Clock.monotonic()
    limit = largest_limit(host, rule, "c", Budget { cost: 1_000_000 })
    best = min(best, Clock.monotonic() - started)
    if limit != expected { fail WrongAnswer { rule: text.first_bytes(30) } }
  }

  best
}

fn check(items: Str, expected: Limit) {
  text = "c.map(x => [{items.repeat(10_000 / items.size)}])"
  narrow = time(host_with(1), text, expected)
  wide = time(host_with(1_000), text, expected)
  Console.print("[{items}…]: {narrow} with one field, and {wide} with a thousand")

  // If each choice went through the fields, it would take hundreds of times as long.
  if wide > narrow * 20 { fail TooSlow { rule: items } }
}

fn main() {
  check("a,b,", :up_to(199))
  check("a+b,", :up_to(133))
  check("a+other,", :up_to(266))
  check("[a,b],", :up_to(199))
  check("(a+b).field0,", :up_to(324))
}
