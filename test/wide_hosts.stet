// Runs 10 KB rules that keep choosing between inputs through `largest_limit`, and checks that they
// take about as long if those inputs have a thousand fields each as if they have one.

import costlimit { Budget, Declarations, Limit, largest_limit, parse }
import ./helpers { check_answer, compare_times }

// `a` and `b` have the same fields, and `other` has different ones.
fn host_with(fields: Int) -> Declarations {
  var host = Declarations.new()
  host.input("c", 10)
  for i in 0..fields {
    host.input("a.field{i}", i)
    host.input("b.field{i}", fields - i)
    host.input("other.column{i}", i)
  }

  host.operation("+", 2, :constant(0), :either(:part(0, []), :part(1, [])))
  host
}

fn check(items: Str, expected: Limit) {
  rule = parse("c.map(x => [{items.repeat(10_000 / items.size)}])")
  what = "[{items}…], with one field and with a thousand"

  // If each choice went through the fields, it would take hundreds of times as long.
  compare_times(what, host_with(1), host_with(1_000), times: 20, work: host => {
    check_answer(items, largest_limit(host, rule, "c", Budget { cost: 1_000_000 }), expected)
  })
}

fn main() {
  check("a,b,", :up_to(199))
  check("a+b,", :up_to(133))
  check("a+other,", :up_to(266))
  check("[a,b],", :up_to(199))
  check("(a+b).field0,", :up_to(324))
}
