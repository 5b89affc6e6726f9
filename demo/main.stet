// A shop that checks its customers' rules before it saves them. Pass rules of your own as
// arguments, or none to see some samples.

import costlimit {
  Bound, Budget, Declarations, Estimate, Expr, Formula, estimate, largest_limit, parse,
}

const budget = Budget { cost: 1_000_000 }

const samples: List<Text> = [
  "orders.filter(o => o.total > 100).size() > 3",
  "orders.any(o => o.items.any(i => banned.any(word => i.name.contains(word))))",
  "events.all(e => e.amount > 0)",
  "orders.all(a => orders.all(b => a.address == b.address))",
  "events.take(2 * 5).all(e => e.amount > 0)",
  "range(page.count + 1).all(i => orders.all(o => o.total > i))",
  "range(2020, 2027).all(year => orders.drop(97).any(o => o.year > year))",
]

pub fn shop() -> Declarations {
  var host = Declarations.new()
  host.input("orders", 100)
  host.input("orders[].items", 20)
  host.input("orders[].items[].name", 80)
  host.input("banned", 50)
  host.input("banned[]", 12)
  host.input("events")
  host.input_total("orders[].address", 300)
  host.input("page")
  host.input_magnitude("page.size", 50)

  // In this shop, a number with more than 38 digits, counting both sides of the point, is an error.
  // These only take such numbers and booleans, so they cost the same whatever they're given.
  for name in ["<", ">", "&&", "||"] { host.operation(name, 2, :constant(1), :scalar) }

  // The shop's arithmetic is exact, so a constant cost is only honest because a result with more
  // than 38 digits is an error too. Otherwise each `x * x` could double the digits, and no formula
  // counts those. Either number may be negative, so `-` is bounded as `+` is.
  for name in ["+", "-"] {
    host.operation(name, 2, :constant(1), :number(:sum(:magnitude(0), :magnitude(1))))
  }

  host.operation("*", 2, :constant(1), :number(:product(:magnitude(0), :magnitude(1))))

  // For these, a count or a position that's negative or isn't a whole number is an error.
  host.operation("take", 2, :min(:size(0), :magnitude(1)), :some_of(0, :magnitude(1)))
  host.operation("range", 1, :magnitude(0), :list(:magnitude(0), :number(:magnitude(0))))
  host.operation("drop", 2, :constant(1), :some_of(0, :difference(:size(0), :magnitude(1))))
  host.operation("slice", 3, :constant(1), :some_of(0, :difference(:magnitude(2), :magnitude(1))))
  span: Formula = :difference(:magnitude(1), :magnitude(0))
  host.operation("range", 2, span, :list(span, :number(:magnitude(1))))

  // This compares values all the way down, and stops when either runs out.
  host.operation("==", 2, :min(:total(0), :total(1)), :scalar)

  host.operation("size", 1, :constant(1), :number(:size(0)))
  host.operation("contains", 2, :product(:size(0), :size(1)), :scalar)
  host.operation("sort", 1, :product(:size(0), :log2(:size(0))), :part(0, []))
  host
}

fn print_breakdown(found: Estimate) {
  Console.print("  {"node".pad_end(24)}{"runs".pad_start(14)}{"own cost".pad_start(14)}")
  for part in found.breakdown {
    node = "  ".repeat(part.depth) + part.label
    note = if part.is_counted { "" } else { "  (cheaper branch)" }
    Console.print("  {node.pad_end(24)}{cell(part.runs)}{cell(part.own_cost)}{note}")
  }
}

fn cell(bound: Bound) -> Text {
  text = match bound {
    :at_most(count) => count.with_commas()
    :too_large => "too large"
    :unbounded(_) | :unbounded_total(_) | :unbounded_magnitude(_) => "unbounded"
  }

  " {text.pad_start(13)}"
}

fn print_advice(host: Declarations, rule: Expr) {
  for input in ["orders", "orders[].items", "banned", "events"] {
    if largest_limit(host, rule, input, budget) is :up_to(most) {
      Console.print("  It would pass with {input} limited to {most.with_commas()}.")
    }
  }

  for input in ["page.count", "page.size"] {
    if largest_limit(host, rule, input, budget, :magnitude) is :up_to(most) {
      Console.print("  It would pass with {input} within {most.with_commas()} of 0.")
    }
  }
}

fn review(host: Declarations, text: Str) {
  rule = parse(text)
  found = estimate(host, rule)
  print_breakdown(found)

  worst = found.costliest.span
  Console.print("  Cost: {found.cost}. Result size: {found.output.size}.")
  Console.print("  Result total: {found.output.total}.")
  Console.print("  Costliest part: {text[worst.start..worst.end]}")
  if found.fits(budget) { return Console.print("  It's within budget.") }

  Console.print("  It's over the budget of {budget.cost.with_commas()}.")
  print_advice(host, rule)
}

fn main() {
  host = shop()
  given = Env.args().map(argument => "{argument}")
  for text in if given.is_empty() { samples } else { given } {
    Console.print(text)
    review(host, text) catch e { Console.print("  Refused: {e}") }
    Console.print("")
  }
}
