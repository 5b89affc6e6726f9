// A shop that checks its customers' rules before it saves them. Pass rules of your own as
// arguments, or none to see some samples.

import costlimit { Bound, Budget, Declarations, Estimate, Expr, estimate, largest_limit, parse }
import ./shop { shop }

const budget = Budget { cost: 1_000_000 }

const samples: List<Text> = [
  "orders.filter(o => o.total > 100).size() > 3",
  "orders.any(o => o.items.any(i => banned.any(word => i.name.contains(word))))",
  "events.all(e => e.amount > 0)",
  "orders.all(a => orders.all(b => a.address == b.address))",
  "events.take(2 * 5).all(e => e.amount > 0)",
  "range(page.count + 1).all(i => orders.all(o => o.total > i))",
  "range(2020, 2027).all(year => orders.drop(97).any(o => o.year > year))",
]

fn print_breakdown(found: Estimate) {
  Console.print("  {"node".pad_end(24)}{"runs".pad_start(14)}{"own cost".pad_start(14)}")
  for part in found.breakdown {
    node = "  ".repeat(part.depth) + part.label
    note = if part.is_counted { "" } else { "  (cheaper branch)" }
    Console.print("  {node.pad_end(24)}{cell(part.runs)}{cell(part.own_cost)}{note}")
  }
}

fn cell(bound: Bound) -> Text {
  text = match bound {
    :at_most(count) => count.with_commas()
    :too_large => "too large"
    :unbounded(_) | :unbounded_total(_) | :unbounded_magnitude(_) => "unbounded"
  }

  " {text.pad_start(13)}"
}

fn print_advice(host: Declarations, rule: Expr) {
  for input in ["orders", "orders[].items", "banned", "events"] {
    if largest_limit(host, rule, input, budget) is :up_to(most) {
      Console.print("  It would pass with {input} limited to {most.with_commas()}.")
    }
  }

  for input in ["page.count", "page.size"] {
    if largest_limit(host, rule, input, budget, :magnitude) is :up_to(most) {
      Console.print("  It would pass with {input} within {most.with_commas()} of 0.")
    }
  }
}

fn review(host: Declarations, text: Str) {
  rule = parse(text)
  found = estimate(host, rule)
  print_breakdown(found)

  worst = found.costliest.span
  Console.print("  Cost: {found.cost}. Result size: {found.output.size}.")
  Console.print("  Result total: {found.output.total}.")
  Console.print("  Costliest part: {text[worst.start..worst.end]}")
  if found.fits(budget) { return Console.print("  It's within budget.") }

  Console.print("  It's over the budget of {budget.cost.with_commas()}.")
  print_advice(host, rule)
}

fn main() {
  host = shop()
  given = Env.args().map(argument => "{argument}")
  for text in if given.is_empty() { samples } else { given } {
    Console.print(text)
    review(host, text) catch e { Console.print("  Refused: {e}") }
    Console.print("")
  }
}
