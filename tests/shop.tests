// The host for the example tests: the demo's shop, with one more input and a few more operations.
// It replaces none of the shop's declarations, so a name means the same in the demo and here.

import costlimit { Bound, Declarations, Estimate, Formula, estimate, parse }
import ../demo/shop { shop }

pub fn extended_shop() -> Declarations {
  var host = shop()
  host.input("huge", 1 << 32)
  host.operation("[]", 2, :constant(1), :part(0, [:item]))
  host.operation("/", 2, :constant(1), :scalar)
  host.operation("random", 0, :constant(1), :scalar)
  host.operation("sum", 1, :size(0), :number(:product(:size(0), :magnitude_at(0, [:item]))))

  pairs: Formula = :divided(:product(:size(0), :difference(:size(0), :constant(1))), 2)
  host.operation("distinct", 1, pairs, :part(0, []))

  // `or_else` returns either of its arguments, and `concat` joins two lists.
  host.operation("or_else", 2, :constant(0), :either(:part(0, []), :part(1, [])))
  both: Formula = :sum(:size(0), :size(1))
  host.operation("concat", 2, both, :list(both, :either(:part(0, [:item]), :part(1, [:item]))))
  host
}

pub fn estimated(rule: Str, host: Declarations = extended_shop()) -> Estimate {
  estimate(host, parse(rule))
}

pub fn cost(rule: Str, host: Declarations = extended_shop()) -> Bound { estimated(rule, host).cost }

pub fn size(rule: Str, host: Declarations = extended_shop()) -> Bound {
  estimated(rule, host).output.size
}

pub fn total(rule: Str, host: Declarations = extended_shop()) -> Bound {
  estimated(rule, host).output.total
}

pub fn magnitude(rule: Str, host: Declarations = extended_shop()) -> Bound {
  estimated(rule, host).output.magnitude
}

// A rule that looks for a banned word in some orders, and is dear for each of them.
pub fn banned_word_search(orders: Str) -> Text {
  "{orders}.any(o => o.items.any(i => banned.any(w => i.name.contains(w))))"
}
