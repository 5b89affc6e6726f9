// The host for the example tests: the demo's shop, with one more input and a few more operations.
// It replaces none of the shop's declarations, so a name means the same in the demo and here.

import costlimit { Bound, Declarations, Estimate, Formula, estimate, parse }
import ../demo/shop { shop }

pub fn extended_shop() -> Declarations {
  var host = shop()
  host.input("huge", 1 << 32)
  host.operation("[]", 2, :constant(1), :part(0, [:item]))

  both: Formula = :sum(:size(0), :size(1))
  host.operation("concat", 2, both, :list(both, :either(:part(0, [:item]), :part(1, [:item]))))
  host
}

pub fn estimated(rule: Str, host: Declarations = extended_shop()) -> Estimate {
  estimate(host, parse(rule))
}

pub fn cost(rule: Str, host: Declarations = extended_shop()) -> Bound { estimated(rule, host).cost }

pub fn size(rule: Str, host: Declarations = extended_shop()) -> Bound {
  estimated(rule, host).output.size
}
