// The host that the example tests share.

import costlimit { Declarations, Estimate, estimate, parse }

pub fn shop() -> Declarations {
  var host = Declarations.new()
  host.input("orders", 100)
  host.input("orders[].items", 20)
  host.input("orders[].items[].name", 80)
  host.input("banned", 50)
  host.input("banned[]", 10)
  host.input("events")
  host.input("huge", 1 << 32)

  host.operation(">", 2, :constant(0), :scalar)
  host.operation("size", 1, :constant(0), :scalar)
  host.operation("contains", 2, :product(:size(0), :size(1)), :scalar)
  host.operation("[]", 2, :constant(0), :part(0, [:item]))
  host.operation(
    "+",
    2,
    cost: :sum(:size(0), :size(1)),
    output: :list(:sum(:size(0), :size(1)), :either(:part(0, [:item]), :part(1, [:item]))),
  )

  host
}

pub fn estimated(rule: Str) -> Estimate { estimate(shop(), parse(rule)) }
