// What the demo's shop declares. The package's example tests start from it too.

import costlimit { Declarations, Formula }

pub fn shop() -> Declarations {
  var host = Declarations.new()
  host.input("orders", 100)
  host.input("orders[].items", 20)
  host.input("orders[].items[].name", 80)
  host.input("banned", 50)
  host.input("banned[]", 12)
  host.input("events")
  host.input_total("orders[].address", 300)
  host.input("page")
  host.input_magnitude("page.size", 50)

  // In this shop, a number with more than 38 digits, counting both sides of the point, is an error.
  // These only take such numbers and booleans, so they cost the same whatever they're given.
  for name in ["<", ">", "&&", "||"] { host.operation(name, 2, :constant(1), :scalar) }

  // The shop's arithmetic is exact, so a constant cost is only honest because a result with more
  // than 38 digits is an error too. Otherwise each `x * x` could double the digits, and no formula
  // counts those. Either number may be negative, so `-` is bounded as `+` is.
  for name in ["+", "-"] {
    host.operation(name, 2, :constant(1), :number(:sum(:magnitude(0), :magnitude(1))))
  }

  host.operation("*", 2, :constant(1), :number(:product(:magnitude(0), :magnitude(1))))

  // For these, a count or a position that's negative or isn't a whole number is an error.
  host.operation("take", 2, :min(:size(0), :magnitude(1)), :some_of(0, :magnitude(1)))
  host.operation("range", 1, :magnitude(0), :list(:magnitude(0), :number(:magnitude(0))))
  host.operation("drop", 2, :constant(1), :some_of(0, :difference(:size(0), :magnitude(1))))
  host.operation("slice", 3, :constant(1), :some_of(0, :difference(:magnitude(2), :magnitude(1))))
  span: Formula = :difference(:magnitude(1), :magnitude(0))
  host.operation("range", 2, span, :list(span, :number(:magnitude(1))))

  // This compares values all the way down, and stops when either runs out.
  host.operation("==", 2, :min(:total(0), :total(1)), :scalar)

  host.operation("size", 1, :constant(1), :number(:size(0)))
  host.operation("contains", 2, :product(:size(0), :size(1)), :scalar)
  host.operation("sort", 1, :product(:size(0), :log2(:size(0))), :part(0, []))
  host
}
