// The host for the random tests. It declares each of the operations in interpreter.tests.

import costlimit { Declarations, Formula }

pub const paths: List<Text> = [
  "rows", "rows[]", "rows[].tags", "rows[].tags[]", "grid", "grid[]", "grid[][]",
]

pub const number_paths: List<Text> = ["count", "rows[].count"]

// Each is keyed by path, and a path that's left out has no limit of that kind.
pub data Limits {
  sizes: Map<Text, Int>,
  totals: Map<Text, Int> = Map(),
  magnitudes: Map<Text, Int> = Map(),
}

pub fn declare(limits: Limits) -> Declarations {
  var host = Declarations.new()
  for path in paths { host.input(path, limits.sizes.get(path)) }
  host.input("count")
  for path, limit in limits.totals { host.input_total(path, limit) }
  for path, limit in limits.magnitudes { host.input_magnitude(path, limit) }
  declare_operations(edit host)
  host
}

fn declare_operations(edit host: Declarations) {
  host.operation(
    "concat",
    2,
    :sum(:size(0), :size(1)),
    :list(:sum(:size(0), :size(1)), :either(:part(0, [:item]), :part(1, [:item]))),
  )
  host.operation("longer", 2, :constant(1), :either(:part(0, []), :part(1, [])))
  host.operation(
    "pairs",
    2,
    :min(:size(0), :size(1)),
    :list(
      :min(:size(0), :size(1)),
      :list(:constant(2), :either(:part(0, [:item]), :part(1, [:item]))),
    ),
  )
  host.operation(
    "flatten",
    1,
    :product(:size(0), :size_at(0, [:item])),
    :list(:product(:size(0), :size_at(0, [:item])), :part(0, [:item, :item])),
  )
  host.operation("half", 1, :divided(:size(0), 2), :list(:divided(:size(0), 2), :part(0, [:item])))
  host.operation("shuffle", 1, :constant(2), :part(0, []))
  host.operation("search", 1, :log2(:size(0)), :part(0, [:item]))
  host.operation("dashes", 2, :constant(0), :at_most(:max(:size(0), :size(1))))
  host.operation("same", 2, :min(:total(0), :total(1)), :scalar)
  host.operation("stars", 1, :constant(0), :text(:size(0)))
  host.operation("take", 2, :min(:size(0), :magnitude(1)), :some_of(0, :magnitude(1)))
  host.operation("range", 1, :magnitude(0), :list(:magnitude(0), :number(:magnitude(0))))
  host.operation("size", 1, :constant(1), :number(:size(0)))
  host.operation("minus", 2, :constant(1), :number(:sum(:magnitude(0), :magnitude(1))))
  host.operation("times", 2, :constant(1), :number(:product(:magnitude(0), :magnitude(1))))
  host.operation("sum", 1, :size(0), :number(:product(:size(0), :magnitude_at(0, [:item]))))

  left: Formula = :difference(:size(0), :magnitude(1))
  host.operation("drop", 2, left, :some_of(0, left))
  host.operation("slice", 3, :constant(1), :some_of(0, :difference(:magnitude(2), :magnitude(1))))
  span: Formula = :difference(:magnitude(1), :magnitude(0))
  host.operation("between", 2, span, :list(span, :number(:magnitude(1))))
  spilled: Formula = :difference(:size(0), :difference(:constant(4), :size(1)))
  host.operation("spill", 2, spilled, :some_of(0, spilled))
  spaces: Formula = :difference(:magnitude(1), :size(0))
  host.operation("padding", 2, spaces, :text(spaces))
}
