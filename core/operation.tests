fn inputs() -> Inputs {
  var declared = Inputs.new()
  declared.set_limit(:size, [:field("events")], none)
  declared
}

// Ten texts of 80 bytes, a text of 3 bytes, and an input with no limit.
fn arguments() -> List<Operand> {
  [
    Envelope.list(:at_most(10), :at_most(810), Envelope.uniform(:at_most(80))),
    Envelope.uniform(:at_most(3)),
    Envelope.input(inputs(), "events") else panic("it's declared"),
  ].map(envelope => Operand { envelope })
}

fn bound_of(formula: Formula) -> Bound { formula.bound(inputs(), arguments()) }

expect bound_of(:sum(:constant(1), :product(:size(0), :size(1)))) == :at_most(31)
expect bound_of(:max(:size(1), :size_at(0, [:item]))) == :at_most(80)
expect bound_of(:min(:size(2), :size(1))) == :at_most(3)
expect bound_of(:divided(:size(0), 3)) == :at_most(4)
expect bound_of(:divided(:constant(Int.max_value()), 2)) == :at_most(1 << 62)
expect bound_of(:log2(:divided(:size_at(2, [:item]), 8))) == :unbounded("events[]")

test "a logarithm rounds up" {
  (n, log) = each((0, 0), (1, 0), (2, 1), (3, 2), (1_024, 10), (1_025, 11), (Int.max_value(), 63))
  expect bound_of(:log2(:constant(n))) == :at_most(log)
}

test "a bound that's too large isn't divided back into a small one" {
  huge: Formula = :product(:constant(Int.max_value()), :size(0))
  expect bound_of(:divided(huge, Int.max_value())) == :too_large
  expect bound_of(:log2(huge)) == :too_large
}

test "an output carries the sizes of its items" {
  appended: Output = :list(:sum(:size(0), :constant(1)), :either(:part(0, [:item]), :part(1, [])))
  envelope = appended.envelope(inputs(), arguments())
  expect envelope.size() == :at_most(11) and envelope.item(inputs()).size() == :at_most(80)
  expect Output.at_most(:size(1))
      .envelope(inputs(), arguments())
      .at(inputs(), [:item, :field("x")])
      .size()
    == :at_most(3)
  expect Output.scalar.envelope(inputs(), arguments()).size() == :at_most(0)
}

test "an operation needs just the arguments that it says" (cost: Formula, output: Output) {
  needed = Operation { cost, output }.arguments_needed()
  if needed > 100 { return }
  operands = List.filled(needed, Operand { envelope: Envelope.uniform(:at_most(2)) })
  expect cost.bound(inputs(), operands) is not :unbounded(_)
    and output.envelope(inputs(), operands).size() is not :unbounded(_)
}
