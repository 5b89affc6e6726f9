fn magnitude(written: Str) -> Bound { Literal.number(written).magnitude() }

test "a written number's magnitude is rounded up" {
  (written, expected) =
    each(("0", 0), ("0.000", 0), ("0.001", 1), ("2.5", 3), ("3.000", 3), ("3.010", 4), ("007", 7))
  expect magnitude(written) == :at_most(expected)
}

test "a magnitude is exact up to the largest Int, and too large past it" {
  largest = each("9223372036854775807", "9223372036854775807.0", "9223372036854775806.5")
  expect magnitude(largest) == :at_most(Int.max_value())
  past = each("9223372036854775807.5", "9223372036854775808", "18446744073709551619")
  expect magnitude(past) == :too_large
  expect Literal.number(past).least_magnitude() == Int.max_value()
}

test "a long number needn't be a large one" {
  zeros = "0".repeat(1_000)
  expect magnitude("{zeros}7.{zeros}") == :at_most(7) and magnitude("7.{zeros}1") == :at_most(8)
  expect magnitude("7{zeros}") == :too_large
}

test "a number that isn't digits, with an optional point and more digits, is too large" {
  written =
    each("1e9", "-5", "+5", "", ".", ".5", "5.", "1.2.3", "1.5e9", "1_000", "0x10", " 1", "٣")
  expect magnitude(written) == :too_large
  expect Literal.number(written).least_magnitude() == 0
}

expect Literal.text("12").magnitude() == :at_most(0)
expect Literal.boolean(true).magnitude() == :at_most(0)
