import ./path { parse_path }

fn declared(limits: [(Str, u8)]) -> Shape {
  var inputs = Shape.undeclared("")
  for (path, limit) in limits {
    inputs = inputs.with_limit(parse_path(path), :at_most(limit))
  }

  inputs
}

fn Shape.find(self, path: Str) -> Shape { @at(parse_path(path)) }

test "a limit covers its own path, and any other is unbounded under its own name" {
  inputs = declared([("orders[].items", 5)])
  expect inputs.find("orders[].items").size == :at_most(5)
  path = each("orders", "orders[]", "orders[].items[]", "orders[].notes[].text")
  expect inputs.find(path).size == :unbounded(path)
}

test "a later limit replaces an earlier one, and keeps those inside it" {
  inputs = declared([("orders", 1), ("orders[]", 2), ("orders", 3)])
  expect inputs.find("orders").size == :at_most(3) and inputs.find("orders[]").size == :at_most(2)
}

test "either takes the larger limit along each path" {
  inputs = declared([("a.x", 1), ("a.y", 9), ("a.z", 4), ("b.x", 7), ("b.y", 2)])
  a = inputs.find("a")
  b = inputs.find("b")
  both = each(a.either(b), b.either(a))
  expect both.find("x").size == :at_most(7) and both.find("y").size == :at_most(9)
  expect both.find("z").size == :unbounded("b.z")
}

test "either of a list and a flat value keeps the larger size at each depth" {
  both = Shape.list(:at_most(2), Shape.uniform(:at_most(9))).either(Shape.uniform(:at_most(5)))
  expect both.size == :at_most(5) and both.part(:item).size == :at_most(9)
  expect both.part(:field("other")).size == :at_most(5)
}
