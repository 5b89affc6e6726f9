import ./path { parse_path }

pub fn declared(limits: [(Str, u8)]) -> Inputs {
  var inputs = Inputs.new()
  for (path, limit) in limits { inputs.set_limit(:size, parse_path(path), limit) }
  inputs
}

// The Envelope at a path that starts with an input's name.
fn find(inputs: Inputs, path: Str) -> Envelope {
  steps = parse_path(path)
  :field(name) = steps[0] else panic("a path starts with a name")
  input = Envelope.input(inputs, name) else panic("it's declared")
  input.at(inputs, steps[1..])
}

test "a limit covers its own path, and any other is unbounded under its own name" {
  inputs = declared([("orders[].items", 5)])
  expect find(inputs, "orders[].items").size() == :at_most(5)
  path = each("orders", "orders[]", "orders[].items[]", "orders[].notes[].text")
  expect find(inputs, path).size() == :unbounded(path)
}

test "a later limit replaces an earlier one, and keeps those inside it" {
  inputs = declared([("orders", 1), ("orders[]", 2), ("orders", 3)])
  expect find(inputs, "orders").size() == :at_most(3)
    and find(inputs, "orders[]").size() == :at_most(2)
}

test "either takes the larger limit along each path" {
  inputs = declared([("a.x", 1), ("a.y", 9), ("a.z", 4), ("b.x", 7), ("b.y", 2)])
  a = find(inputs, "a")
  b = find(inputs, "b")
  both = each(a.either(inputs, b), b.either(inputs, a))
  expect both.field(inputs, "x").size() == :at_most(7)
    and both.field(inputs, "y").size() == :at_most(9)
  expect both.field(inputs, "z").size() == :unbounded("b.z")
}

test "either of a list and a flat value keeps the larger size at each depth" {
  both = Envelope.list(:at_most(2), :too_large, Envelope.uniform(:at_most(9)))
    .either(declared([]), Envelope.uniform(:at_most(5)))
  expect both.size() == :at_most(5) and both.item(declared([])).size() == :at_most(9)
  expect both.field(declared([]), "other").size() == :at_most(5)
}
