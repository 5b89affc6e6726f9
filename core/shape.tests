import ./path { parse_path }

fn declared(limits: [(Str, u8)]) -> Inputs {
  var inputs = Inputs.new()
  for (path, limit) in limits { inputs.set_limit(parse_path(path), limit) }
  inputs
}

// The Shape at a path that starts with an input's name.
fn find(inputs: Inputs, path: Str) -> Shape {
  Shape.input(inputs, [0]).at(inputs, parse_path(path))
}

test "a limit covers its own path, and any other is unbounded under its own name" {
  inputs = declared([("orders[].items", 5)])
  expect find(inputs, "orders[].items").size == :at_most(5)
  path = each("orders", "orders[]", "orders[].items[]", "orders[].notes[].text")
  expect find(inputs, path).size == :unbounded(path)
}

test "a later limit replaces an earlier one, and keeps those inside it" {
  inputs = declared([("orders", 1), ("orders[]", 2), ("orders", 3)])
  expect find(inputs, "orders").size == :at_most(3) and find(inputs, "orders[]").size == :at_most(2)
}

test "either takes the larger limit along each path" {
  inputs = declared([("a.x", 1), ("a.y", 9), ("a.z", 4), ("b.x", 7), ("b.y", 2)])
  a = find(inputs, "a")
  b = find(inputs, "b")
  both = each(a.either(b), b.either(a))
  expect both.field(inputs, "x").size == :at_most(7) and both.field(inputs, "y").size == :at_most(9)
  expect both.field(inputs, "z").size == :unbounded("b.z")
}

test "either of a list and a flat value keeps the larger size at each depth" {
  both = Shape.list(:at_most(2), Shape.uniform(:at_most(9))).either(Shape.uniform(:at_most(5)))
  expect both.size == :at_most(5) and both.item().size == :at_most(9)
  expect both.field(declared([]), "other").size == :at_most(5)
}

// How many levels and records a Shape holds, which is what `either` takes time for.
fn Shape.bulk(self) -> Int {
  1 + @records.size + if @items is :listed(item) { item.bulk() } else { 0 }
}

test "a Shape doesn't grow by meeting the same records again, or a list that they swallow" {
  inputs = declared([("a.x", 1), ("b.x", 2)])
  var shape = find(inputs, "a")
  for _ in 0..10 {
    list = Shape.list(:at_most(1), shape)
    b = find(inputs, "b")
    shape = list.either(shape).either(b).either(list)
    expect shape.bulk() == 3
  }
}

test "a Shape doesn't list a value that has no declared fields" {
  inputs = declared([("a.x", 1), ("a.y", 2)])
  expect find(inputs, "a.x").either(find(inputs, "a.y")).bulk() == 1
}
