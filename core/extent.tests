import ./envelope { declared }
import ./path { parse_path }

// The Extent at a path that starts with an input's name.
fn find(inputs: Inputs, path: Str, measure: Measure = :size) -> Extent {
  var extent = Extent.input(inputs, measure, [0], :at_most(0))
  for step in parse_path(path) {
    extent = if step is :field(name) {
      extent.field(inputs, measure, name)
    } else {
      extent.item(inputs, measure)
    }
  }

  extent
}

fn with_totals(limits: [(Str, u8)]) -> Inputs {
  var inputs = Inputs.new()
  for (path, limit) in limits { inputs.set_limit(:total, parse_path(path), limit) }
  inputs
}

test "a total limit covers all that's inside its path, and no size" {
  inputs = with_totals([("a.x", 9)])
  path = each("a.x", "a.x[]", "a.x.y[].z")
  expect find(inputs, path, :total).bound == :at_most(9)
  expect find(inputs, path, :size).bound == :unbounded(path)
  other = each("a", "a[]", "a.y.x", "b.x")
  expect find(inputs, other, :total).bound == :unbounded_total(other)
}

test "a part that one input declares may still be as large as another's limit allows" {
  inputs = with_totals([("a.l[].x", 2), ("a.l[].y", 30), ("b.l", 7), ("c", 5)])
  var any = find(inputs, "a", :total)
  for name in each(["b", "c"], ["c", "b"]) {
    any = find(inputs, name, :total).either(inputs, :total, any)
  }

  item = any.field(inputs, :total, "l").item(inputs, :total)
  expect item.field(inputs, :total, "x").bound == :at_most(7)
  expect item.field(inputs, :total, "y").bound == :at_most(30)
  expect item.field(inputs, :total, "z").bound == :unbounded_total("a.l[].z")
}

// How many levels, records and positions an Extent holds, which is what `either` takes time for.
fn Extent.bulk(self) -> Int {
  1 + @fields.records.size + match @items {
    :listed(item) => item.bulk()
    :declared(positions, _) => positions.size
    :unlisted(_) => 0
  }
}

test "an Extent doesn't grow by meeting the same records again, or a list that they swallow" {
  inputs = declared([("a.x", 1), ("b.x", 2)])
  var extent = find(inputs, "a")
  for _ in 0..10 {
    list = Extent.list(:at_most(1), extent)
    b = find(inputs, "b")
    extent = list.either(inputs, :size, extent).either(inputs, :size, b).either(inputs, :size, list)
    expect extent.bulk() == 3
  }
}

test "an Extent doesn't list a value that has no declared fields" {
  inputs = declared([("a.x", 1), ("a.y", 2)])
  expect find(inputs, "a.x").either(inputs, :size, find(inputs, "a.y")).bulk() == 1
}

test "a few declared lists are kept by position, and more by level, with the same bounds" {
  count = each(1, max_declared, max_declared + 1, 100)
  var inputs = Inputs.new()
  for i in 0..count {
    inputs.set_limit(:size, parse_path("a{i}{"[]".repeat(20)}"), i)
  }

  var any = find(inputs, "a0")
  for i in 0..2 * count {
    any = any.either(inputs, :size, find(inputs, "a{i % count}"))
  }

  expect any.bulk() == if count <= max_declared { 1 + count } else { 21 }
  for _ in 0..20 { any = any.item(inputs, :size) }
  expect any.bound == :at_most(count - 1)
}
