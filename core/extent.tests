import ./shape { declared }

// The Extent at a path that has only fields.
fn find(inputs: Inputs, path: Str) -> Extent {
  var extent = Extent.input(inputs, [0])
  for name in path.split('.') { extent = extent.field(inputs, name) }
  extent
}

// How many levels and records an Extent holds, which is what `either` takes time for.
fn Extent.bulk(self) -> Int {
  1 + @records.size + if @items is :listed(item) { item.bulk() } else { 0 }
}

test "an Extent doesn't grow by meeting the same records again, or a list that they swallow" {
  inputs = declared([("a.x", 1), ("b.x", 2)])
  var extent = find(inputs, "a")
  for _ in 0..10 {
    list = Extent.list(:at_most(1), extent)
    b = find(inputs, "b")
    extent = list.either(extent).either(b).either(list)
    expect extent.bulk() == 3
  }
}

test "an Extent doesn't list a value that has no declared fields" {
  inputs = declared([("a.x", 1), ("a.y", 2)])
  expect find(inputs, "a.x").either(find(inputs, "a.y")).bulk() == 1
}
