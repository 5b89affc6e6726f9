import ./declarations { Declarations }
import ./path { BadPath, parse_path }

// The total at a path that has a total limit, or that leads to one.
fn total_at(host: Declarations, path: Str) -> Bound {
  at = host.inputs.totals.entries.position(parse_path(path)) else panic("it has an entry")
  host.inputs.bound(:total, at)
}

test "a total is the smallest limit on the way to it, and follows a limit that's replaced" {
  var host = Declarations.new()
  host.input_total("a.b.c", 50)
  expect total_at(host, "a.b.c") == :at_most(50)
  expect total_at(host, "a.b") == :unbounded_total("a.b")
  host.input_total("a", 20)
  expect total_at(host, "a.b.c") == :at_most(20) and total_at(host, "a.b") == :at_most(20)
  host.input_total("a", 90)
  expect host.input_total("a.", 1) fails BadPath { path: "a." }
  expect total_at(host, "a.b.c") == :at_most(50) and total_at(host, "a.b") == :at_most(90)
}

test "a promised list follows the list rule at each level, where that's smaller" {
  var host = Declarations.new()
  host.input_total("grid[][]", 7)
  expect total_at(host, "grid") == :unbounded("grid")
  host.input("grid", 2)
  expect total_at(host, "grid") == :unbounded("grid[]")
  host.input("grid[]", 3)
  expect total_at(host, "grid") == :at_most(2 + 2 * (3 + 3 * 7))
  host.input_total("grid[]", 10)
  expect total_at(host, "grid") == :at_most(2 + 2 * 10)
  host.input("grid", Int.max_value())
  expect total_at(host, "grid") == :too_large
  host.input_total("grid", 1_000)
  expect total_at(host, "grid") == :at_most(1_000)
}

test "a promised list needs a total for its items, unless it's empty" {
  var host = Declarations.new()
  host.input_total("orders[].note", 500)
  host.input("orders", 1)
  expect total_at(host, "orders") == :unbounded_total("orders[]")
  host.input("orders", 0)
  expect total_at(host, "orders") == :at_most(0)
}
