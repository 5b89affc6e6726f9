import costlimit { Span }
import ./shop { cost, estimated, extended_shop, size }

test "each node costs a step, and a call adds what it declares" {
  expect cost("1") == :at_most(1) and cost("orders.first") == :at_most(2)
  expect cost("[1, 2, 3]") == :at_most(4) and size("[1, 2, 3]") == :at_most(3)
  expect cost(`"héllo".contains("lo")`) == :at_most(3 + 6 * 2)
}

test "a branch costs as much as its dearer side, and may return either side" {
  rule =
    each("if true then orders else banned.concat([])", "if true then banned.concat([]) else orders")
  expect cost(rule) == :at_most(2 + 53) and size(rule) == :at_most(100)
}

test "a local is paid for once, and keeps its size" {
  expect cost("let both = banned.concat(banned) in [both, both]") == :at_most(1 + 103 + 3)
  expect size("let both = banned.concat(banned) in both.concat(both)") == :at_most(200)
}

test "a local hides an input or an outer local, but only in its body" {
  expect size("let orders = orders.concat([1]) in orders") == :at_most(101)
  expect size("(let orders = [] in orders).concat(orders)") == :at_most(100)
  expect size("orders.map(x => x.items.map(x => x.name))[0][0]") == :at_most(80)
}

test "sizes follow through nested loops" {
  per_word = 1 + 4 + 80 * 12
  per_item = 1 + 2 + 50 * per_word
  per_order = 1 + 3 + 20 * per_item
  rule = "orders.filter(o => o.items.any(i => banned.any(word => i.name.contains(word))))"
  expect cost(rule) == :at_most(2 + 100 * per_order)
}

test "a map's items are its body's results, and a filter's are its source's" {
  mapped = estimated("orders.map(o => o.items.concat(o.items))").output
  expect mapped.size == :at_most(100) and mapped.part(:item).size == :at_most(40)
  expect mapped.at([:item, :item, :field("name")]).size == :at_most(80)
  expect size("banned.filter(word => orders)[0]") == :at_most(12)
  expect size("banned.all(word => orders)") == :at_most(0)
}

test "a loop over an input with no limit is unbounded, and names that input" {
  expect cost("events.{each("map", "filter", "any", "all")}(e => true)") == :unbounded("events")
  expect cost("let e = if true then orders else events in e.map(x => 1)") == :unbounded("events")
  expect cost("orders.map(o => o.notes.map(n => 1))") == :unbounded("orders[].notes")
  expect cost("[orders[0], events[0]].map(o => o.items.any(i => i))")
    == :unbounded("events[].items")
}

test "of several inputs with no limit, the verdict names the first whose size matters" {
  expect cost("[events, orders[0].tags, orders[0].notes.map(n => n), events.map(e => e)]")
    == :unbounded("orders[].notes")
  expect cost("events.map(e => e.items.map(i => i))") == :unbounded("events")
  expect cost("[[].map(x => events.map(e => e)), huge[0].map(x => x)]") == :unbounded("huge[]")
  expect cost("huge.map(a => huge.map(b => events.map(e => e)))") == :unbounded("events")
}

test "of two inputs that a value may come from, the verdict names the one with no limit" {
  value = each("if true then orders else banned", "if true then banned else orders")
  expect cost("({value})[0].map(x => x)") == :unbounded("orders[]")
  expect cost("({value})[0].items.map(x => x)") == :unbounded("banned[].items")
}

test "one of many declared lists has the largest of their limits, or the first's verdict" {
  var host = extended_shop()
  for i in 0..9 { host.input("l{i}[][]", i + 1) }

  // These are on either side of the number of lists that core/extent.stet keeps apart.
  (count, steps) = each((8, 18), (9, 19))
  lists = "[{List.filled_by(count, i => "l{i}").join(", ")}]"
  expect cost("{lists}[0][0][0]", host) == :at_most(steps)
  expect size("{lists}[0][0][0]", host) == :at_most(count)
  expect size("{lists}[0][0]", host) == :unbounded("l0[]")
}

test "an input with no limit is harmless until its size matters" {
  expect cost("events.size() > 3") == :at_most(4 + 2)
  expect cost("events") == :at_most(1) and size("events") == :unbounded("events")
  expect cost("[].map(x => events.map(e => e))") == :at_most(2)
}

test "a huge bound is too large, and doesn't wrap around" {
  expect cost("huge.map(a => a)") == :at_most(2 + (1 << 33))
  expect cost("huge.map(a => huge.map(b => 1))") == :too_large
  expect size("let x = banned in {"let x = x.concat(x) in ".repeat(200)}x") == :too_large
}

test "what the host hasn't declared is refused, even where it would never run" {
  expect estimated("[].map(x => typo)") fails :unknown_name("typo", Span { start: 12, end: 16 })
  expect estimated("[orders.map(o => 1), o]") fails :unknown_name("o", _)
  expect estimated("size(1, 2)") fails :unknown_operation("size", 2, _)
}
