import costlimit { BadPath, Declarations, Expr, NoSuchArgument, ParseError, Span, estimate, parse }
import random
import ./shop { cost, estimated, extended_shop, size }

test "each node costs a step, and a call adds what it declares" {
  expect cost("1") == :at_most(1) and cost("orders.first") == :at_most(2)
  expect cost("[1, 2, 3]") == :at_most(4) and size("[1, 2, 3]") == :at_most(3)
  expect cost(`"héllo".contains("lo")`) == :at_most(3 + 6 * 2)
}

test "a branch costs as much as its dearer side, and may return either side" {
  rule =
    each("if true then orders else banned.concat([])", "if true then banned.concat([]) else orders")
  expect cost(rule) == :at_most(2 + 53) and size(rule) == :at_most(100)
}

test "a local is paid for once, and keeps its size" {
  expect cost("let both = banned.concat(banned) in [both, both]") == :at_most(1 + 103 + 3)
  expect size("let both = banned.concat(banned) in both.concat(both)") == :at_most(200)
}

test "a local hides an input or an outer local, but only in its body" {
  expect size("let orders = orders.concat([1]) in orders") == :at_most(101)
  expect size("(let orders = [] in orders).concat(orders)") == :at_most(100)
  expect size("orders.map(x => x.items.map(x => x.name))[0][0]") == :at_most(80)
}

test "sizes follow through nested loops" {
  per_word = 1 + 4 + 80 * 12
  per_item = 1 + 2 + 50 * per_word
  per_order = 1 + 3 + 20 * per_item
  rule = "orders.filter(o => o.items.any(i => banned.any(word => i.name.contains(word))))"
  expect cost(rule) == :at_most(2 + 100 * per_order)
}

test "a map's items are its body's results, and a filter's are its source's" {
  mapped = estimated("orders.map(o => o.items.concat(o.items))").output
  expect mapped.size == :at_most(100) and mapped.part(:item).size == :at_most(40)
  expect mapped.at([:item, :item, :field("name")]).size == :at_most(80)
  expect size("banned.filter(word => orders)[0]") == :at_most(12)
  expect size("banned.all(word => orders)") == :at_most(0)
}

test "a loop over an input with no limit is unbounded, and names that input" {
  expect cost("events.{each("map", "filter", "any", "all")}(e => true)") == :unbounded("events")
  expect cost("let e = if true then orders else events in e.map(x => 1)") == :unbounded("events")
  expect cost("orders.map(o => o.notes.map(n => 1))") == :unbounded("orders[].notes")
  expect cost("[orders[0], events[0]].map(o => o.items.any(i => i))")
    == :unbounded("events[].items")
}

test "of several inputs with no limit, the verdict names the first whose size matters" {
  expect cost("[events, orders[0].tags, orders[0].notes.map(n => n), events.map(e => e)]")
    == :unbounded("orders[].notes")
  expect cost("events.map(e => e.items.map(i => i))") == :unbounded("events")
  expect cost("[[].map(x => events.map(e => e)), huge[0].map(x => x)]") == :unbounded("huge[]")
  expect cost("huge.map(a => huge.map(b => events.map(e => e)))") == :unbounded("events")
}

test "of two inputs that a value may come from, the verdict names the one with no limit" {
  value = each("if true then orders else banned", "if true then banned else orders")
  expect cost("({value})[0].map(x => x)") == :unbounded("orders[]")
  expect cost("({value})[0].items.map(x => x)") == :unbounded("banned[].items")
}

test "an input with no limit is harmless until its size matters" {
  expect cost("events.size() > 3") == :at_most(4 + 2)
  expect cost("events") == :at_most(1) and size("events") == :unbounded("events")
  expect cost("[].map(x => events.map(e => e))") == :at_most(2)
}

test "a huge bound is too large, and doesn't wrap around" {
  expect cost("huge.map(a => a)") == :at_most(2 + (1 << 33))
  expect cost("huge.map(a => huge.map(b => 1))") == :too_large
  expect size("let x = banned in {"let x = x.concat(x) in ".repeat(200)}x") == :too_large
}

test "what the host hasn't declared is refused, even where it would never run" {
  expect estimated("[].map(x => typo)") fails :unknown_name("typo", Span { start: 12, end: 16 })
  expect estimated("[orders.map(o => 1), o]") fails :unknown_name("o", _)
  expect estimated("size(1, 2)") fails :unknown_operation("size", 2, _)
}

test "a rule or a value that nests too deeply is refused" {
  expect cost("1" + " > 1".repeat(499)) == :at_most(999 + 499)

  // `parse` would refuse this tree, but a host may build it.
  var rule = parse("1")
  for _ in 0..each(500, 100_000) { rule = Expr { node: :call(">", [rule, parse("1")]) } }
  expect estimate(extended_shop(), rule) fails :rule_too_deep

  expect size("let x = 1 in {"let x = [x] in ".repeat(64)}x") == :at_most(1)
  expect estimated("let x = 1 in {"let x = [x] in ".repeat(65)}x") fails :lists_too_deep(_)
}

// Each of these puts one more level around a rule, which stands for the #.
const wrappers: List<Text> = [
  "#.x",
  "#[0]",
  "#.size()",
  "#.any(x => 1)",
  "size(#)",
  "orders[#]",
  "orders.contains(#)",
  "orders.all(x => #)",
  "(# > 1)",
  "(1 > #)",
  "(if # then 1 else 1)",
  "(if 1 then # else 1)",
  "(if 1 then 1 else #)",
  "(let x = # in 1)",
  "(let x = 1 in #)",
]

test "parse takes a tree of 500 levels, of any kinds, and refuses one more" (seed: u64) {
  var rng = random.new(seed), text = "[1]"
  for _ in 2..500 {
    // Most are links of a chain, since the parser counts a pair of brackets as a level of its own.
    text = wrappers[rng.below(if rng.below(4) == 0 { wrappers.size } else { 4 })].replace("#", text)
  }

  expect estimated(text).breakdown.map(part => part.depth).max() == 499
  expect parse(wrappers[rng.below(wrappers.size)].replace("#", text)) fails ParseError {
    message: "the rule is nested more than 500 deep",
    ..,
  }
}

test "a list's depth is counted through whatever may return it" {
  deepen = each(
    "if true then [x] else 1",
    "if true then 1 else [x]",
    "[x, 1]",
    "[1, x]",
    "if true then [x] else events",
    "if true then events else [x]",
    "(if true then orders else [[x]])[0]",
    "[x].concat([])",
    "[].concat([x])",
    "[[x]][0]",
    "banned.map(word => x)",
    "[x].filter(item => true)",
  )
  expect estimated("let x = 1 in {"let x = {deepen} in ".repeat(63)}x") succeeds
  expect estimated("let x = 1 in {"let x = {deepen} in ".repeat(65)}x") fails :lists_too_deep(_)
}

test "a later declaration replaces an earlier one, and a bad one changes nothing" {
  var host = extended_shop()
  rule = parse("orders.map(o => size(o))")
  host.operation("size", 1, :constant(7), :scalar)
  expect host.operation("size", 1, :size(1), :scalar) fails NoSuchArgument { argument: 1, .. }
  expect host.operation("size", 1, :size(0), :part(2, [])) fails NoSuchArgument { argument: 2, .. }
  expect host.input("orders[", 1) fails BadPath { path: "orders[" }
  expect estimate(host, rule).cost == :at_most(2 + 100 * 10)
  host.input("orders")
  expect estimate(host, rule).cost == :unbounded("orders")
}

test "operations of the same name and different arities keep their own costs" {
  var host = Declarations.new()
  for arity in each([1, 2], [2, 1]) { host.operation("-", arity, :constant(10 * arity), :scalar) }
  expect estimate(host, parse("-1")).cost == :at_most(2 + 10)
  expect estimate(host, parse("1 - 1")).cost == :at_most(3 + 20)
}

// Writes a text as a rule or a path would.
fn quoted(text: Str) -> Text { "\"{text.replace("\\", "\\\\").replace("\"", "\\\"")}\"" }

test "a rule can reach the limit on any path, whatever its fields are called" (seed: u64) {
  var rng = random.new(seed), host = extended_shop(), path = "labels", rule = "labels"
  pieces: List<Text> = ["a", "map", "0", "é", ".", "[]", " ", "\"", "\\", "\n"]
  for _ in 0..1 + rng.below(4) {
    name = List.filled_by(rng.below(4), _ => pieces[rng.below(pieces.size)]).join("")
    is_item = rng.below(3) == 0
    path.add(if is_item { "[]" } else { "[{quoted(name)}]" })
    rule.add(if is_item { "[0]" } else { "[{quoted(name)}]" })
  }

  host.input(path, 7)
  expect estimate(host, parse(rule)).output.size == :at_most(7)
}
