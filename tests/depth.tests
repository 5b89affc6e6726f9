// How deeply a rule, and the lists that it builds, may nest.

import costlimit { Budget, Expr, ParseError, estimate, largest_limit, parse }
import random
import ./shop { cost, estimated, extended_shop, size }

test "a rule or a value that nests too deeply is refused" {
  expect cost("1" + " > 1".repeat(499)) == :at_most(999 + 499)

  // `parse` would refuse this tree, but a host may build it.
  var rule = parse("1")
  for _ in 0..each(500, 100_000) { rule = Expr { node: :call(">", [rule, parse("1")]) } }
  expect estimate(extended_shop(), rule) fails :rule_too_deep

  expect size("let x = 1 in {"let x = [x] in ".repeat(64)}x") == :at_most(1)
  expect estimated("let x = 1 in {"let x = [x] in ".repeat(65)}x") fails :lists_too_deep(_)
}

// Each of these puts one more level around a rule, which stands for the #.
const wrappers: List<Text> = [
  "#.x",
  "#[0]",
  "#.size()",
  "#.any(x => 1)",
  "size(#)",
  "orders[#]",
  "orders.contains(#)",
  "orders.all(x => #)",
  "(# > 1)",
  "(1 > #)",
  "(if # then 1 else 1)",
  "(if 1 then # else 1)",
  "(if 1 then 1 else #)",
  "(let x = # in 1)",
  "(let x = 1 in #)",
]

test "parse takes a tree of 500 levels, of any kinds, and refuses one more" (seed: u64) {
  var rng = random.new(seed), text = "[1]"
  for _ in 2..500 {
    // Most are links of a chain, since the parser counts a pair of brackets as a level of its own.
    text = wrappers[rng.below(if rng.below(4) == 0 { wrappers.size } else { 4 })].replace("#", text)
  }

  expect estimated(text).breakdown.map(part => part.depth).max() == 499
  expect parse(wrappers[rng.below(wrappers.size)].replace("#", text)) fails ParseError {
    message: "the rule is nested more than 500 deep",
    ..,
  }
}

test "a list's depth is counted through whatever may return it" {
  deepen = each(
    "if true then [x] else 1",
    "if true then 1 else [x]",
    "[x, 1]",
    "[1, x]",
    "if true then [x] else events",
    "if true then events else [x]",
    "(if true then orders else [[x]])[0]",
    "[x].concat([])",
    "[].concat([x])",
    "[[x]][0]",
    "banned.map(word => x)",
    "[x].filter(item => true)",
  )
  expect estimated("let x = 1 in {"let x = {deepen} in ".repeat(63)}x") succeeds
  expect estimated("let x = 1 in {"let x = {deepen} in ".repeat(65)}x") fails :lists_too_deep(_)
}

test "a list's depth is counted through a take" {
  deepen = "let x = [x].take(1) in "
  expect estimated("let x = 1 in {deepen.repeat(64)}x") succeeds
  expect estimated("let x = 1 in {deepen.repeat(65)}x") fails :lists_too_deep(_)
}

test "an input's limit has no say in whether a rule's lists are too deep" {
  deep = "{"[".repeat(63)}1{"]".repeat(63)}"
  rule = "[if true then events else {deep}, events.map(e => e)]"
  expect estimated(rule).cost == :unbounded("events")
  expect largest_limit(extended_shop(), parse(rule), "events", Budget { cost: 89 }) == :up_to(10)
  expect estimated("[{rule}]") fails :lists_too_deep(_)
}
