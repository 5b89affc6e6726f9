import ./shop { estimated }

fn blamed(rule: Str) -> Text {
  span = estimated(rule).costliest.span
  rule[span.start..span.end]
}

test "the breakdown gives each node's runs, costs and size" {
  rows = estimated(`let w = "abc" in banned.filter(b => b.contains(w))`).breakdown.map(part => {
    "{"  ".repeat(part.depth)}{part.label} {part.runs} {part.own_cost} {part.total_cost} {part.size}"
  })

  expect rows == [
    "let w 1 1 1,704 50",
    "  literal 1 1 1 3",
    "  filter 1 51 1,702 50",
    "    banned 1 1 1 50",
    "    contains 50 1,550 1,650 0",
    "      b 50 50 50 10",
    "      w 50 50 50 3",
  ]
}

test "a cheap call that's made often is blamed before a dear one that's made once" {
  expect blamed(`[orders.contains(banned), orders.map(o => o.items.contains("abc"))]`)
    == `o.items.contains("abc")`
}

test "the cheaper side of a branch is listed, but isn't counted or blamed" {
  rule = "if true then orders + orders else [orders + [], orders + banned]"
  expect blamed(rule) == "orders + banned"
  left_out = estimated(rule).breakdown.filter(part => not part.is_counted)
  expect left_out.map(part => part.label) == ["+", "orders", "orders"]
  expect left_out[0].own_cost == :at_most(201)
}

test "a tie goes to the first side of a branch, and to the first node" {
  expect estimated("if 1 then 2 else 3").breakdown.map(part => part.is_counted)
    == [true, true, true, false]
  expect blamed("[orders + banned, banned + orders]") == "orders + banned"
}

test "the loop that makes a bound unbounded or too large is the one that's blamed" {
  expect blamed("orders.map(o => o.notes.all(n => n > 1))") == "o.notes.all(n => n > 1)"
  expect blamed("huge.map(a => huge.map(b => 1))") == "huge.map(b => 1)"
}
