expect parse_path("orders") == [:field("orders")]
expect parse_path("grid[][].top-left") == [:field("grid"), :item, :item, :field("top-left")]

test "a malformed path is refused" {
  path = each("", ".", "a.", ".a", "a..b", "[]", "a[", "a]", "a[0]", "a[]b", "a.[]", "a ", "a[][")
  expect parse_path(path) fails BadPath { .. }
}

test "a path is written as it's read" {
  path = each("a", "a[]", "a.b", "a[][].b[].café", "more…[].b")
  var text = ""
  for step in parse_path(path) { text = extend_path(text, step) }
  expect text == path
}

test "a very long path is cut short, and grows no more" {
  long = extend_path("a", :field("b".repeat(1_000)))
  expect long == "a.{"b".repeat(254)}…"
  expect extend_path(long, :item) == long

  // The cut falls inside a character here, which leaves the shortest path that's ever cut.
  shortest = extend_path("a".repeat(252), :field("😀😀"))
  expect shortest == "{"a".repeat(252)}.…" and extend_path(shortest, :item) == shortest
}
