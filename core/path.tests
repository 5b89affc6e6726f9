expect parse_path("orders") == [:field("orders")]
expect parse_path("grid[][].top-left") == [:field("grid"), :item, :item, :field("top-left")]

test "a malformed path is refused" {
  path = each("", ".", "a.", ".a", "a..b", "[]", "a[", "a]", "a[0]", "a[]b", "a.[]", "a ", "a[][")
  expect parse_path(path) fails BadPath { .. }
}

test "a field may be quoted, as a text is in a rule" {
  expect parse_path(`["a b"][]["c.\"d\""].e`)
    == [:field("a b"), :item, :field(`c."d"`), :field("e")]
  expect parse_path(`a["b"]`) == parse_path("a.b")
  path = each(`a["b`, `a["b"`, `a["b"]c`, `a.["b"]`, `a["b" ]`, `a["\x"]`)
  expect parse_path(path) fails BadPath { .. }
}

test "a path is written as it's read" {
  path = each("a", "a[]", "a.b", "a[][].b[].café", "more…[].b", `a["b.c"][""]`)
  var text = ""
  for step in parse_path(path) { text = extend_path(text, step) }
  expect text == path
}

test "a very long path is cut short, and grows no more" {
  long = extend_path("a", :field("b".repeat(1_000)))
  expect long == "a.{"b".repeat(254)} …"
  expect extend_path(long, :item) == long

  // The cut falls inside a character here, which leaves the shortest path that's ever cut.
  shortest = extend_path("a".repeat(252), :field("😀😀"))
  expect shortest == "{"a".repeat(252)}. …" and extend_path(shortest, :item) == shortest
}

// The proofs show that a verdict has the name of the right steps. This shows that it has no others.
test "any path's name reads back as that path, unless it's too long and is refused" (
  input: List<u8>,
  inside: List<List<u8>?>,
) {
  var steps: List<Step> = [:field(odd_name(input))], name = extend_path("", steps[0])
  for picks in inside {
    step: Step = if picks is some(some_picks) { :field(odd_name(some_picks)) } else { :item }
    steps.push(step)
    name = extend_path(name, step)
  }

  if name.size <= 256 {
    expect parse_path(name) == steps
  } else {
    expect parse_path(name) fails BadPath { .. }
  }
}

fn odd_name(picks: [u8]) -> Text {
  pieces: List<Text> = ["a", "é", ".", "[", "]", " ", "\"", "\\", "\n", "…", "n".repeat(120)]
  picks.map(pick => pieces[Int(pick) % pieces.size]).join("")
}
