// The ways in which a rule can spell a field.

import costlimit { Expr, estimate, parse }
import random
import ../demo/shop as demo
import ./shop { cost, estimated, extended_shop }

test "a written text in square brackets is a field, and any other index is the operation" {
  expect cost(`orders[0]["items"].all(i => true)`) == :at_most(46)
  expect cost("orders[0].items.all(i => true)") == :at_most(46)
  expect cost(`let k = "items" in orders[0][k]`) == :at_most(9)
}

test "parse reads a written text as a field even in round brackets" {
  found = estimated(each(`banned["x"]`, `banned[("x")]`))
  expect found.cost == :at_most(2) and found.breakdown[0].label == ".x"
  expect found.output.size == :unbounded("banned.x")
}

test "in a tree that the host built, indexing by a text is the operation" {
  found = estimate(extended_shop(), Expr { node: :call("[]", [parse("banned"), parse(`"x"`)]) })
  expect found.cost == :at_most(4) and found.output.size == :at_most(12)
}

test "a rule reaches the limit on a quoted field, even if indexing isn't declared" {
  var host = each(extended_shop(), demo.shop())
  host.input(`labels["app.name"]`, 30)
  expect cost(`labels["app.name"].contains("x")`, host) == :at_most(34)
}

// Writes a text as a rule or a path would.
fn quoted(text: Str) -> Text { "\"{text.replace("\\", "\\\\").replace("\"", "\\\"")}\"" }

test "a rule can reach the limit on any path, whatever its fields are called" (seed: u64) {
  var rng = random.new(seed), host = extended_shop(), path = "labels", rule = "labels"
  pieces: List<Text> = ["a", "map", "0", "é", ".", "[]", " ", "\"", "\\", "\n"]
  for _ in 0..1 + rng.below(4) {
    name = List.filled_by(rng.below(4), _ => pieces[rng.below(pieces.size)]).join("")
    is_item = rng.below(3) == 0
    path.add(if is_item { "[]" } else { "[{quoted(name)}]" })
    rule.add(if is_item { "[0]" } else { "[{quoted(name)}]" })
  }

  host.input(path, 7)
  expect estimate(host, parse(rule)).output.size == :at_most(7)
}
