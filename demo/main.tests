import system { FakeEnv, FakeStdout }

fn trimmed_lines(stdout: FakeStdout) -> List<Text> {
  stdout.out.utf8_lossy().lines().map(line => "{line.trim()}")
}

fn printed(rule: Str) -> List<Text> {
  var stdout = FakeStdout.new()
  with Console = edit stdout { review(shop(), rule) }
  trimmed_lines(stdout)
}

test "the samples are within budget, over it, and unbounded" {
  expect printed(samples[0]).last() == "It's within budget."
  expect printed(samples[1]).has("Costliest part: i.name.contains(word)")
  expect printed(samples[2]).last_items(5) == [
    "Cost: unbounded (events has no limit). Result size: 0.",
    "Result total: 0.",
    "Costliest part: events.all(e => e.amount > 0)",
    "It's over the budget of 1,000,000.",
    "It would pass with events limited to 166,666.",
  ]
}

test "== costs the smaller of its arguments' totals" {
  expect printed(samples[3]).has("Costliest part: a.address == b.address")
  expect printed(samples[3]).last() == "It would pass with orders limited to 57."
  expect printed("events == events")
    .has("Cost: unbounded (events has no total limit). Result size: 0.")
}

test "a take bounds a loop over an input with no limit" {
  expect printed(samples[4]).has("Cost: 77. Result size: 0.")
  expect printed("orders.take(page.size)").has("Cost: 54. Result size: 50.")
}

test "a range needs a magnitude limit, and the demo offers one" {
  lines = printed(samples[5])
  expect lines.has("Cost: unbounded (page.count has no magnitude limit). Result size: 0.")
  expect lines.last() == "It would pass with page.count within 1,654 of 0."
}

test "a drop, a slice and a range between two numbers count only what's left" {
  expect printed(samples[6]).has("Cost: 179. Result size: 0.")
  expect printed("range(2020, 2027)").has("Cost: 10. Result size: 7.")
  expect printed("orders.drop(97)").has("Cost: 4. Result size: 3.")
  expect printed("events.slice(90, 93)").has("Cost: 5. Result size: 3.")
  expect printed("orders.drop(page.size)").has("Cost: 5. Result size: 100.")
}

test "squaring costs the same each time, so only the shop's cap on digits can stop it" {
  lines = printed("let x = {each("3", "0.3")} in {"let x = x * x in ".repeat(40)}x")
  expect lines.has("Cost: 203. Result size: 0.") and lines.last() == "It's within budget."
}

test "a rule that's refused doesn't stop the next one" {
  var stdout = FakeStdout.new()
  with Console = edit stdout, Env = FakeEnv { arguments: ["orders.nope()", "orders.sort()"] } {
    expect main() == 0
  }

  lines = trimmed_lines(stdout)
  expect lines[..4]
    == ["orders.nope()", "Refused: no operation nope takes 1 argument", "", "orders.sort()"]
  expect lines.has("Cost: 702. Result size: 100.") and lines.has("It's within budget.")
}
