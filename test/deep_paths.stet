// Takes the deepest name that a verdict can give, and checks that searching for a limit on it, or
// declaring one, leaves the demo's shop about as fast as a shallow name does.

import costlimit { Budget, Declarations, Limit, Measure, estimate, largest_limit, parse }
import ../demo/shop { shop }

data WrongAnswer { what: Text }
data TooSlow { what: Text }

// Runs `work` on a path of one level and on one of 120. It takes the best of three tries, since the
// machine may be busy.
fn compare<E>(what: Str, work: fn(Size) fails E) {
  for _ in 0..3 {
    started = Clock.monotonic()
    work(1)
    shallow = Clock.monotonic() - started
    work(120)
    deep = Clock.monotonic() - started - shallow
    Console.print("{what}: {shallow} for a shallow path, and {deep} for a deep one")
    if deep <= shallow * 5 { return }
  }

  fail TooSlow { what }
}

fn search_for_verdict(levels: Size) {
  deep =
    "events.take(1).any(x => {"x.take(1).any(x => ".repeat(levels - 1)}x == x{")".repeat(levels)}"
  rule = parse("let p = {deep} in [{"events,".repeat(20_000)}]")
  name = "events" + "[]".repeat(levels)
  if estimate(shop(), rule).cost != :unbounded_total(name) { fail WrongAnswer { what: "verdict" } }

  limit = largest_limit(shop(), rule, name, Budget { cost: 1_000_000 }, :total)
  if limit != Limit.up_to(979_995 - 6 * levels) { fail WrongAnswer { what: "limit" } }
}

fn limit_to_five(edit host: Declarations, measure: Measure, path: Str) {
  match measure {
    :size => host.input(path, 5)
    :total => host.input_total(path, 5)
    :magnitude => host.input_magnitude(path, 5)
  }
}

fn main() {
  compare("the search", levels => search_for_verdict(levels))

  rule = parse("[{"events,".repeat(150_000)}]")
  for measure in Measure.all {
    compare("a {measure.name} limit", levels => {
      var host = shop()
      limit_to_five(edit host, measure, "events" + "[]".repeat(levels))
      if estimate(host, rule).cost != :at_most(150_001) { fail WrongAnswer { what: "cost" } }
    })
  }
}
