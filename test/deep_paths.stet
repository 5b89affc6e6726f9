// Takes the deepest name that a verdict can give, and checks that searching for a limit on it, or
// declaring one, leaves the demo's shop about as fast as a shallow name does.

import costlimit { Budget, Measure, estimate, largest_limit, parse }
import ../demo/shop { shop }
import ./helpers { check_answer, compare_times, set_limit }

fn compare_depths<E>(what: Str, work: fn(Size) fails E) {
  compare_times("{what}, for a path of 1 level and of 120", Size(1), Size(120), 5, work)
}

fn search_for_verdict(levels: Size) {
  deep =
    "events.take(1).any(x => {"x.take(1).any(x => ".repeat(levels - 1)}x == x{")".repeat(levels)}"
  rule = parse("let p = {deep} in [{"events,".repeat(20_000)}]")
  name = "events" + "[]".repeat(levels)
  check_answer("the verdict", estimate(shop(), rule).cost, :unbounded_total(name))

  limit = largest_limit(shop(), rule, name, Budget { cost: 1_000_000 }, :total)
  check_answer("the limit", limit, :up_to(979_995 - 6 * levels))
}

fn main() {
  compare_depths("the search", levels => search_for_verdict(levels))

  rule = parse("[{"events,".repeat(150_000)}]")
  for measure in Measure.all {
    compare_depths("a {measure.name} limit", levels => {
      var host = shop()
      set_limit(edit host, measure, "events" + "[]".repeat(levels), 5)
      check_answer("the cost", estimate(host, rule).cost, :at_most(150_001))
    })
  }
}
