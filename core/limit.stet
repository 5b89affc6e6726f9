// Searches for the largest limit on an input that lets a rule pass.

import ./bound { Count }
import ./declarations { Declarations, keeps_to }
import ./estimate { Budget }
import ./evaluation { Run }
import ./expr { Expr }
import ./path { BadPath, Step, parse_path }
import ./value { Value }
import ./walk { RuleError, walk_rule }

pub type Limit =
  | up_to(Count)
  | not_needed  // The rule passes even if this input has no limit.
  | impossible  // The rule is over budget even if this input is empty.

// The path doesn't begin with one of the host's inputs.
pub data NoSuchInput { path: Text }

pub NoSuchInput is Shown {
  fn text(self) -> Text { "{@path} isn't an input, or inside one" }
}

pub fn largest_limit(host: Declarations, rule: Expr, input: Str, budget: Budget) -> Limit
    fails BadPath | NoSuchInput | RuleError {
  // A host that enforces the limit that it's offered never runs over its budget.
  claim if succeeds and result is :up_to(most) and parse_path(input) returns path {
    is_safe(host, rule, path, most, budget)
  }

  path = parse_path(input)
  if not host.inputs.entries.has(path[..1]) { fail NoSuchInput { path: input } }
  search(host, rule, path, budget)
}

// A bound never falls as a limit rises, so a binary search finds the largest limit that passes.
fn search(host: Declarations, rule: Expr, path: [Step], budget: Budget) -> Limit {
  claim if succeeds {
    match result {
      :up_to(most) => passes(host, rule, path, most, budget)
        and (most == Int.max_value() or not passes(host, rule, path, most + 1, budget))
      :not_needed => passes(host, rule, path, none, budget)
      :impossible => not passes(host, rule, path, 0, budget)
    }
  }

  if passes(host, rule, path, none, budget) { return :not_needed }
  if not passes(host, rule, path, 0, budget) { return :impossible }

  var low = 0, high = Int.max_value()
  while low < high {
    // `low` passes, and the limit just above `high` doesn't.
    invariant 0 <= low <= high and passes(host, rule, path, low, budget)
    invariant high == Int.max_value() or not passes(host, rule, path, high + 1, budget)

    middle = next_try(low, high)
    if passes(host, rule, path, middle, budget) { low = middle } else { high = middle - 1 }
  }

  :up_to(low)
}

// Each try walks the whole rule, and most answers are small. So the search finds how many bits the
// answer has before it finds what they are.
fn next_try(low: Count, high: Count) -> Count {
  require low < high
  claim low < result <= high

  bits = (low.bit_width() + high.bit_width()) / 2
  if bits < high.bit_width() and low < 1 << bits { 1 << bits } else { high - (high - low) / 2 }
}

fn passes(host: Declarations, rule: Expr, path: [Step], limit: Count?, budget: Budget) -> Bool {
  claim if succeeds and result { is_safe(host, rule, path, limit, budget) }

  var changed = copy host
  changed.set_limit(path, limit)
  walked = walk_rule(changed, rule)
  budget.covers(walked.tally.cost, walked.shape.size)
}

spec fn is_safe(
  host: Declarations,
  rule: Expr,
  path: [Step],
  limit: Count?,
  budget: Budget,
) -> Bool {
  every inputs: Value, run: Run {
    if host.admits(inputs)
        and keeps_to(inputs, path, limit)
        and run.evaluates(rule, host.operations, :inputs(inputs)) {
      budget.is_kept_by(run)
    }
  }
}
