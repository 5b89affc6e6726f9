// Searches for the largest limit on an input that lets a rule pass.

import ./bound { Count, Measure }
import ./declarations { Declarations, ListWithFields }
import ./estimate { Budget, estimate }
import ./evaluation { Run }
import ./expr { Expr }
import ./inputs { keeps_to }
import ./path { BadPath, Step, parse_path }
import ./plain { Plain }
import ./rank { Route, nobody }
import ./rising { cost_rises, is_below, is_no_higher, rank_rises, most_rises }
import ./value { Value }
import ./walk { RuleError, walk_rule }

pub type Limit =
  | up_to(Count)
  | not_needed  // The rule passes with no such limit, given the lists that are already promised.
  | impossible  // The rule is over budget even with a limit of 0.

// What an answer means: whether the rule passes with this limit on the input, or with none.
spec fn Limit.allows(self, limit: Count?) -> Bool {
  match self {
    :up_to(most) => limit is some(count) and count <= most
    :not_needed => true
    :impossible => false
  }
}

// The path doesn't begin with one of the host's inputs.
pub data NoSuchInput { path: Text }

pub NoSuchInput is Shown {
  fn text(self) -> Text { "{@path} isn't an input, or inside one" }
}

pub fn largest_limit(
  host: Declarations,
  rule: Expr,
  input: Str,
  budget: Budget,
  measure: Measure,
) -> Limit fails BadPath | ListWithFields | NoSuchInput | RuleError {
  // A host that enforces the limit that it's offered never runs over its budget.
  claim if succeeds and result is :up_to(most) and parse_path(input) returns path {
    is_safe(host, rule, measure, path, most, budget)
  }

  // Once the host declares a limit, the rule fits if the answer allows that limit, and only then.
  claim if succeeds {
    every limit: Count? {
      if fits_with(host, rule, measure, input, limit, budget) returns some(fits) {
        fits == result.allows(limit)
      }
    }
  }

  // With the limit that's offered, it isn't refused for some other reason either.
  claim if succeeds
      and result is :up_to(most)
      and fits_with(host, rule, measure, input, most, budget) returns fits {
    fits == some(true)
  }

  // A host is never given an answer about a limit that it couldn't declare.
  claim if succeeds and parse_path(input) returns path { not host.conflicts_with(measure, path) }

  path = parse_path(input)
  if not (path[0] is :field(name) and host.inputs.has(name)) { fail NoSuchInput { path: input } }
  search(host, rule, measure, path, budget)
}

// Makes the calls that a host would make to try a limit, and returns none if the rule is refused.
// It's only here for the claims above, which can't edit a host themselves.
fn fits_with(
  host: Declarations,
  rule: Expr,
  measure: Measure,
  input: Str,
  limit: Count?,
  budget: Budget,
) -> Bool? {
  claim if succeeds and result is some(fits) and parse_path(input) returns path {
    any changed: Declarations {
      changed.differs_only_at(host, measure, path, limit)
        and fits == fits_plainly(changed, rule, budget)
    }
  }

  claim if succeeds
      and parse_path(input) returns path
      and is_accepted(host, rule, measure, path, limit) {
    result is not none
  }

  var changed = copy host
  match (measure, limit) {
    (:size, _) => changed.input(input, limit)
    (:total, some(most)) => changed.input_total(input, most)
    (:magnitude, some(most)) => changed.input_magnitude(input, most)
    // A host has no call that takes such a limit away. It would leave the declaration out.
    (_, none) => changed.set_limit(measure, parse_path(input), none)
  }

  found = estimate(changed, rule) catch _ { return none }
  prove found.is_exact(Plain { host: changed, suspect: nobody }, rule)
  prove found.fits(budget) == fits_plainly(changed, rule, budget)
  found.fits(budget)
}

// A bound never falls as a limit rises, so a binary search finds the largest limit that passes.
fn search(host: Declarations, rule: Expr, measure: Measure, path: [Step], budget: Budget) -> Limit {
  claim if succeeds and result is :up_to(most) {
    is_safe(host, rule, measure, path, most, budget)
      and is_accepted(host, rule, measure, path, most)
  }

  claim if succeeds {
    every limit: Count?, changed: Declarations {
      if changed.differs_only_at(host, measure, path, limit) {
        fits_plainly(changed, rule, budget) == result.allows(limit)
      }
    }
  }

  claim if succeeds { not host.conflicts_with(measure, path) }

  if passes(host, rule, measure, path, none, budget) { return :not_needed }
  if not passes(host, rule, measure, path, 0, budget) { return :impossible }

  var low = 0, high = Int.max_value()
  while low < high {
    // Every limit up to `low` passes, and none above `high` does.
    invariant every limit: Count?, changed: Declarations {
      if changed.differs_only_at(host, measure, path, limit)
          and limit is some(count)
          and (count <= low or count > high) {
        fits_plainly(changed, rule, budget) == (count <= low)
      }
    }

    middle = next_try(low, high)
    if passes(host, rule, measure, path, middle, budget) { low = middle } else { high = middle - 1 }
  }

  :up_to(low)
}

// Each try walks the whole rule, and most answers are small. So the search finds how many bits the
// answer has before it finds what they are.
fn next_try(low: Count, high: Count) -> Count {
  require low < high
  claim low < result <= high

  bits = (low.bit_width() + high.bit_width()) / 2
  if bits < high.bit_width() and low < 1 << bits { 1 << bits } else { high - (high - low) / 2 }
}

fn passes(
  host: Declarations,
  rule: Expr,
  measure: Measure,
  path: [Step],
  limit: Count?,
  budget: Budget,
) -> Bool {
  claim if succeeds and result { is_safe(host, rule, measure, path, limit, budget) }

  claim if succeeds { is_accepted(host, rule, measure, path, limit) }
  claim if succeeds { not host.conflicts_with(measure, path) }

  // If this limit passes then so does any lower one, and if it doesn't then nor does a higher one.
  claim if succeeds {
    every its_limit: Count?, other: Declarations {
      if other.differs_only_at(host, measure, path, its_limit)
          and (if result {
            is_no_higher(its_limit, limit)
          } else {
            is_no_higher(limit, its_limit)
          }) {
        fits_plainly(other, rule, budget) == result
      }
    }
  }

  changed = host.with_limit(measure, path, limit)
  walked = walk_rule(changed, rule)
  prove walked.is_exact(Plain { host: changed, suspect: nobody }, rule.node, :empty)
  prove every its_limit: Count?, other: Declarations {
    if other.differs_only_at(host, measure, path, its_limit) {
      (not is_no_higher(its_limit, limit)
          or not fits_plainly(changed, rule, budget)
          or fits_plainly(other, rule, budget))
        and (not is_no_higher(limit, its_limit)
          or not fits_plainly(other, rule, budget)
          or fits_plainly(changed, rule, budget))
    }
  } by {
    lower_limit_fits(host, other, changed, rule, measure, path, its_limit, limit, budget)
    lower_limit_fits(host, changed, other, rule, measure, path, limit, its_limit, budget)
  }

  budget.covers(walked.tally.cost, walked.envelope.size(), walked.envelope.total())
}

// A budget doesn't care which input a verdict names, so any suspect will do.
spec fn fits_plainly(host: Declarations, rule: Expr, budget: Budget) -> Bool {
  plain = Plain { host, suspect: nobody }
  plain.cost(rule.node, :empty) <= budget.cost
    and (if budget.output_size is some(most) {
      plain.most(:size, rule.node, :empty, :here) <= most
    } else {
      true
    })
    and (if budget.output_total is some(most) {
      plain.most(:total, rule.node, :empty, :here) <= most
    } else {
      true
    })
}

proof fn lower_limit_fits(
  host: Declarations,
  low: Declarations,
  high: Declarations,
  rule: Expr,
  measure: Measure,
  path: [Step],
  less: Count?,
  more: Count?,
  budget: Budget,
) {
  require low.differs_only_at(host, measure, path, less),
    high.differs_only_at(host, measure, path, more)
  claim if is_no_higher(less, more) and fits_plainly(high, rule, budget) {
    fits_plainly(low, rule, budget)
  }

  if is_no_higher(less, more) {
    below = Plain { host: low, suspect: nobody }
    above = Plain { host: high, suspect: nobody }
    prove every other: Measure, name: Text, route: Route {
      low.inputs.rank(other, [:field(name)], route, nobody)
        <= high.inputs.rank(other, [:field(name)], route, nobody)
    } by {
      rank_rises(low.inputs, high.inputs, other, [:field(name)], route)
    }

    cost_rises(below, above, rule.node, :empty)
    most_rises(below, above, :size, rule.node, :empty, :here)
    most_rises(below, above, :total, rule.node, :empty, :here)
  }
}

spec fn is_accepted(
  host: Declarations,
  rule: Expr,
  measure: Measure,
  path: [Step],
  limit: Count?,
) -> Bool {
  host.with_limit(measure, path, limit) returns changed and walk_rule(changed, rule) succeeds
}

spec fn is_safe(
  host: Declarations,
  rule: Expr,
  measure: Measure,
  path: [Step],
  limit: Count?,
  budget: Budget,
) -> Bool {
  every inputs: Value, run: Run {
    if host.admits(inputs)
        and keeps_to(inputs, measure, path, limit)
        and run.evaluates(rule, host.operations, :inputs(inputs)) {
      budget.is_kept_by(run)
    }
  }
}
