// What a host learns about a rule.

import ./bound { Bound, Count, Measure }
import ./breakdown { Part, break_down, costliest, counted_cost }
import ./declarations { Declarations }
import ./evaluation { Run }
import ./expr { Expr }
import ./path { Step, name_of }
import ./plain { Plain }
import ./rank { Route, agrees, level, nobody, suspected, unlimited }
import ./shape { Shape }
import ./value { Value }
import ./walk { RuleError, walk_rule }

pub type Estimate {
  pub readonly cost: Bound,
  pub readonly output: Shape,          // The bounds on the result, and on the values inside it.
  pub readonly breakdown: List<Part>,  // Every node, each before the ones inside it.
  pub readonly costliest: Part,        // The counted node whose own cost is highest.
}

internal spec fn Estimate.is_exact(self, plain: Plain, rule: Expr) -> Bool {
  plain.has_bound(@cost, plain.cost(rule.node, :empty)) and every measure: Measure, route: Route {
    agrees(
      @output.rank(measure, route, plain.suspect),
      plain.most(measure, rule.node, :empty, route),
    )
  }
}

pub fn estimate(host: Declarations, rule: Expr) -> Estimate fails RuleError {
  // If the declarations are honest, no evaluation costs more, or gives a larger result.
  claim if succeeds {
    every inputs: Value, run: Run {
      if host.admits(inputs) and run.evaluates(rule, host.operations, :inputs(inputs)) {
        result.cost.allows(run.cost) and result.output.admits(run.value)
      }
    }
  }

  // The search for a limit only walks the rule, so nothing else may refuse one.
  claim succeeds == (walk_rule(host, rule) succeeds)

  // The bounds are no higher than the plain definitions make them.
  claim if succeeds {
    every suspect: Bound { result.is_exact(Plain { host, suspect }, rule) }
  }

  // An unbounded verdict names an input that has no limit, and that the cost is worked out from.
  claim if succeeds and level(result.cost) == unlimited() {
    host.inputs.is_unlimited(result.cost)
      and Plain { host, suspect: result.cost }.cost(rule.node, :empty) == suspected()
  }

  // Nor does a verdict on the result's size, total or magnitude ask for a limit that's been
  // declared.
  claim if succeeds and level(result.output.size) == unlimited() {
    host.inputs.is_unlimited(result.output.size)
  }

  claim if succeeds and level(result.output.total) == unlimited() {
    host.inputs.is_unlimited(result.output.total)
  }

  claim if succeeds and level(result.output.magnitude) == unlimited() {
    host.inputs.is_unlimited(result.output.magnitude)
  }

  // A rule that loops over such an input asks for a size limit on it, whatever its body is.
  claim if succeeds
      and rule.node is :iterate(_, source, _, _)
      and path_of(source) is some(path)
      and host.inputs.sizes.limit(path) is none {
    result.cost == :unbounded(name_of(path))
  } by {
    if succeeds and rule.node is :iterate(_, source, _, _) {
      size_at_path(Plain { host, suspect: result.cost }, source, :here)
    }
  }

  // The counted parts add up to the bound, and the one that's blamed is one of them that costs
  // most.
  claim if succeeds { counted_cost(result.breakdown) == level(result.cost) }
  claim if succeeds {
    result.breakdown.has(result.costliest)
      and result.costliest.is_counted
      and every part in result.breakdown {
        if part.is_counted { level(part.own_cost) <= level(result.costliest.own_cost) }
      }
  }

  walked = walk_rule(host, rule)
  breakdown = break_down(rule, walked.tally)
  worst = costliest(breakdown) else panic("the whole rule is always counted")
  spec on_total = Plain { host, suspect: walked.envelope.total() }
  prove agrees(
    on_total.rank(walked.envelope, :total, :here),
    on_total.most(:total, rule.node, :empty, :here),
  )
  spec on_magnitude = Plain { host, suspect: walked.envelope.magnitude() }
  prove agrees(
    on_magnitude.rank(walked.envelope, :magnitude, :here),
    on_magnitude.most(:magnitude, rule.node, :empty, :here),
  )
  output = Shape.new(host.inputs, walked.envelope)
  Estimate { cost: walked.tally.cost, output, breakdown, costliest: worst }
}

// The path that an expression spells, if it's a name and then any fields.
spec fn path_of(expr: Expr) -> [Step]? {
  match expr.node {
    :name(name) => [:field(name)]
    :field(record, name) => (try path_of(record)) + [:field(name)]
    else => none
  }
}

proof fn size_at_path(plain: Plain, expr: Expr, route: Route) {
  claim if path_of(expr) is some(path) {
    plain.most(:size, expr.node, :empty, route)
      == plain.host.inputs.rank(:size, path, route, plain.suspect)
  }

  if expr.node is :field(record, name) { size_at_path(plain, record, :inside(:field(name), route)) }
}

// The most that a rule may cost, and the largest result that it may give. `output_size` limits only
// the outermost list or text, and `output_total` limits the whole result.
pub data Budget { cost: Count, output_size: Count? = none, output_total: Count? = none }

internal spec fn Budget.is_kept_by(self, run: Run) -> Bool {
  run.cost <= @cost
    and (if @output_size is some(most) { run.value.size <= most } else { true })
    and (if @output_total is some(most) { run.value.total() <= most } else { true })
}

internal fn Budget.covers(self, cost: Bound, output_size: Bound, output_total: Bound) -> Bool {
  cost.is_within(@cost)
    and (if @output_size is some(most) { output_size.is_within(most) } else { true })
    and (if @output_total is some(most) { output_total.is_within(most) } else { true })
}

// A bound that's unbounded or too large fits no budget.
pub fn Estimate.fits(self, budget: Budget) -> Bool {
  claim every run: Run {
    if result and @cost.allows(run.cost) and @output.admits(run.value) { budget.is_kept_by(run) }
  }

  claim result
    == (@cost is :at_most(cost)
      and cost <= budget.cost
      and (if budget.output_size is some(most) {
        @output.size is :at_most(size) and size <= most
      } else {
        true
      })
      and (if budget.output_total is some(most) {
        @output.total is :at_most(total) and total <= most
      } else {
        true
      }))

  budget.covers(@cost, @output.size, @output.total)
}
