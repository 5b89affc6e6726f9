// Proves that no bound falls when a limit rises, which is why a search can find the largest limit
// that passes. There's a lemma for each of the definitions in plain.stet.

import ./bound { Bound, Count, Measure, halvings_never_fall }
import ./expr { Expr, Node }
import ./inputs { Inputs }
import ./operation { Formula, Output }
import ./path { Step }
import ./plain { Locals, Plain, formula_weight, output_weight, total_weight, weight }
import ./rank { Route, along, list_rule_rises, multiply, nobody }

// Whether the second host's limits are all at least as high, and its operations are the same.
internal spec fn is_below(low: Plain, high: Plain) -> Bool {
  identical(low.host.operations, high.host.operations)
    and every measure: Measure, name: Text, route: Route {
      low.host.inputs.rank(measure, [:field(name)], route, low.suspect)
        <= high.host.inputs.rank(measure, [:field(name)], route, high.suspect)
    }
}

// Having no limit is higher than having any.
internal spec fn is_no_higher(low: Count?, high: Count?) -> Bool {
  if high is some(most) { low is some(count) and count <= most } else { true }
}

// Whether the first has limits that are all at least as low, and promises all the same lists.
internal spec fn is_stricter(low: Inputs, high: Inputs) -> Bool {
  every path: [Step] {
    is_no_higher(low.sizes.limit(path), high.sizes.limit(path))
      and is_no_higher(low.totals.limit(path), high.totals.limit(path))
      and is_no_higher(low.magnitudes.limit(path), high.magnitudes.limit(path))
      and (low.totals.entries.has(path) or not high.totals.entries.has(path))
  }
}

internal proof fn rank_rises(
  low: Inputs,
  high: Inputs,
  measure: Measure,
  at: [Step],
  route: Route,
) {
  require is_stricter(low, high)
  claim low.rank(measure, at, route, nobody) <= high.rank(measure, at, route, nobody)

  total_rises(low, high, at)
  if route is :inside(step, rest) { rank_rises(low, high, measure, at + [step], rest) }
}

proof fn total_rises(low: Inputs, high: Inputs, at: [Step]) {
  require is_stricter(low, high)
  claim low.total_rank(at, nobody) <= high.total_rank(at, nobody)
  decreases high.totals.entries_from(at)

  enclosing_limit_rises(low, high, at)
  if high.is_list(at) { total_rises(low, high, at + [:item]) }
}

proof fn enclosing_limit_rises(low: Inputs, high: Inputs, at: [Step]) {
  require is_stricter(low, high)
  claim is_no_higher(low.totals.enclosing_limit(at), high.totals.enclosing_limit(at))
  decreases at.size

  if at.size > 0 { enclosing_limit_rises(low, high, at[..at.size - 1]) }
}

internal proof fn cost_rises(low: Plain, high: Plain, node: Node, locals: Locals) {
  require is_below(low, high)
  claim low.cost(node, locals) <= high.cost(node, locals)
  decreases (weight(node), 0)

  if node is :field(record, _) { cost_rises(low, high, record.node, locals) }
  if node is :list(items) { total_cost_rises(low, high, items, locals) }
  if node is :call(name, arguments)
      and low.host.operations.get((name, arguments.size)) is some(operation) {
    total_cost_rises(low, high, arguments, locals)
    amount_rises(low, high, operation.cost, arguments, locals)
  }

  if node is :branch(condition, if_true, if_false) {
    cost_rises(low, high, condition.node, locals)
    cost_rises(low, high, if_true.node, locals)
    cost_rises(low, high, if_false.node, locals)
  }

  if node is :let(name, value, body) {
    cost_rises(low, high, value.node, locals)
    cost_rises(low, high, body.node, :value(name, value, locals))
  }

  if node is :iterate(_, source, name, body) {
    inner = Locals.item(name, source, locals)
    most_rises(low, high, :size, source.node, locals, :here)
    cost_rises(low, high, source.node, locals)
    cost_rises(low, high, body.node, inner)
    product_rises(
      low.most(:size, source.node, locals, :here),
      low.cost(body.node, inner),
      high.most(:size, source.node, locals, :here),
      high.cost(body.node, inner),
    )
  }
}

proof fn total_cost_rises(low: Plain, high: Plain, exprs: [Expr], locals: Locals) {
  require is_below(low, high)
  claim low.total_cost(exprs, locals) <= high.total_cost(exprs, locals)
  decreases (total_weight(exprs), 1)

  if exprs.last() is some(last) {
    total_cost_rises(low, high, exprs[..exprs.size - 1], locals)
    cost_rises(low, high, last.node, locals)
  }
}

internal proof fn most_rises(
  low: Plain,
  high: Plain,
  measure: Measure,
  node: Node,
  locals: Locals,
  route: Route,
) {
  require is_below(low, high)
  claim low.most(measure, node, locals, route) <= high.most(measure, node, locals, route)
  decreases (weight(node) + locals.weight(), 0)

  if node is :name(name) { most_of_name_rises(low, high, measure, name, locals, route) }
  if node is :field(record, name) {
    most_rises(low, high, measure, record.node, locals, :inside(:field(name), route))
  }

  if node is :list(items) { totals_rise(low, high, items, locals) }
  if node is :list(items) and route is :inside(_, rest) {
    most_of_any_rises(low, high, measure, items, locals, rest)
  }

  if node is :call(name, arguments)
      and low.host.operations.get((name, arguments.size)) is some(operation) {
    most_of_output_rises(low, high, measure, operation.output, arguments, locals, route)
  }

  if node is :branch(_, if_true, if_false) {
    most_rises(low, high, measure, if_true.node, locals, route)
    most_rises(low, high, measure, if_false.node, locals, route)
  }

  if node is :let(name, value, body) {
    most_rises(low, high, measure, body.node, :value(name, value, locals), route)
  }

  if node is :iterate(_, source, name, body) {
    most_rises(low, high, measure, source.node, locals, route)
    if route is :inside(_, rest) {
      most_rises(low, high, measure, body.node, :item(name, source, locals), rest)
    } else {
      most_rises(low, high, :size, source.node, locals, :here)
      most_rises(low, high, :total, source.node, locals, :inside(:item, :here))
      most_rises(low, high, :total, body.node, :item(name, source, locals), :here)
    }
  }
}

proof fn most_of_name_rises(
  low: Plain,
  high: Plain,
  measure: Measure,
  name: Text,
  locals: Locals,
  route: Route,
) {
  require is_below(low, high)
  claim low.most_of_name(measure, name, locals, route)
    <= high.most_of_name(measure, name, locals, route)
  decreases (locals.weight(), 0)

  if locals is :value(_, value, outer) {
    most_rises(low, high, measure, value.node, outer, route)
    most_of_name_rises(low, high, measure, name, outer, route)
  }

  if locals is :item(_, source, outer) {
    // A loop's local is one step inside its source.
    most_rises(low, high, measure, source.node, outer, :inside(:item, route))
    most_of_name_rises(low, high, measure, name, outer, route)
  }
}

proof fn most_of_any_rises(
  low: Plain,
  high: Plain,
  measure: Measure,
  exprs: [Expr],
  locals: Locals,
  route: Route,
) {
  require is_below(low, high)
  claim low.most_of_any(measure, exprs, locals, route)
    <= high.most_of_any(measure, exprs, locals, route)
  decreases (total_weight(exprs) + locals.weight(), 1)

  if exprs.last() is some(last) {
    most_of_any_rises(low, high, measure, exprs[..exprs.size - 1], locals, route)
    most_rises(low, high, measure, last.node, locals, route)
  }
}

proof fn totals_rise(low: Plain, high: Plain, exprs: [Expr], locals: Locals) {
  require is_below(low, high)
  claim low.totals(exprs, locals) <= high.totals(exprs, locals)
  decreases (total_weight(exprs) + locals.weight(), 1)

  if exprs.last() is some(last) {
    totals_rise(low, high, exprs[..exprs.size - 1], locals)
    most_rises(low, high, :total, last.node, locals, :here)
  }
}

proof fn most_of_argument_rises(
  low: Plain,
  high: Plain,
  measure: Measure,
  arguments: [Expr],
  at: Int,
  locals: Locals,
  route: Route,
) {
  require is_below(low, high)
  claim low.most_of_argument(measure, arguments, at, locals, route)
    <= high.most_of_argument(measure, arguments, at, locals, route)
  decreases (total_weight(arguments) + locals.weight(), 1)

  if 0 <= at < arguments.size {
    most_rises(low, high, measure, arguments[at].node, locals, route)
  }
}

proof fn amount_rises(
  low: Plain,
  high: Plain,
  formula: Formula,
  arguments: [Expr],
  locals: Locals,
) {
  require is_below(low, high)
  claim low.amount(formula, arguments, locals) <= high.amount(formula, arguments, locals)
  decreases (total_weight(arguments) + locals.weight(), 2 + formula_weight(formula))

  if formula is :size(at) {
    most_of_argument_rises(low, high, :size, arguments, at, locals, :here)
  }

  if formula is :total(at) {
    most_of_argument_rises(low, high, :total, arguments, at, locals, :here)
  }

  if formula is :size_at(at, path) {
    most_of_argument_rises(low, high, :size, arguments, at, locals, along(path, :here))
  }

  if formula is :magnitude(at) {
    most_of_argument_rises(low, high, :magnitude, arguments, at, locals, :here)
  }

  if formula is :magnitude_at(at, path) {
    most_of_argument_rises(low, high, :magnitude, arguments, at, locals, along(path, :here))
  }

  if formula is :sum(a, b) | :product(a, b) | :max(a, b) | :min(a, b) {
    amount_rises(low, high, a, arguments, locals)
    amount_rises(low, high, b, arguments, locals)
  }

  if formula is :difference(a, b) {
    amount_rises(low, high, a, arguments, locals)
    floor_falls(low, high, b, arguments, locals)
  }

  if formula is :divided(a, _) | :log2(a) {
    amount_rises(low, high, a, arguments, locals)
    halvings_never_fall(low.amount(a, arguments, locals), high.amount(a, arguments, locals))
  }
}

// A higher limit never lets a difference take off more.
proof fn floor_falls(low: Plain, high: Plain, formula: Formula, arguments: [Expr], locals: Locals) {
  require is_below(low, high)
  claim high.floor(formula, arguments, locals) <= low.floor(formula, arguments, locals)
  decreases (total_weight(arguments) + locals.weight(), 2 + formula_weight(formula))

  if formula is :sum(a, b) | :product(a, b) | :max(a, b) | :min(a, b) {
    floor_falls(low, high, a, arguments, locals)
    floor_falls(low, high, b, arguments, locals)
  }

  if formula is :difference(a, b) {
    floor_falls(low, high, a, arguments, locals)
    amount_rises(low, high, b, arguments, locals)
  }

  if formula is :divided(a, _) | :log2(a) {
    floor_falls(low, high, a, arguments, locals)
    halvings_never_fall(high.floor(a, arguments, locals), low.floor(a, arguments, locals))
  }
}

proof fn most_of_output_rises(
  low: Plain,
  high: Plain,
  measure: Measure,
  output: Output,
  arguments: [Expr],
  locals: Locals,
  route: Route,
) {
  require is_below(low, high)
  claim low.most_of_output(measure, output, arguments, locals, route)
    <= high.most_of_output(measure, output, arguments, locals, route)
  decreases (total_weight(arguments) + locals.weight(), 2 + output_weight(output))

  if output is :number(most) | :text(most) | :at_most(most) | :list(most, _) | :some_of(_, most) {
    amount_rises(low, high, most, arguments, locals)
  }

  if output is :list(_, item) {
    most_of_output_rises(low, high, :total, item, arguments, locals, :here)
  }

  if output is :list(_, item) and route is :inside(_, rest) {
    most_of_output_rises(low, high, measure, item, arguments, locals, rest)
  }

  if output is :part(at, path) {
    most_of_argument_rises(low, high, measure, arguments, at, locals, along(path, route))
  }

  if output is :some_of(at, _) {
    most_of_argument_rises(low, high, measure, arguments, at, locals, route)
    most_of_argument_rises(low, high, :size, arguments, at, locals, :here)
    most_of_argument_rises(low, high, :total, arguments, at, locals, :inside(:item, :here))
  }

  if output is :either(a, b) {
    most_of_output_rises(low, high, measure, a, arguments, locals, route)
    most_of_output_rises(low, high, measure, b, arguments, locals, route)
  }
}

proof fn product_rises(a: Int, b: Int, larger_a: Int, larger_b: Int) {
  require 0 <= a <= larger_a, 0 <= b <= larger_b
  claim multiply(a, b) <= multiply(larger_a, larger_b)
}
