// A rule's cost, sizes, totals and magnitudes, worked out plainly by REFERENCE.md's rules. The walk
// is proved to give these same answers, and they're easier to reason about. None of this runs.
//
// It has no Envelopes. A local stands for the expression that it was given, and each measure is
// found by following a route back to a literal, a formula or a declared limit. Every amount is a
// rank.

import ./bound { Bound, Measure, halvings }
import ./declarations { Declarations }
import ./envelope { Envelope }
import ./expr { Expr, Node }
import ./operand { Floor, Operand }
import ./operation { Formula, Output }
import ./rank {
  Route, add, agrees, along, divide, least, list_rule, logarithm, multiply, rank, subtract,
  too_large, total_if_at_most,
}

// The names in scope, innermost first. Each stands for an expression's value, or for its items.
internal spec type Locals = empty | value(Text, Expr, Locals) | item(Text, Expr, Locals)

internal data Plain { host: Declarations, suspect: Bound }

internal spec fn Plain.cost(self, node: Node, locals: Locals) -> Int {
  claim 0 <= result <= @host.inputs.highest_rank(@suspect)
  decreases (weight(node), 0)

  match node {
    :literal(_) | :name(_) => 1
    :field(record, _) => add(1, @cost(record.node, locals))
    :list(items) => add(1, @total_cost(items, locals))
    :call(name, arguments) => {
      operation = @host.operations.get((name, arguments.size)) else return 0
      add(add(1, @amount(operation.cost, arguments, locals)), @total_cost(arguments, locals))
    }
    :branch(condition, if_true, if_false) => {
      side = max(@cost(if_true.node, locals), @cost(if_false.node, locals))
      add(1, add(@cost(condition.node, locals), side))
    }
    :let(name, value, body) =>
      add(1, add(@cost(value.node, locals), @cost(body.node, :value(name, value, locals))))
    :iterate(_, source, name, body) => {
      passes = @most(:size, source.node, locals, :here)
      all_passes = multiply(passes, @cost(body.node, :item(name, source, locals)))
      add(add(1, passes), add(@cost(source.node, locals), all_passes))
    }
  }
}

internal spec fn Plain.total_cost(self, exprs: [Expr], locals: Locals) -> Int {
  claim 0 <= result <= @host.inputs.highest_rank(@suspect)
  decreases (total_weight(exprs), 1)

  last = exprs.last() else return 0
  add(@total_cost(exprs[..exprs.size - 1], locals), @cost(last.node, locals))
}

// The largest size, total or magnitude along a route inside a node's value.
internal spec fn Plain.most(
  self,
  measure: Measure,
  node: Node,
  locals: Locals,
  route: Route,
) -> Int {
  claim 0 <= result <= @host.inputs.highest_rank(@suspect)
  decreases (weight(node) + locals.weight(), 0)

  match node {
    :literal(literal) if measure is :magnitude => if route is :here {
      min(literal.exact_magnitude() else too_large(), too_large())
    } else {
      0
    }
    :literal(literal) => if literal is :text(text) and (measure is :size or route is :here) {
      text.size
    } else {
      0
    }
    :name(name) => @most_of_name(measure, name, locals, route)
    :field(record, name) => @most(measure, record.node, locals, :inside(:field(name), route))
    :list(items) => match route {
      :here if measure is :magnitude => 0
      :here => if measure is :size { items.size } else { add(items.size, @totals(items, locals)) }
      :inside(:item, rest) => @most_of_any(measure, items, locals, rest)
      :inside(:field(_), _) => 0
    }
    :call(name, arguments) => {
      operation = @host.operations.get((name, arguments.size)) else return 0
      @most_of_output(measure, operation.output, arguments, locals, route)
    }
    :branch(_, if_true, if_false) =>
      max(@most(measure, if_true.node, locals, route), @most(measure, if_false.node, locals, route))
    :let(name, value, body) => @most(measure, body.node, :value(name, value, locals), route)
    :iterate(kind, source, name, body) => match (kind, route) {
      (:any | :all, _) | (_, :inside(:field(_), _)) => 0
      (_, :here) if measure is :magnitude => 0
      (:map, :here) if measure is :total => list_rule(
        @most(:size, source.node, locals, :here),
        @most(:total, body.node, :item(name, source, locals), :here),
      )
      (:filter, :here) if measure is :total => least(
        list_rule(
          @most(:size, source.node, locals, :here),
          @most(:total, source.node, locals, :inside(:item, :here)),
        ),
        @most(:total, source.node, locals, :here),
      )
      (:filter, _) | (:map, :here) => @most(measure, source.node, locals, route)
      (:map, :inside(:item, rest)) => @most(measure, body.node, :item(name, source, locals), rest)
    }
  }
}

internal spec fn Plain.most_of_name(
  self,
  measure: Measure,
  name: Text,
  locals: Locals,
  route: Route,
) -> Int {
  claim 0 <= result <= @host.inputs.highest_rank(@suspect)
  decreases (locals.weight(), 0)

  match locals {
    :empty => @host.inputs.rank(measure, [:field(name)], route, @suspect)
    :value(local, value, outer) if local == name => @most(measure, value.node, outer, route)
    :item(local, source, outer) if local == name =>
      @most(measure, source.node, outer, :inside(:item, route))
    :value(_, _, outer) | :item(_, _, outer) => @most_of_name(measure, name, outer, route)
  }
}

internal spec fn Plain.most_of_any(
  self,
  measure: Measure,
  exprs: [Expr],
  locals: Locals,
  route: Route,
) -> Int {
  claim 0 <= result <= @host.inputs.highest_rank(@suspect)
  decreases (total_weight(exprs) + locals.weight(), 1)

  last = exprs.last() else return 0
  max(
    @most_of_any(measure, exprs[..exprs.size - 1], locals, route),
    @most(measure, last.node, locals, route),
  )
}

// The expressions' totals, added up.
internal spec fn Plain.totals(self, exprs: [Expr], locals: Locals) -> Int {
  claim 0 <= result <= @host.inputs.highest_rank(@suspect)
  decreases (total_weight(exprs) + locals.weight(), 1)

  last = exprs.last() else return 0
  add(@totals(exprs[..exprs.size - 1], locals), @most(:total, last.node, locals, :here))
}

internal spec fn Plain.most_of_argument(
  self,
  measure: Measure,
  arguments: [Expr],
  at: Int,
  locals: Locals,
  route: Route,
) -> Int {
  claim 0 <= result <= @host.inputs.highest_rank(@suspect)
  decreases (total_weight(arguments) + locals.weight(), 1)

  if 0 <= at < arguments.size { @most(measure, arguments[at].node, locals, route) } else { 0 }
}

internal spec fn Plain.amount(self, formula: Formula, arguments: [Expr], locals: Locals) -> Int {
  claim 0 <= result <= @host.inputs.highest_rank(@suspect)
  decreases (total_weight(arguments) + locals.weight(), 2 + formula_weight(formula))

  match formula {
    :constant(count) => count
    :size(at) => @most_of_argument(:size, arguments, at, locals, :here)
    :size_at(at, path) => @most_of_argument(:size, arguments, at, locals, along(path, :here))
    :total(at) => @most_of_argument(:total, arguments, at, locals, :here)
    :magnitude(at) => @most_of_argument(:magnitude, arguments, at, locals, :here)
    :magnitude_at(at, path) =>
      @most_of_argument(:magnitude, arguments, at, locals, along(path, :here))
    :sum(a, b) => add(@amount(a, arguments, locals), @amount(b, arguments, locals))
    :difference(a, b) => subtract(@amount(a, arguments, locals), @floor(b, arguments, locals))
    :product(a, b) => multiply(@amount(a, arguments, locals), @amount(b, arguments, locals))
    :max(a, b) => max(@amount(a, arguments, locals), @amount(b, arguments, locals))
    :min(a, b) => least(@amount(a, arguments, locals), @amount(b, arguments, locals))
    :divided(a, divisor) => divide(@amount(a, arguments, locals), divisor)
    :log2(a) => logarithm(@amount(a, arguments, locals))
  }
}

// The least that a formula's amount can be, up to the largest Int.
internal spec fn Plain.floor(self, formula: Formula, arguments: [Expr], locals: Locals) -> Int {
  claim 0 <= result < too_large()
  decreases (total_weight(arguments) + locals.weight(), 2 + formula_weight(formula))

  match formula {
    :constant(count) => count
    :size(at) | :size_at(at, []) | :total(at) if at < arguments.size =>
      written(:size, arguments[at].node, locals)
    :magnitude(at) | :magnitude_at(at, []) if at < arguments.size =>
      written(:magnitude, arguments[at].node, locals)
    :size(_) | :size_at(_, _) | :total(_) | :magnitude(_) | :magnitude_at(_, _) => 0
    :sum(a, b) => min(@floor(a, arguments, locals) + @floor(b, arguments, locals), Int.max_value())
    :difference(a, b) => max(@floor(a, arguments, locals) - @amount(b, arguments, locals), 0)
    :product(a, b) =>
      min(@floor(a, arguments, locals) * @floor(b, arguments, locals), Int.max_value())
    :max(a, b) => max(@floor(a, arguments, locals), @floor(b, arguments, locals))
    :min(a, b) => min(@floor(a, arguments, locals), @floor(b, arguments, locals))
    :divided(a, divisor) => @floor(a, arguments, locals).ceil_div(divisor)
    :log2(a) => halvings(@floor(a, arguments, locals))
  }
}

// The size or magnitude of a value that's written out, up to the largest Int. Any other may have 0.
spec fn written(measure: Measure, node: Node, locals: Locals) -> Int {
  claim 0 <= result < too_large()
  decreases locals.weight()

  match (node, measure) {
    (:literal(literal), :magnitude) => min(literal.exact_magnitude() else 0, Int.max_value())
    (:literal(:text(text)), _) => text.size
    (:name(name), _) => match locals {
      :empty => 0
      :value(local, value, outer) if local == name => written(measure, value.node, outer)
      :item(local, _, _) if local == name => 0
      :value(_, _, outer) | :item(_, _, outer) => written(measure, node, outer)
    }
    else => 0
  }
}

internal spec fn Plain.most_of_output(
  self,
  measure: Measure,
  output: Output,
  arguments: [Expr],
  locals: Locals,
  route: Route,
) -> Int {
  claim 0 <= result <= @host.inputs.highest_rank(@suspect)
  decreases (total_weight(arguments) + locals.weight(), 2 + output_weight(output))

  match output {
    :scalar => if measure is :magnitude and route is :here { too_large() } else { 0 }
    :number(magnitude) => if measure is :magnitude and route is :here {
      @amount(magnitude, arguments, locals)
    } else {
      0
    }
    :text(size) => if route is :here and measure is not :magnitude {
      @amount(size, arguments, locals)
    } else {
      0
    }
    :at_most(_) if measure is :magnitude => too_large()
    :at_most(size) if measure is :total => total_if_at_most(@amount(size, arguments, locals))
    :at_most(size) => @amount(size, arguments, locals)
    :list(size, item) => match route {
      :here if measure is :magnitude => 0
      :here if measure is :total => list_rule(
        @amount(size, arguments, locals),
        @most_of_output(:total, item, arguments, locals, :here),
      )
      :here => @amount(size, arguments, locals)
      :inside(:item, rest) => @most_of_output(measure, item, arguments, locals, rest)
      :inside(:field(_), _) => 0
    }
    :part(at, path) => @most_of_argument(measure, arguments, at, locals, along(path, route))
    :some_of(at, most) => {
      items = least(
        @most_of_argument(:size, arguments, at, locals, :here),
        @amount(most, arguments, locals),
      )
      match (route, measure) {
        (:here, :size) => items
        (:here, :total) => least(
          list_rule(items, @most_of_argument(:total, arguments, at, locals, :inside(:item, :here))),
          @most_of_argument(:total, arguments, at, locals, :here),
        )
        (:here, :magnitude) | (:inside(:field(_), _), _) => 0
        (:inside(:item, _), _) => @most_of_argument(measure, arguments, at, locals, route)
      }
    }
    :either(a, b) => max(
      @most_of_output(measure, a, arguments, locals, route),
      @most_of_output(measure, b, arguments, locals, route),
    )
  }
}

// The weights are only here to show that the definitions above, and proofs about them, end.
internal spec fn weight(node: Node) -> Int {
  claim result > 0

  match node {
    :literal(_) | :name(_) => 1
    :field(record, _) => 1 + weight(record.node)
    :list(exprs) | :call(_, exprs) => 1 + exprs.sum(expr => weight(expr.node))
    :branch(a, b, c) => 1 + weight(a.node) + weight(b.node) + weight(c.node)
    :let(_, a, b) | :iterate(_, a, _, b) => 2 + weight(a.node) + weight(b.node)
  }
}

internal spec fn total_weight(exprs: [Expr]) -> Int {
  claim result >= 0 and every expr in exprs { weight(expr.node) <= result }

  exprs.sum(expr => weight(expr.node))
}

internal spec fn Locals.weight(self) -> Int {
  claim result >= 0

  match self {
    :empty => 0
    :value(_, expr, outer) | :item(_, expr, outer) => 1 + weight(expr.node) + outer.weight()
  }
}

internal spec fn formula_weight(formula: Formula) -> Int {
  claim result > 0

  match formula {
    :constant(_) | :size(_) | :size_at(_, _) | :total(_) | :magnitude(_) | :magnitude_at(_, _) => 1
    :sum(a, b) | :difference(a, b) | :product(a, b) | :max(a, b) | :min(a, b) =>
      1 + formula_weight(a) + formula_weight(b)
    :divided(a, _) | :log2(a) => 1 + formula_weight(a)
  }
}

internal spec fn output_weight(output: Output) -> Int {
  claim result > 0

  match output {
    :scalar | :part(_, _) => 1
    :number(most) | :text(most) | :at_most(most) | :some_of(_, most) => 1 + formula_weight(most)
    :list(size, item) => 1 + formula_weight(size) + output_weight(item)
    :either(a, b) => 1 + output_weight(a) + output_weight(b)
  }
}

// Whether the walk's answers are the plain ones.
internal spec fn Plain.has_bound(self, bound: Bound, expected: Int) -> Bool {
  agrees(rank(bound, @suspect), expected)
}

internal spec fn Plain.rank(self, envelope: Envelope, measure: Measure, route: Route) -> Int {
  envelope.rank(@host.inputs, measure, route, @suspect)
}

internal spec fn Plain.has_envelope(self, envelope: Envelope, node: Node, locals: Locals) -> Bool {
  every measure: Measure, route: Route {
    agrees(@rank(envelope, measure, route), @most(measure, node, locals, route))
  }
}

internal spec fn has_floor(floor: Floor, node: Node, locals: Locals) -> Bool {
  floor.size == written(:size, node, locals)
    and floor.magnitude == written(:magnitude, node, locals)
}

internal spec fn Plain.has_operand(self, operand: Operand, node: Node, locals: Locals) -> Bool {
  @has_envelope(operand.envelope, node, locals) and has_floor(operand.floor, node, locals)
}

internal spec fn Plain.has_operands(
  self,
  operands: [Operand],
  exprs: [Expr],
  locals: Locals,
) -> Bool {
  operands.size == exprs.size
    and every i, operand in operands { @has_operand(operand, exprs[i].node, locals) }
}
