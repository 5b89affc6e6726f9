// Walks a rule, and bounds the cost and the result of each of its nodes.
//
// Evaluating a node costs one step. A loop costs one more for each pass, and a call costs what its
// operation declares.

import ./bound { Bound, Measure }
import ./declarations { Declarations }
import ./envelope { Envelope }
import ./evaluation { Names, Run }
import ./expr { Expr, Literal, Loop, Node, Span, max_rule_depth }
import ./inputs { Inputs }
import ./operand { Floor, Operand }
import ./plain { Locals, Plain, has_floor }
import ./rank { Route, add, agrees, level, list_rule, multiply, too_large }
import ./value { Value }

// How deeply the lists that a rule builds may nest. Local names let a shallow rule build a very
// deep value, and each branch on such a value would take a long time to bound.
const max_list_nesting = 64

pub type RuleError =
  | unknown_name(Text, Span)
  | unknown_operation(Text, Size, Span)  // This holds the name and the number of arguments.
  | lists_too_deep(Span)
  | rule_too_deep

pub RuleError is Shown {
  fn text(self) -> Text {
    match self {
      :unknown_name(name, _) => "{name} isn't an input or a local name"
      :unknown_operation(name, arity, _) =>
        "no operation {name} takes {arity.with_noun("argument", "arguments")}"
      :lists_too_deep(_) =>
        "the rule builds lists that are nested more than {max_list_nesting} deep"
      :rule_too_deep => "the rule is nested more than {max_rule_depth} deep"
    }
  }
}

// The local names, innermost first.
type Scope = empty | local(Text, Operand, Frozen<Scope>)

spec fn Scope.admits(self, host: Declarations, names: Names) -> Bool {
  match self {
    :empty => names is :inputs(inputs) and host.admits(inputs)
    :local(name, operand, outer) => names is :local(its_name, value, outer_names)
      and its_name == name
      and operand.admits(host.inputs, value)
      and outer.value.admits(host, outer_names)
  }
}

spec fn Scope.stands_for(self, host: Declarations, plain: Plain, locals: Locals) -> Bool {
  identical(plain.host, host) and @has_operands(plain, locals)
}

spec fn Scope.has_operands(self, plain: Plain, locals: Locals) -> Bool {
  match (self, locals) {
    (:empty, :empty) => true
    (
      :local(name, operand, outer),
      :value(its_name, _, outer_locals) | :item(its_name, _, outer_locals),
    ) => its_name == name
      and plain.has_operand(operand, :name(name), locals)
      and outer.value.has_operands(plain, outer_locals)
    else => false
  }
}

// The bounds on one evaluation of a node.
internal data Tally {
  own: Bound,  // The part of the cost that isn't its children's.
  cost: Bound,
  size: Bound,
  children: List<Tally>,  // They're in the order that the Node holds them.
}

// Whether it has a Tally for each node inside this one, and each cost is the sum of its parts.
internal spec fn Tally.adds_up(self, node: Node) -> Bool {
  level(@cost) == add(level(@own), @inner_cost(node)) and match (node, @children) {
    (:literal(_) | :name(_), _) => true
    (:field(record, _), [whole]) => whole.adds_up(record.node)
    (:list(exprs) | :call(_, exprs), children) => exprs.size == children.size
      and every i, expr in exprs { children[i].adds_up(expr.node) }
    (:branch(a, b, c), [test, yes, no]) =>
      test.adds_up(a.node) and yes.adds_up(b.node) and no.adds_up(c.node)
    (:let(_, a, b) | :iterate(_, a, _, b), [first, second]) =>
      first.adds_up(a.node) and second.adds_up(b.node)
    else => false
  }
}

// What the children add to one evaluation of a node.
internal spec fn Tally.inner_cost(self, node: Node) -> Int {
  claim result >= 0

  match (node, @children) {
    (:list(_) | :call(_, _), children) => total_level(children)
    (:field(_, _), [whole]) => level(whole.cost)
    (:branch(_, _, _), [test, yes, no]) =>
      add(level(test.cost), max(level(yes.cost), level(no.cost)))
    (:let(_, _, _), [named, rest]) => add(level(named.cost), level(rest.cost))
    (:iterate(_, _, _, _), [source, pass]) =>
      add(level(source.cost), multiply(level(source.size), level(pass.cost)))
    else => 0
  }
}

internal spec fn total_level(tallies: [Tally]) -> Int {
  claim result >= 0

  last = tallies.last() else return 0
  add(total_level(tallies[..tallies.size - 1]), level(last.cost))
}

internal data Walked { tally: Tally, envelope: Envelope, floor: Floor }

internal spec fn Walked.covers(self, host: Declarations, run: Run) -> Bool {
  @tally.cost.allows(run.cost) and @envelope.admits(host.inputs, run.value)
}

internal spec fn Walked.is_exact(self, plain: Plain, node: Node, locals: Locals) -> Bool {
  plain.has_bound(@tally.cost, plain.cost(node, locals))
    and plain.has_envelope(@envelope, node, locals)
    and has_floor(@floor, node, locals)
    and @blames_source(plain, node, locals)
}

// Whether a loop over an unbounded source has that source's verdict, and not its body's.
spec fn Walked.blames_source(self, plain: Plain, node: Node, locals: Locals) -> Bool {
  :iterate(_, source, _, _) = node else return true
  passes = plain.most(:size, source.node, locals, :here)
  passes <= too_large() or plain.has_bound(@tally.cost, passes)
}

internal spec fn Walked.adds_up(self, node: Node) -> Bool {
  @tally.adds_up(node) and @tally.size == @envelope.size()
}

// `inner` is what the children cost in all.
fn walked(
  own: Bound,
  inner: Bound,
  take envelope: Envelope,
  take children: List<Tally>,
  floor: Floor = Floor {},
) -> Walked {
  Walked {
    tally: Tally { own, cost: own.plus(inner), size: envelope.size(), children },
    envelope,
    floor,
  }
}

const nothing: Bound = :at_most(0)
const one_step: Bound = :at_most(1)

internal fn walk_rule(host: Declarations, rule: Expr) -> Walked fails RuleError {
  claim if succeeds {
    every inputs: Value, run: Run {
      if host.admits(inputs) and run.evaluates(rule, host.operations, :inputs(inputs)) {
        result.covers(host, run)
      }
    }
  }

  claim if succeeds {
    every plain: Plain {
      if identical(plain.host, host) { result.is_exact(plain, rule.node, :empty) }
    }
  }

  claim if succeeds { result.adds_up(rule.node) }

  walk(host, Frozen.of(:empty), rule) catch TooDeep(_) { fail RuleError.rule_too_deep }
}

fn walk(host: Declarations, scope: Frozen<Scope>, expr: Expr) -> Walked {
  claim if succeeds {
    every names: Names, run: Run {
      if scope.value.admits(host, names) and run.evaluates(expr, host.operations, names) {
        result.covers(host, run)
          and result.envelope.admits(host.inputs, run.meaning(expr.node, names))
          and result.floor.is_under(run.meaning(expr.node, names))
      }
    }
  }

  claim if succeeds {
    every plain: Plain, locals: Locals {
      if scope.value.stands_for(host, plain, locals) { result.is_exact(plain, expr.node, locals) }
    }
  }

  claim if succeeds { result.adds_up(expr.node) }

  max_depth max_rule_depth

  node = match expr.node {
    :literal(literal) => walked(one_step, nothing, literal_envelope(literal), [], Floor.of(literal))
    :name(name) => {
      named = look_up(host, scope.value, name) else fail RuleError.unknown_name(name, expr.span)
      walked(one_step, nothing, named.envelope, [], named.floor)
    }
    :field(record, name) => walk_field(host, scope, record, name)
    :list(items) => walk_list(host, scope, items)
    :call(name, arguments) => walk_call(host, scope, name, arguments, expr.span)
    :branch(condition, if_true, if_false) => walk_branch(host, scope, condition, if_true, if_false)
    :let(name, value, body) => walk_let(host, scope, name, value, body)
    :iterate(kind, source, item, body) => walk_loop(host, scope, kind, source, item, body)
  }

  if node.envelope.nesting > max_list_nesting { fail RuleError.lists_too_deep(expr.span) }
  node
}

fn literal_envelope(literal: Literal) -> Envelope {
  :text(text) = literal else return Envelope.scalar(literal.magnitude())
  size: Bound = :at_most(text.size)
  Envelope.text(size, part_size: size)
}

fn look_up(host: Declarations, scope: Scope, name: Str) -> Operand? {
  claim if result is some(operand) {
    every names: Names, value: Value {
      if scope.admits(host, names) and names.gives(name, value) {
        operand.admits(host.inputs, value)
      }
    }
  }

  claim if result is some(operand) {
    every names: Names {
      if scope.admits(host, names) {
        if names.find(name) is some(value) {
          operand.admits(host.inputs, value)
        } else {
          operand.floor == Floor {}
        }
      }
    }
  }

  claim if result is some(operand) {
    every plain: Plain, locals: Locals {
      if scope.stands_for(host, plain, locals) { plain.has_operand(operand, :name(name), locals) }
    }
  }

  match scope {
    :local(local, operand, outer) => if local == name {
      operand
    } else {
      look_up(host, outer.value, name)
    }
    :empty => Operand { envelope: try Envelope.input(host.inputs, name) }
  }
}

fn walk_field(host: Declarations, scope: Frozen<Scope>, record: Expr, name: Str) -> Walked {
  claim if succeeds {
    every names: Names, run: Run {
      if scope.value.admits(host, names)
          and run.evaluates_field(record, name, host.operations, names) {
        result.covers(host, run)
      }
    }
  }

  claim if succeeds {
    every plain: Plain, locals: Locals {
      if scope.value.stands_for(host, plain, locals) {
        result.is_exact(plain, :field(record, name), locals)
      }
    }
  }

  claim if succeeds { result.adds_up(:field(record, name)) }
  claim if succeeds { result.floor == Floor {} }

  whole = walk(host, scope, record)
  walked(one_step, whole.tally.cost, whole.envelope.field(host.inputs, name), [whole.tally])
}

fn walk_list(host: Declarations, scope: Frozen<Scope>, items: [Expr]) -> Walked {
  claim if succeeds {
    every names: Names, run: Run {
      if scope.value.admits(host, names) and run.evaluates_list(items, host.operations, names) {
        result.covers(host, run)
      }
    }
  }

  claim if succeeds {
    every plain: Plain, locals: Locals {
      if scope.value.stands_for(host, plain, locals) {
        result.is_exact(plain, :list(items), locals)
      }
    }
  }

  claim if succeeds { result.adds_up(:list(items)) }
  claim if succeeds { result.floor == Floor {} }

  var inner = nothing
  var totals = nothing
  var any_item = Envelope.scalar(nothing)
  var children = List<Tally>()
  for i, item in items {
    invariant every names: Names, run: Run {
      if scope.value.admits(host, names) and run.evaluates_list(items, host.operations, names) {
        inner.allows(run.inner[..i].sum(done => done.cost))
          and totals.allows(run.inner[..i].sum(done => done.value.total()))
          and every j in 0..i { any_item.admits(host.inputs, run.inner[j].value) }
      }
    }

    invariant every plain: Plain, locals: Locals, measure: Measure, route: Route {
      if scope.value.stands_for(host, plain, locals) {
        agrees(
          plain.rank(any_item, measure, route),
          plain.most_of_any(measure, items[..i], locals, route),
        )
      }
    }

    invariant every plain: Plain, locals: Locals {
      if scope.value.stands_for(host, plain, locals) {
        plain.has_bound(inner, plain.total_cost(items[..i], locals))
          and plain.has_bound(totals, plain.totals(items[..i], locals))
      }
    }

    invariant children.size == i and level(inner) == total_level(children)
    invariant every j in 0..i { children[j].adds_up(items[j].node) }

    child = walk(host, scope, item)
    inner = inner.plus(child.tally.cost)
    totals = totals.plus(child.envelope.total())
    any_item = any_item.either(host.inputs, child.envelope)
    children.push(child.tally)
  }

  size: Bound = :at_most(items.size)
  total = size.plus(totals)
  prove every names: Names, run: Run {
    if scope.value.admits(host, names) and run.evaluates_list(items, host.operations, names) {
      total.allows(run.value.total())
    }
  } by {
    items_add_up(run.value, run.inner)
    prove total.allows(items.size + run.inner.sum(done => done.value.total()))
  }

  walked(one_step, inner, Envelope.list(size, total, any_item), children)
}

fn walk_call(
  host: Declarations,
  scope: Frozen<Scope>,
  name: Str,
  arguments: [Expr],
  span: Span,
) -> Walked {
  claim if succeeds {
    every names: Names, run: Run {
      if scope.value.admits(host, names)
          and run.evaluates_call(name, arguments, host.operations, names) {
        result.covers(host, run)
      }
    }
  }

  claim if succeeds {
    every plain: Plain, locals: Locals {
      if scope.value.stands_for(host, plain, locals) {
        result.is_exact(plain, :call(name, arguments), locals)
      }
    }
  }

  claim if succeeds { result.adds_up(:call(name, arguments)) }
  claim if succeeds { result.floor == Floor {} }

  operation = host.operations.get((name, arguments.size))
    else fail RuleError.unknown_operation(name, arguments.size, span)

  var inner = nothing, operands = List<Operand>(), children = List<Tally>()
  for i, argument in arguments {
    invariant operands.size == i
    invariant every names: Names, run: Run {
      if scope.value.admits(host, names)
          and run.evaluates_call(name, arguments, host.operations, names) {
        inner.allows(run.inner[..i].sum(done => done.cost)) and every j in 0..i {
          operands[j].admits(host.inputs, run.inner[j].meaning(arguments[j].node, names))
        }
      }
    }

    invariant every plain: Plain, locals: Locals {
      if scope.value.stands_for(host, plain, locals) {
        plain.has_bound(inner, plain.total_cost(arguments[..i], locals))
          and plain.has_operands(operands, arguments[..i], locals)
      }
    }

    invariant children.size == i and level(inner) == total_level(children)
    invariant every j in 0..i { children[j].adds_up(arguments[j].node) }

    child = walk(host, scope, argument)
    inner = inner.plus(child.tally.cost)
    operands.push(Operand { envelope: child.envelope, floor: child.floor })
    children.push(child.tally)
  }

  own = one_step.plus(operation.cost.bound(host.inputs, operands))
  walked(own, inner, operation.output.envelope(host.inputs, operands), children)
}

fn walk_branch(
  host: Declarations,
  scope: Frozen<Scope>,
  condition: Expr,
  if_true: Expr,
  if_false: Expr,
) -> Walked {
  claim if succeeds {
    every names: Names, run: Run {
      if scope.value.admits(host, names)
          and run.evaluates_branch(condition, if_true, if_false, host.operations, names) {
        result.covers(host, run)
      }
    }
  }

  claim if succeeds {
    every plain: Plain, locals: Locals {
      if scope.value.stands_for(host, plain, locals) {
        result.is_exact(plain, :branch(condition, if_true, if_false), locals)
      }
    }
  }

  claim if succeeds { result.adds_up(:branch(condition, if_true, if_false)) }
  claim if succeeds { result.floor == Floor {} }

  test = walk(host, scope, condition)
  yes = walk(host, scope, if_true)
  no = walk(host, scope, if_false)
  inner = test.tally.cost.plus(yes.tally.cost.larger(no.tally.cost))
  walked(one_step, inner, yes.envelope.either(host.inputs, no.envelope), [
    test.tally,
    yes.tally,
    no.tally,
  ])
}

fn walk_let(
  host: Declarations,
  scope: Frozen<Scope>,
  name: Str,
  value: Expr,
  body: Expr,
) -> Walked {
  claim if succeeds {
    every names: Names, run: Run {
      if scope.value.admits(host, names)
          and run.evaluates_let(name, value, body, host.operations, names) {
        result.covers(host, run)
      }
    }
  }

  claim if succeeds {
    every plain: Plain, locals: Locals {
      if scope.value.stands_for(host, plain, locals) {
        result.is_exact(plain, :let(name, value, body), locals)
      }
    }
  }

  claim if succeeds { result.adds_up(:let(name, value, body)) }
  claim if succeeds { result.floor == Floor {} }

  named = walk(host, scope, value)
  local = Operand { envelope: named.envelope, floor: named.floor }
  rest = walk(host, Frozen.of(:local(name, local, scope)), body)
  inner = named.tally.cost.plus(rest.tally.cost)
  walked(one_step, inner, rest.envelope, [named.tally, rest.tally])
}

fn walk_loop(
  host: Declarations,
  scope: Frozen<Scope>,
  kind: Loop,
  source: Expr,
  name: Str,
  body: Expr,
) -> Walked {
  claim if succeeds {
    every names: Names, run: Run {
      if scope.value.admits(host, names)
          and run.evaluates_loop(kind, source, name, body, host.operations, names) {
        result.covers(host, run)
      }
    }
  }

  claim if succeeds {
    every plain: Plain, locals: Locals {
      if scope.value.stands_for(host, plain, locals) {
        result.is_exact(plain, :iterate(kind, source, name, body), locals)
      }
    }
  }

  claim if succeeds { result.adds_up(:iterate(kind, source, name, body)) }
  claim if succeeds { result.floor == Floor {} }

  collection = walk(host, scope, source)
  passes = collection.envelope.size()
  local = Operand { envelope: collection.envelope.item(host.inputs) }
  spec item = local.envelope
  prove every plain: Plain, locals: Locals {
    if scope.value.stands_for(host, plain, locals) {
      plain.has_envelope(item, :name(name), :item(name, source, locals))
    }
  } by {
    if scope.value.stands_for(host, plain, locals) {
      item_is_exact(plain, collection.envelope, item, name, source, locals)
    }
  }

  pass = walk(host, Frozen.of(:local(name, local, scope)), body)

  prove every names: Names, run: Run {
    if scope.value.admits(host, names)
        and run.evaluates_loop(kind, source, name, body, host.operations, names) {
      collection.covers(host, run.inner[0])
        and passes.allows(run.inner.size - 1)
        and (every held in run.inner[0].value.parts {
          if held.step is :item { item.admits(host.inputs, held.value) }
        })
        and every done in run.inner[1..] { pass.covers(host, done) }
    }
  }

  all_passes = passes.times(pass.tally.cost)
  prove every names: Names, run: Run {
    if scope.value.admits(host, names)
        and run.evaluates_loop(kind, source, name, body, host.operations, names) {
      all_passes.allows(run.inner[1..].sum(done => done.cost))
    }
  } by {
    passes_add_up(run.inner[1..], passes, pass.tally.cost)
  }

  prove every plain: Plain, locals: Locals {
    if scope.value.stands_for(host, plain, locals) {
      plain.has_bound(passes, plain.most(:size, source.node, locals, :here))
        and pass.is_exact(plain, body.node, :item(name, source, locals))
    }
  }

  envelope = loop_envelope(host.inputs, kind, collection.envelope, pass.envelope)
  prove every names: Names, run: Run {
    if scope.value.admits(host, names)
        and run.evaluates_loop(kind, source, name, body, host.operations, names) {
      envelope.admits(host.inputs, run.value)
    }
  }

  prove level(all_passes) == multiply(level(collection.tally.size), level(pass.tally.cost))
  inner = collection.tally.cost.plus(all_passes)
  walked(one_step.plus(passes), inner, envelope, [collection.tally, pass.tally])
}

// The Envelope of a loop's result, where each pass gives a value that has the Envelope `pass`.
fn loop_envelope(inputs: Inputs, kind: Loop, collection: Envelope, pass: Envelope) -> Envelope {
  claim every source: Value, value: Value {
    if collection.admits(inputs, source) and match kind {
      :map => value.size <= source.size and pass.admits_items(inputs, value)
      :filter => value.is_list(source.size) and value.is_within(source)
      :any | :all => value.is_blank()
    } {
      result.admits(inputs, value)
    }
  }

  claim every plain: Plain, source: Expr, name: Text, body: Expr, locals: Locals, measure: Measure, route: Route {
    if identical(plain.host.inputs, inputs)
        and plain.has_envelope(collection, source.node, locals)
        and plain.has_envelope(pass, body.node, :item(name, source, locals)) {
      agrees(
        plain.rank(result, measure, route),
        plain.most(measure, :iterate(kind, source, name, body), locals, route),
      )
    }
  }

  size = collection.size()
  match kind {
    :map => Envelope.list(size, pass.total_of_list(size), pass)
    :filter => collection.some_items(inputs, size)
    :any | :all => Envelope.scalar(nothing)
  }
}

proof fn item_is_exact(
  plain: Plain,
  list: Envelope,
  item: Envelope,
  name: Text,
  source: Expr,
  locals: Locals,
) {
  require plain.has_envelope(list, source.node, locals)
  require every measure: Measure, route: Route {
    agrees(plain.rank(item, measure, route), plain.rank(list, measure, :inside(:item, route)))
  }

  claim plain.has_envelope(item, :name(name), :item(name, source, locals))

  // A route from a loop's local is the same route from its source, one step inside.
  prove every measure: Measure, route: Route {
    agrees(
      plain.rank(item, measure, route),
      plain.most(measure, :name(name), :item(name, source, locals), route),
    )
  } by {
    prove agrees(
      plain.rank(list, measure, :inside(:item, route)),
      plain.most(measure, source.node, locals, :inside(:item, route)),
    )
  }
}

proof fn items_add_up(list: Value, runs: [Run]) {
  require list.is_list(runs.size), every i, held in list.parts { held.value == runs[i].value }
  claim list.total() <= runs.size + runs.sum(run => run.value.total())
}

proof fn passes_add_up(runs: [Run], passes: Bound, cost: Bound) {
  claim if passes.allows(runs.size) and every run in runs { cost.allows(run.cost) } {
    passes.times(cost).allows(runs.sum(run => run.cost))
  }

  if cost is :at_most(most) and every run in runs { run.cost <= most } {
    prove runs.sum(run => run.cost) <= runs.size * most
  }
}
