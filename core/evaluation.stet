// What counts as an evaluation of a rule by an honest host. The proof that no evaluation goes over
// its bound rests on this definition, which calls none of the code that it judges.
//
// It takes in more than any one host would do. A branch may go either way, a filter may keep any
// items and a loop may stop early, whatever their conditions say.

import ./declarations { Operations }
import ./expr { Expr, Literal, Loop, Node }
import ./path { Step }
import ./value { Value }

// One evaluation of a node: what it gave, what it cost in all, and the evaluations inside it.
internal spec data Run { value: Value, cost: Int, inner: List<Run> }

// The values of the names that are in scope. Each input is a field of the outermost one.
internal spec type Names = inputs(Value) | local(Text, Value, Names)

internal spec fn Run.evaluates(self, expr: Expr, host: Operations, names: Names) -> Bool {
  decreases (@count(), 1)

  @is_skipped() or match expr.node {
    :literal(literal) => @cost <= 1 and is_written(@value, literal)
    :name(name) => @cost <= 1 and (@value.is_blank() or names.gives(name, @value))
    :field(record, name) => @evaluates_field(record, name, host, names)
    :list(items) => @evaluates_list(items, host, names)
    :call(name, arguments) => @evaluates_call(name, arguments, host, names)
    :branch(condition, if_true, if_false) =>
      @evaluates_branch(condition, if_true, if_false, host, names)
    :let(name, value, body) => @evaluates_let(name, value, body, host, names)
    :iterate(kind, source, name, body) => @evaluates_loop(kind, source, name, body, host, names)
  }
}

// A host may skip a node, as `&&` does, or as it does after an error. An error isn't a number.
internal spec fn Run.is_skipped(self) -> Bool { @cost == 0 and @value.is_blank() }

spec fn is_written(value: Value, literal: Literal) -> Bool {
  if literal is :text(text) { return value.is_text(text.size) }
  if literal.exact_magnitude() is some(most) { value.is_number(most) } else { value.is_scalar() }
}

// The value that a node stands for, which is what declarations are about. A written value is taken
// exactly as it's written, even if the host skips it, rounds it or can't hold it. And a local
// stands for the value that it was given, even if the host skips it.
internal spec fn Run.meaning(self, node: Node, names: Names) -> Value {
  if node is :name(name) { return names.find(name) else @value }

  :literal(literal) = node else return @value
  if literal is :text(text) { return Value { size: text.size, magnitude: 0, parts: [] } }
  magnitude = literal.exact_magnitude() else return @value
  Value { size: 0, magnitude, parts: [] }
}

internal spec fn Names.find(self, name: Text) -> Value? {
  :local(local, value, outer) = self else return none
  if local == name { value } else { outer.find(name) }
}

internal spec fn Names.gives(self, name: Text, value: Value) -> Bool {
  match self {
    :local(local, its_value, outer) => if local == name {
      value == its_value
    } else {
      outer.gives(name, value)
    }
    :inputs(inputs) => holds(inputs, :field(name), value)
  }
}

spec fn holds(whole: Value, step: Step, value: Value) -> Bool {
  any held in whole.parts { held.step == step and held.value == value }
}

internal spec fn Run.evaluates_field(
  self,
  record: Expr,
  name: Text,
  host: Operations,
  names: Names,
) -> Bool {
  decreases (@count(), 0)

  [whole] = @inner else return false
  whole.evaluates(record, host, names)
    and @cost <= 1 + whole.cost
    and (@value.is_blank() or holds(whole.value, :field(name), @value))
}

internal spec fn Run.evaluates_list(self, items: [Expr], host: Operations, names: Names) -> Bool {
  decreases (@count(), 0)

  @inner.size == items.size
    and (every i, item in items { @inner[i].evaluates(item, host, names) })
    and @cost <= 1 + @inner.sum(run => run.cost)
    and @value.is_list(items.size)
    and every i, held in @value.parts { held.value == @inner[i].value }
}

internal spec fn is_list_of(list: Value, runs: [Run]) -> Bool {
  list.is_list(runs.size) and every held in list.parts {
    any run in runs { run.value == held.value }
  }
}

// This is where the host is taken to be honest about its operations.
internal spec fn Run.evaluates_call(
  self,
  name: Text,
  arguments: [Expr],
  host: Operations,
  names: Names,
) -> Bool {
  decreases (@count(), 0)

  operation = host.get((name, arguments.size)) else return false
  if @inner.size != arguments.size { return false }

  values = range_list(0, arguments.size).map(i => @inner[i].meaning(arguments[i].node, names))
  (every i, argument in arguments { @inner[i].evaluates(argument, host, names) })
    and @cost <= 1 + @inner.sum(run => run.cost) + operation.cost.amount(values)
    and (@value.is_blank() or operation.output.describes(values, @value))
}

internal spec fn Run.evaluates_branch(
  self,
  condition: Expr,
  if_true: Expr,
  if_false: Expr,
  host: Operations,
  names: Names,
) -> Bool {
  decreases (@count(), 0)

  [test, side] = @inner else return false
  test.evaluates(condition, host, names)
    and (side.evaluates(if_true, host, names) or side.evaluates(if_false, host, names))
    and @cost <= 1 + test.cost + side.cost
    and @value == side.value
}

internal spec fn Run.evaluates_let(
  self,
  name: Text,
  value: Expr,
  body: Expr,
  host: Operations,
  names: Names,
) -> Bool {
  decreases (@count(), 0)

  [named, rest] = @inner else return false
  named.evaluates(value, host, names)
    and rest.evaluates(body, host, :local(name, named.meaning(value.node, names), names))
    and @cost <= 1 + named.cost + rest.cost
    and @value == rest.value
}

internal spec fn Run.evaluates_loop(
  self,
  kind: Loop,
  source: Expr,
  name: Text,
  body: Expr,
  host: Operations,
  names: Names,
) -> Bool {
  decreases (@count(), 0)

  collection = @inner.first() else return false
  passes = @inner[1..]
  items = collection.value.parts
  collection.evaluates(source, host, names)
    and passes.size <= collection.value.size
    and (every pass in passes {
      any held in items {
        held.step is :item and pass.evaluates(body, host, :local(name, held.value, names))
      }
    })
    and @cost <= 1 + collection.cost + passes.size + passes.sum(pass => pass.cost)
    and match kind {
      :map => is_list_of(@value, passes)
      :filter => @value.is_list(passes.size) and @value.is_within(collection.value)
      :any | :all => @value.is_blank()
    }
}

// This is only here to show that the definitions above end.
spec fn Run.count(self) -> Int {
  claim result > 0 and every run in @inner { run.count() < result }

  1 + @inner.sum(run => run.count())
}
