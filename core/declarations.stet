// What the host promises about its inputs and its operations.

import ./bound { Count, Measure }
import ./inputs { Inputs, is_changed, keeps_to, still_admitted }
import ./operation { Formula, Operation, Output }
import ./path { BadPath, Step, parse_path, path_name }
import ./value { Value }

// The key is a name and an arity.
internal type Operations = Map<(Text, Size), Operation>

pub type Declarations { internal readonly inputs: Inputs, internal readonly operations: Operations }
  // A promised list has no fields, so its total would leave out any that the host has declared.
  claim every path: [Step] { not (@inputs.is_list(path) and @inputs.is_record(path)) }

// An operation's declaration mentions an argument that it doesn't have.
pub data NoSuchArgument { operation: Text, argument: Int }

pub NoSuchArgument is Shown {
  fn text(self) -> Text {
    "{@operation} has no argument {@argument} (they're numbered from 0)"
  }
}

// A declaration would make this path both a promised list and a record with a declared field.
pub data ListWithFields { path: Text }

pub ListWithFields is Shown {
  fn text(self) -> Text {
    "{@path} can't be both a promised list and a record with a declared field"
  }
}

// Whether the declarations are honest about these inputs.
internal spec fn Declarations.admits(self, inputs: Value) -> Bool { @inputs.admits([], inputs) }

pub fn Declarations.new() -> Declarations {
  claim every inputs: Value { result.admits(inputs) }

  Declarations { inputs: Inputs.new(), operations: Map() }
}

// Declares the largest size of the values at a path, such as "orders" or "orders[].items". With no
// limit, it only says that the input exists. It replaces any earlier size limit on that same path.
// It's refused if the path goes through a field of a promised list.
pub fn Declarations.input(edit self, path: Str, limit: Count? = none)
    fails BadPath | ListWithFields {
  claim if parse_path(path) returns steps {
    if (old self).conflicts_with(:size, steps) {
      fails
    } else {
      succeeds and @declares(old self, :size, steps, limit)
    }
  }

  claim if fails { identical(self, old self) }
  claim identical(@operations, old @operations)

  @set_limit(:size, parse_path(path), limit)
}

// Declares the largest total of the values at a path: a value's size, plus the totals of its items
// and fields. Wherever the path goes through "[]", this promises a list that has no fields. It says
// that the input exists, and replaces any earlier total limit on that same path. It's refused if
// the path goes through a field of a promised list, or the items of a record with a declared field.
pub fn Declarations.input_total(edit self, path: Str, limit: Count) fails BadPath | ListWithFields {
  claim if parse_path(path) returns steps {
    if (old self).conflicts_with(:total, steps) {
      fails
    } else {
      succeeds and @declares(old self, :total, steps, limit)
    }
  }

  claim if fails { identical(self, old self) }
  claim identical(@operations, old @operations)

  @set_limit(:total, parse_path(path), limit)
}

// Declares the largest magnitude of the numbers at a path: their distance from 0, rounded up. It
// covers nothing inside them, and promises no list. It says that the input exists, and replaces any
// earlier magnitude limit on that same path. It's refused if the path goes through a field of a
// promised list.
pub fn Declarations.input_magnitude(edit self, path: Str, limit: Count)
    fails BadPath | ListWithFields {
  claim if parse_path(path) returns steps {
    if (old self).conflicts_with(:magnitude, steps) {
      fails
    } else {
      succeeds and @declares(old self, :magnitude, steps, limit)
    }
  }

  claim if fails { identical(self, old self) }
  claim identical(@operations, old @operations)

  @set_limit(:magnitude, parse_path(path), limit)
}

// That limit is the one in force from now on, and the others are left alone. The declarations are
// still honest about any inputs that keep to it.
spec fn Declarations.declares(
  self,
  earlier: Declarations,
  measure: Measure,
  path: [Step],
  limit: Count?,
) -> Bool {
  @differs_only_at(earlier, measure, path, limit) and every inputs: Value {
    if earlier.admits(inputs) and keeps_to(inputs, measure, path, limit) { @admits(inputs) }
  }
}

// Whether a limit would make some path both a promised list and a record with a declared field.
internal spec fn Declarations.conflicts_with(self, measure: Measure, path: [Step]) -> Bool {
  any length in 0..path.size { @inputs.would_be_both(measure, path, path[..length]) }
}

// Whether these are the `earlier` declarations, with `limit` at `path`.
internal spec fn Declarations.differs_only_at(
  self,
  earlier: Declarations,
  measure: Measure,
  path: [Step],
  limit: Count?,
) -> Bool {
  identical(@operations, earlier.operations)
    and is_changed(earlier.inputs, @inputs, measure, path, limit)
}

// Having no total limit is refused wherever having one would be, so that a search is refused at its
// first try.
internal fn Declarations.set_limit(edit self, measure: Measure, path: [Step], limit: Count?)
    fails ListWithFields {
  claim fails == (old self).conflicts_with(measure, path)
  claim if fails {
    identical(self, old self)
  } else {
    @differs_only_at(old self, measure, path, limit)
  }

  claim every inputs: Value {
    if (old self).admits(inputs) and keeps_to(inputs, measure, path, limit) { @admits(inputs) }
  } by {
    if succeeds and (old self).admits(inputs) and keeps_to(inputs, measure, path, limit) {
      still_admitted(old @inputs, @inputs, measure, [], path, limit, inputs)
    }
  }

  if @inputs.find_conflict(measure, path) is some(length) {
    fail ListWithFields { path: path_name(path[..length]) }
  }

  @inputs.set_limit(measure, path, limit)
}

internal fn Declarations.with_limit(
  self,
  measure: Measure,
  path: [Step],
  limit: Count?,
) -> Declarations {
  var changed = copy self
  changed.set_limit(measure, path, limit)
  changed
}

// Declares a function or an operator, and replaces any with the same name and arity. Its cost
// leaves out the cost of evaluating its arguments.
pub fn Declarations.operation(edit self, name: Str, arity: Size, cost: Formula, output: Output)
    fails NoSuchArgument {
  claim if succeeds {
    @operations.get((name, arity)) is some(declared)
      and declared.cost == cost
      and declared.output == output
  }

  // Nothing else changes, not even an operation of the same name with another arity.
  claim identical(@inputs, old @inputs)
  claim every other_name: Text, other_arity: Size {
    if fails or other_name != name or other_arity != arity {
      @operations.get((other_name, other_arity))
        == (old self).operations.get((other_name, other_arity))
    }
  }

  operation = Operation { cost, output }
  needed = operation.arguments_needed()
  if needed > arity {
    fail NoSuchArgument { operation: name, argument: needed - 1 }
  }

  @operations[(name, arity)] = operation
}
