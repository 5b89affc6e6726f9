// What's known about the size of a value, and of every value inside it.

import ./bound { Bound }
import ./path { Step, extend_path }
import ./value { Value, at_most_more, within_at_most }

// Covers the parts of a value that its Shape doesn't list, and everything inside them.
internal type Rest =
  | all(Bound)
  | undeclared(Text)  // They belong to the input at this path, and have no limits.

pub type Shape {
  pub readonly size: Bound,
  parts: Frozen<Map<Step, Shape>>,  // It's shared, since each use of a name copies its Shape.
  rest: Rest,
  internal readonly nesting: Int = 0,  // How many levels of lists the rule has built.
}

// What a Shape means: whether a value, and everything inside it, is within its limits.
internal spec fn Shape.admits(self, value: Value) -> Bool {
  @size.allows(value.size) and every held in value.parts {
    if @parts.get(held.step) is some(part) {
      part.admits(held.value)
    } else {
      @rest.admits(held.value)
    }
  }
}

spec fn Shape.admits_part(self, step: Step, value: Value) -> Bool {
  if @parts.get(step) is some(part) { part.admits(value) } else { @rest.admits(value) }
}

spec fn Rest.admits(self, value: Value) -> Bool {
  match self {
    :all(bound) => value.is_under(bound)
    :undeclared(_) => true
  }
}

// The same limits, a path at a time: whether a value that's found along `path` may have this size.
internal spec fn Shape.allows(self, path: [Step], size: Int) -> Bool {
  decreases path.size

  step = path.first() else return @size.allows(size)
  if @parts.get(step) is some(part) { return part.allows(path[1..], size) }
  @rest.allows(size)
}

spec fn Rest.allows(self, size: Int) -> Bool {
  match self {
    :all(bound) => bound.allows(size)
    :undeclared(_) => true
  }
}

// Nothing in the value, at any depth, is larger than `bound`.
internal fn Shape.uniform(bound: Bound) -> Shape {
  claim every path: [Step], n: Int { result.allows(path, n) == bound.allows(n) }
  claim every value: Value { result.admits(value) == value.is_under(bound) }

  Shape { size: bound, parts: Frozen.of(Map()), rest: :all(bound) }
}

// The value is the input at `input`, and nothing is known about it.
internal fn Shape.undeclared(input: Str) -> Shape {
  claim every path: [Step], n: Int { result.allows(path, n) }
  claim every value: Value { result.admits(value) }

  Shape { size: :unbounded(input), parts: Frozen.of(Map()), rest: :undeclared(input) }
}

internal fn Shape.list(size: Bound, item: Shape) -> Shape {
  claim result.size == size
  claim every path: [Step], n: Int {
    if path.size > 0 {
      result.allows(path, n) == if path[0] is :item { item.allows(path[1..], n) } else { n <= 0 }
    }
  }

  claim every value: Value {
    if size.allows(value.size)
        and every held in value.parts { held.step is :item and item.admits(held.value) } {
      result.admits(value)
    }
  }

  var parts = Map<Step, Shape>()
  parts[:item] = item
  Shape { size, parts: Frozen.of(parts), rest: :all(:at_most(0)), nesting: item.nesting + 1 }
}

internal fn Shape.lists(self, step: Step) -> Bool { @parts.has(step) }

// Returns the Shape of the value's items, or of one of its fields.
pub fn Shape.part(self, step: Step) -> Shape {
  claim every path: [Step], n: Int { result.allows(path, n) == @allows([step] + path, n) }
  claim every value: Value { result.admits(value) == @admits_part(step, value) }

  if @parts.get(step) is some(part) { return part }

  match @rest {
    :all(bound) => Shape.uniform(bound)
    :undeclared(input) => Shape.undeclared(extend_path(input, step))
  }
}

// Returns the Shape of the values that are found along `path`.
pub fn Shape.at(self, path: [Step]) -> Shape {
  claim every more: [Step], n: Int { result.allows(more, n) == @allows(path + more, n) }
  claim every whole: Value, value: Value {
    if @admits(whole) and value.is_from(whole, path) { result.admits(value) }
  } by {
    within_is_admitted(self, value, whole)
  }

  claim every whole: Value {
    if @admits(whole) { result.size.allows(whole.largest(path)) }
  }

  decreases path.size

  step = path.first() else return self

  // allow(deep-input): the path comes from the host, and not from a rule.
  @part(step).at(path[1..])
}

// Returns a Shape for a value that may have either this Shape or the other.
internal fn Shape.either(self, other: Shape) -> Shape {
  claim every path: [Step], n: Int {
    result.allows(path, n) == (@allows(path, n) or other.allows(path, n))
  }

  claim every value: Value {
    if @admits(value) or other.admits(value) { result.admits(value) }
  }

  // Stopping here keeps a Shape from growing wider than the declarations that it came from.
  if @is_undeclared() { return self }
  if other.is_undeclared() { return other }

  var parts = Map<Step, Shape>()
  for step in @parts.keys() + other.parts.keys() {
    invariant every done, part in parts { is_either(part, self, other, done) }
    invariant every done, part in parts { admits_either(part, self, other, done) }

    // allow(may-not-terminate): each call goes a level down in a Shape that lists this step.
    if not parts.has(step) { parts[step] = @part(step).either(other.part(step)) }
  }

  rest: Rest = match (@rest, other.rest) {
    (:all(a), :all(b)) => :all(a.larger(b))
    (:undeclared(_), _) => @rest
    (_, :undeclared(_)) => other.rest
  }

  prove every value: Value {
    if @rest.admits(value) or other.rest.admits(value) { rest.admits(value) }
  } by {
    if @rest is :all(:at_most(a)) and other.rest is :all(:at_most(b)) { at_most_more(value, a, b) }
  }

  nesting = max(@nesting, other.nesting)
  Shape { size: @size.larger(other.size), parts: Frozen.of(parts), rest, nesting }
}

spec fn is_either(part: Shape, a: Shape, b: Shape, step: Step) -> Bool {
  every path: [Step], n: Int {
    part.allows(path, n) == (a.allows([step] + path, n) or b.allows([step] + path, n))
  }
}

spec fn admits_either(part: Shape, a: Shape, b: Shape, step: Step) -> Bool {
  every value: Value {
    if a.admits_part(step, value) or b.admits_part(step, value) { part.admits(value) }
  }
}

fn Shape.is_undeclared(self) -> Bool {
  @size is :unbounded(_) and @parts.is_empty() and @rest is :undeclared(_)
}

// Sets the limit on the values along `path`, or removes it, and leaves all the others alone.
internal fn Shape.with_limit(self, path: [Step], limit: Bound) -> Shape {
  claim every other: [Step], n: Int {
    result.allows(other, n) == if other == path { limit.allows(n) } else { @allows(other, n) }
  }

  claim every value: Value {
    if @admits(value) and limit.allows(value.largest(path)) { result.admits(value) }
  }

  decreases path.size

  step = path.first() else return Shape { ..self, size: limit }
  var parts = copy @parts.value

  // allow(deep-input): the path comes from the host, and not from a rule.
  parts[step] = @part(step).with_limit(path[1..], limit)
  Shape { ..self, parts: Frozen.of(parts) }
}

proof fn within_is_admitted(shape: Shape, value: Value, other: Value) {
  claim if value.is_within(other) and shape.admits(other) { shape.admits(value) }

  prove every held in value.parts {
    every original in other.parts {
      if held.value.is_within(original.value) and shape.admits_part(held.step, original.value) {
        shape.admits_part(held.step, held.value)
      }
    }
  } by {
    if shape.parts.get(held.step) is some(part) {
      within_is_admitted(part, held.value, original.value)
    }

    if shape.rest is :all(:at_most(most)) { within_at_most(held.value, original.value, most) }
  }
}

internal proof fn scalar_is_admitted(shape: Shape, value: Value) {
  about shape.admits(value), value.is_scalar()
  claim if value.is_scalar() { shape.admits(value) }
}
