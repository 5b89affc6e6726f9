// What's known about the size of a value, and of every value inside it.

import ./bound { Bound }
import ./path { Step, extend_path }

// Covers the parts of a value that its Shape doesn't list, and everything inside them.
internal type Rest =
  | all(Bound)
  | undeclared(Text)  // They belong to the input at this path, and have no limits.

pub type Shape {
  pub readonly size: Bound,
  parts: Frozen<Map<Step, Shape>>,  // It's shared, since each use of a name copies its Shape.
  rest: Rest,
  internal readonly nesting: Int = 0,  // How many levels of lists the rule has built.
}

// What a Shape means: whether a value that's found along `path` may have this size.
pub spec fn Shape.allows(self, path: [Step], size: Int) -> Bool {
  decreases path.size

  step = path.first() else return @size.allows(size)
  if @parts.get(step) is some(part) { return part.allows(path[1..], size) }
  @rest.allows(size)
}

spec fn Rest.allows(self, size: Int) -> Bool {
  match self {
    :all(bound) => bound.allows(size)
    :undeclared(_) => true
  }
}

// Nothing in the value, at any depth, is larger than `bound`.
internal fn Shape.uniform(bound: Bound) -> Shape {
  claim every path: [Step], n: Int { result.allows(path, n) == bound.allows(n) }

  Shape { size: bound, parts: Frozen.of(Map()), rest: :all(bound) }
}

// The value is the input at `input`, and nothing is known about it.
internal fn Shape.undeclared(input: Str) -> Shape {
  claim every path: [Step], n: Int { result.allows(path, n) }

  Shape { size: :unbounded(input), parts: Frozen.of(Map()), rest: :undeclared(input) }
}

internal fn Shape.list(size: Bound, item: Shape) -> Shape {
  claim result.size == size
  claim every path: [Step], n: Int {
    if path.size > 0 {
      result.allows(path, n) == if path[0] is :item { item.allows(path[1..], n) } else { n <= 0 }
    }
  }

  var parts = Map<Step, Shape>()
  parts[:item] = item
  Shape { size, parts: Frozen.of(parts), rest: :all(:at_most(0)), nesting: item.nesting + 1 }
}

internal fn Shape.lists(self, step: Step) -> Bool { @parts.has(step) }

// Returns the Shape of the value's items, or of one of its fields.
pub fn Shape.part(self, step: Step) -> Shape {
  claim every path: [Step], n: Int { result.allows(path, n) == @allows([step] + path, n) }

  if @parts.get(step) is some(part) { return part }

  match @rest {
    :all(bound) => Shape.uniform(bound)
    :undeclared(input) => Shape.undeclared(extend_path(input, step))
  }
}

// Returns the Shape of the values that are found along `path`.
pub fn Shape.at(self, path: [Step]) -> Shape {
  claim every more: [Step], n: Int { result.allows(more, n) == @allows(path + more, n) }

  var found = self
  for i, step in path {
    invariant every more: [Step], n: Int {
      found.allows(path[i..] + more, n) == @allows(path + more, n)
    }

    prove every more: [Step] { path[i..] + more == [step] + (path[i + 1..] + more) }
    found = found.part(step)
  }

  found
}

// Returns a Shape for a value that may have either this Shape or the other.
internal fn Shape.either(self, other: Shape) -> Shape {
  claim every path: [Step], n: Int {
    result.allows(path, n) == (@allows(path, n) or other.allows(path, n))
  }

  // Stopping here keeps a Shape from growing wider than the declarations that it came from.
  if @is_undeclared() { return self }
  if other.is_undeclared() { return other }

  var parts = Map<Step, Shape>()
  for step in @parts.keys() + other.parts.keys() {
    invariant every done, part in parts { is_either(part, self, other, done) }

    // allow(may-not-terminate): each call goes a level down in a Shape that lists this step.
    if not parts.has(step) { parts[step] = @part(step).either(other.part(step)) }
  }

  rest: Rest = match (@rest, other.rest) {
    (:all(a), :all(b)) => :all(a.larger(b))
    (:undeclared(_), _) => @rest
    (_, :undeclared(_)) => other.rest
  }

  nesting = max(@nesting, other.nesting)
  Shape { size: @size.larger(other.size), parts: Frozen.of(parts), rest, nesting }
}

spec fn is_either(part: Shape, a: Shape, b: Shape, step: Step) -> Bool {
  every path: [Step], n: Int {
    part.allows(path, n) == (a.allows([step] + path, n) or b.allows([step] + path, n))
  }
}

fn Shape.is_undeclared(self) -> Bool {
  @size is :unbounded(_) and @parts.is_empty() and @rest is :undeclared(_)
}

// Sets the limit on the values along `path`, or removes it, and leaves all the others alone.
internal fn Shape.with_limit(self, path: [Step], limit: Bound) -> Shape {
  claim every other: [Step], n: Int {
    result.allows(other, n) == if other == path { limit.allows(n) } else { @allows(other, n) }
  }

  decreases path.size

  step = path.first() else return Shape { ..self, size: limit }
  var parts = copy @parts.value

  // allow(deep-input): the path comes from the host, and not from a rule.
  parts[step] = @part(step).with_limit(path[1..], limit)
  Shape { ..self, parts: Frozen.of(parts) }
}
