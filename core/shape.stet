// What's known about the size of a value, and of every value inside it.
//
// A Shape refers to the host's declared records, and doesn't copy their fields. So choosing between
// two inputs takes no longer if they have thousands of fields.

import ./bound { Bound }
import ./inputs { Inputs, undeclared_rank }
import ./path { Step, extend_path }
import ./rank { Route, agrees, along, rank, suspected, unlimited }
import ./value { Value, at_most_more, within_at_most }

// Covers a value's items or its fields all alike, and everything inside them.
type Rest =
  | all(Bound)
  | undeclared(Frozen<Text>)  // They belong to the input at this path, and have no limits.

type Items =
  | listed(Frozen<Shape>)  // It's shared, since each use of a name copies its Shape.
  | unlisted(Rest)

internal type Shape {
  internal readonly size: Bound,
  items: Items,
  fields: Rest,
  // Its fields may also be those of the Inputs' entries at these positions.
  records: Set<Int> = Set(),
  internal readonly nesting: Int = 0,  // How many levels of lists the rule has built.
}

// What a Shape means: whether a value, and everything inside it, is within its limits.
internal spec fn Shape.admits(self, inputs: Inputs, value: Value) -> Bool {
  @size.allows(value.size)
    and every held in value.parts { @admits_part(inputs, held.step, held.value) }
}

internal spec fn Shape.admits_part(self, inputs: Inputs, step: Step, value: Value) -> Bool {
  if step is :item { return @items.admits(inputs, value) }
  @fields.admits(value)
    or any record in @records { inputs.admits(inputs.path(record) + [step], value) }
}

spec fn Items.admits(self, inputs: Inputs, value: Value) -> Bool {
  match self {
    :listed(item) => item.admits(inputs, value)
    :unlisted(rest) => rest.admits(value)
  }
}

spec fn Rest.admits(self, value: Value) -> Bool {
  match self {
    :all(bound) => value.is_under(bound)
    :undeclared(_) => true
  }
}

// The same limits, a route at a time: the rank of the largest size that may be found along one.
internal spec fn Shape.rank(self, inputs: Inputs, route: Route, suspect: Text) -> Int {
  claim 0 <= result <= suspected()

  match route {
    :here => rank(@size, suspect)
    :inside(:item, rest) => @items.rank(inputs, rest, suspect)
    :inside(step, rest) =>
      max(@fields.rank(step, rest, suspect), records_rank(@records, inputs, route, suspect))
  }
}

spec fn Items.rank(self, inputs: Inputs, route: Route, suspect: Text) -> Int {
  claim 0 <= result <= suspected()

  match self {
    :listed(item) => item.rank(inputs, route, suspect)
    :unlisted(rest) => rest.rank(:item, route, suspect)
  }
}

spec fn Rest.rank(self, step: Step, route: Route, suspect: Text) -> Int {
  match self {
    :all(bound) => rank(bound, suspect)
    :undeclared(input) => undeclared_rank(input.value, :inside(step, route), suspect)
  }
}

spec fn records_rank(records: Set<Int>, inputs: Inputs, route: Route, suspect: Text) -> Int {
  claim 0 <= result <= suspected()
  claim every record in records { inputs.rank(inputs.path(record), route, suspect) <= result }
  claim result == 0
    or any record in records { inputs.rank(inputs.path(record), route, suspect) == result }

  var most = 0
  for record in records {
    most = max(most, inputs.rank(inputs.path(record), route, suspect))
  }

  most
}

// Nothing in the value, at any depth, is larger than `bound`.
internal fn Shape.uniform(bound: Bound) -> Shape {
  claim every inputs: Inputs, route: Route, suspect: Text {
    result.rank(inputs, route, suspect) == rank(bound, suspect)
  }

  claim every inputs: Inputs, value: Value { result.admits(inputs, value) == value.is_under(bound) }

  Shape { size: bound, items: :unlisted(:all(bound)), fields: :all(bound) }
}

// The value is the input at `input`, and nothing is known about it.
internal fn Shape.undeclared(take input: Text) -> Shape {
  claim every inputs: Inputs, route: Route, suspect: Text {
    result.rank(inputs, route, suspect) == undeclared_rank(old input, route, suspect)
  }

  claim every inputs: Inputs, value: Value { result.admits(inputs, value) }

  name = Frozen.of(input)
  Shape {
    size: :unbounded(name.value),
    items: :unlisted(:undeclared(name)),
    fields: :undeclared(name),
  }
}

// The value is the input whose entry is at `position`.
internal fn Shape.input(inputs: Inputs, position: Int) -> Shape {
  claim every route: Route, suspect: Text {
    result.rank(inputs, route, suspect) == inputs.rank(inputs.path(position), route, suspect)
  }

  claim every value: Value {
    if inputs.admits(inputs.path(position), value) { result.admits(inputs, value) }
  }

  claim terminates

  // Each entry comes after the one that leads to it.
  decreases inputs.entries.size - position

  entry = inputs.entry(position)
  size: Bound = if entry.limit is some(most) {
    :at_most(most)
  } else {
    :unbounded(entry.name.value)
  }

  items: Items = if entry.item is some(item) {
    // allow(deep-input): it goes as deep as the host's paths, whatever the rule is.
    :listed(Frozen.of(Shape.input(inputs, item)))
  } else {
    :unlisted(:undeclared(entry.name))
  }

  if entry.fields.is_empty() {
    return Shape { size, items, fields: :undeclared(entry.name) }
  }

  Shape { size, items, fields: :all(:at_most(0)), records: Set.of([position]) }
}

internal fn Shape.list(size: Bound, item: Shape) -> Shape {
  claim result.size == size
  claim every inputs: Inputs, step: Step, route: Route, suspect: Text {
    result.rank(inputs, :inside(step, route), suspect)
      == if step is :item { item.rank(inputs, route, suspect) } else { 0 }
  }

  claim every inputs: Inputs, value: Value {
    if size.allows(value.size)
        and every held in value.parts { held.step is :item and item.admits(inputs, held.value) } {
      result.admits(inputs, value)
    }
  }

  Shape {
    size,
    items: :listed(Frozen.of(item)),
    fields: :all(:at_most(0)),
    nesting: item.nesting + 1,
  }
}

fn Rest.shape(self, step: Step) -> Shape {
  match self {
    :all(bound) => Shape.uniform(bound)
    :undeclared(input) => Shape.undeclared(extend_path(input.value, step))
  }
}

internal fn Shape.item(self) -> Shape {
  claim every inputs: Inputs, route: Route, suspect: Text {
    result.rank(inputs, route, suspect) == @rank(inputs, :inside(:item, route), suspect)
  }

  claim every inputs: Inputs, value: Value {
    result.admits(inputs, value) == @admits_part(inputs, :item, value)
  }

  item = match @items {
    :listed(shape) => shape.value
    :unlisted(rest) => rest.shape(:item)
  }

  Shape { ..item, nesting: max(@nesting - 1, 0) }
}

internal fn Shape.field(self, inputs: Inputs, name: Str) -> Shape {
  claim every route: Route, suspect: Text {
    agrees(
      result.rank(inputs, route, suspect),
      @rank(inputs, :inside(:field(name), route), suspect),
    )
  }

  claim every value: Value {
    if @admits_part(inputs, :field(name), value) { result.admits(inputs, value) }
  }

  :all(bound) = @fields else return @fields.shape(:field(name))
  var field = Shape.uniform(bound)
  for record in @records {
    invariant every route: Route, suspect: Text {
      rank(bound, suspect) <= field.rank(inputs, route, suspect)
        or field.rank(inputs, route, suspect) >= unlimited()
    }

    invariant every route: Route, suspect: Text {
      field.rank(inputs, route, suspect) <= @rank(inputs, :inside(:field(name), route), suspect)
    }

    invariant every done in @records {
      every route: Route, suspect: Text {
        _rest.has(done)
          or min(inputs.rank(inputs.path(done), :inside(:field(name), route), suspect), unlimited())
            <= field.rank(inputs, route, suspect)
      }
    }

    invariant every value: Value {
      if value.is_under(bound) { field.admits(inputs, value) }
    }

    invariant every done in @records {
      every value: Value {
        if not _rest.has(done) and inputs.admits(inputs.path(done) + [:field(name)], value) {
          field.admits(inputs, value)
        }
      }
    }

    entry = inputs.entry(record)
    position = entry.fields.get(name)
      else return Shape.undeclared(extend_path(entry.name.value, :field(name)))
    field = field.either(Shape.input(inputs, position))
  }

  field
}

// Returns the Shape of the values that are found along `path`.
internal fn Shape.at(self, inputs: Inputs, path: [Step]) -> Shape {
  claim every route: Route, suspect: Text {
    agrees(result.rank(inputs, route, suspect), @rank(inputs, along(path, route), suspect))
  }

  claim every whole: Value, value: Value {
    if @admits(inputs, whole) and value.is_from(whole, path) { result.admits(inputs, value) }
  } by {
    within_is_admitted(inputs, self, value, whole)
  }

  claim every whole: Value {
    if @admits(inputs, whole) { result.size.allows(whole.largest(path)) }
  }

  decreases path.size

  step = path.first() else return self
  part = match step {
    :item => @item()
    :field(name) => @field(inputs, name)
  }

  // allow(deep-input): the path comes from the host, and not from a rule.
  part.at(inputs, path[1..])
}

// Returns a Shape for a value that may have either this Shape or the other.
internal fn Shape.either(take self, other: Shape) -> Shape {
  claim every inputs: Inputs, route: Route, suspect: Text {
    agrees(
      result.rank(inputs, route, suspect),
      max((old self).rank(inputs, route, suspect), other.rank(inputs, route, suspect)),
    )
  }

  claim every inputs: Inputs, value: Value {
    if (old self).admits(inputs, value) or other.admits(inputs, value) {
      result.admits(inputs, value)
    }
  }

  claim terminates
  decreases (@items.depth() + other.items.depth(), 1)

  Shape {
    size: @size.larger(other.size),
    // allow(deep-input): a Shape is as deep as the host's paths and `max_list_nesting` allow.
    items: @items.either(other.items),
    fields: @fields.either(other.fields),
    nesting: max(@nesting, other.nesting),
    records: @records.union(other.records),
  }
}

fn Items.either(self, other: Items) -> Items {
  claim every inputs: Inputs, route: Route, suspect: Text {
    agrees(
      result.rank(inputs, route, suspect),
      max(@rank(inputs, route, suspect), other.rank(inputs, route, suspect)),
    )
  }

  claim every inputs: Inputs, value: Value {
    if @admits(inputs, value) or other.admits(inputs, value) { result.admits(inputs, value) }
  }

  decreases (@depth() + other.depth(), 0)

  match (self, other) {
    (:unlisted(a), :unlisted(b)) => :unlisted(a.either(b))
    // Stopping here keeps a Shape from listing records at each level of a deep list.
    (:unlisted(:undeclared(_)), _) => self
    (_, :unlisted(:undeclared(_))) => other
    (:unlisted(:all(a)), :listed(b)) => :listed(Frozen.of(Shape.uniform(a).either(b.value)))
    (:listed(a), :unlisted(:all(b))) => :listed(Frozen.of(a.either(Shape.uniform(b))))
    (:listed(a), :listed(b)) => :listed(Frozen.of(a.either(b.value)))
  }
}

spec fn Items.depth(self) -> Int {
  claim result >= 0

  if self is :listed(item) { 1 + item.items.depth() } else { 0 }
}

fn Rest.either(self, other: Rest) -> Rest {
  claim every value: Value {
    if @admits(value) or other.admits(value) { result.admits(value) }
  } by {
    if self is :all(:at_most(a)) and other is :all(:at_most(b)) { at_most_more(value, a, b) }
  }

  match (self, other) {
    (:all(a), :all(b)) => :all(a.larger(b))
    (:undeclared(_), _) => self
    (_, :undeclared(_)) => other
  }
}

proof fn within_is_admitted(inputs: Inputs, shape: Shape, value: Value, other: Value) {
  claim if value.is_within(other) and shape.admits(inputs, other) { shape.admits(inputs, value) }

  prove every held in value.parts {
    every original in other.parts {
      if held.value.is_within(original.value)
          and shape.admits_part(inputs, held.step, original.value) {
        shape.admits_part(inputs, held.step, held.value)
      }
    }
  } by {
    if shape.items is :listed(item) {
      within_is_admitted(inputs, item.value, held.value, original.value)
    }

    if shape.items is :unlisted(:all(:at_most(most))) {
      within_at_most(held.value, original.value, most)
    }

    prove every record in shape.records {
      if inputs.admits(inputs.path(record) + [held.step], original.value)
          and held.value.is_within(original.value) {
        inputs.admits(inputs.path(record) + [held.step], held.value)
      }
    } by {
      within_input(inputs, inputs.path(record) + [held.step], held.value, original.value)
    }
  }
}

proof fn within_input(inputs: Inputs, path: [Step], value: Value, other: Value) {
  claim if value.is_within(other) and inputs.admits(path, other) { inputs.admits(path, value) }

  prove every held in value.parts {
    every original in other.parts {
      if held.value.is_within(original.value)
          and inputs.admits(path + [held.step], original.value) {
        inputs.admits(path + [held.step], held.value)
      }
    }
  } by {
    within_input(inputs, path + [held.step], held.value, original.value)
  }
}

internal proof fn scalar_is_admitted(inputs: Inputs, shape: Shape, value: Value) {
  about shape.admits(inputs, value), value.is_scalar()
  claim if value.is_scalar() { shape.admits(inputs, value) }
}
