// What's known about the size of a value, and of every value inside it.
//
// A Shape refers to the host's declared records, and doesn't copy their fields. So choosing between
// two inputs takes no longer if they have thousands of fields.

import ./bound { Bound }
import ./inputs { Inputs, no_fields, undeclared_rank }
import ./path { Step, extend_path }
import ./rank { Route, agrees, along, covers, rank, suspected, unlimited }
import ./value { Value }

// Covers a value's items or its fields all alike, and everything inside them.
type Rest =
  | all(Bound)
  | undeclared(Frozen<Text>)  // They belong to the input at this path, and have no limits.

type Items =
  | listed(Frozen<Shape>)  // It's shared, since each use of a name copies its Shape.
  | unlisted(Rest)

internal type Shape {
  internal readonly size: Bound,
  items: Items,
  fields: Rest,
  // Its fields may also be those of the Inputs' entries at these positions.
  records: Set<Int> = Set(),
  internal readonly nesting: Int = 0,  // How many levels of lists the rule has built.
}

// What a Shape means: whether a value, and everything inside it, is within its limits.
internal spec fn Shape.admits(self, inputs: Inputs, value: Value) -> Bool {
  @size.allows(value.size)
    and every route: Route { covers(@rank(inputs, route, ""), value.most(route)) }
}

internal spec fn Shape.admits_parts(self, inputs: Inputs, whole: Value, step: Step) -> Bool {
  every held in whole.parts { held.step != step or @admits(inputs, held.value) }
}

// The rank of the largest size that may be found along a route.
internal spec fn Shape.rank(self, inputs: Inputs, route: Route, suspect: Text) -> Int {
  claim 0 <= result <= suspected()

  match route {
    :here => rank(@size, suspect)
    :inside(:item, rest) => @items.rank(inputs, rest, suspect)
    :inside(step, rest) =>
      max(@fields.rank(step, rest, suspect), records_rank(@records, inputs, route, suspect))
  }
}

spec fn Items.rank(self, inputs: Inputs, route: Route, suspect: Text) -> Int {
  claim 0 <= result <= suspected()

  match self {
    :listed(item) => item.rank(inputs, route, suspect)
    :unlisted(rest) => rest.rank(:item, route, suspect)
  }
}

spec fn Rest.rank(self, step: Step, route: Route, suspect: Text) -> Int {
  match self {
    :all(bound) => rank(bound, suspect)
    :undeclared(input) => undeclared_rank(input.value, :inside(step, route), suspect)
  }
}

spec fn records_rank(records: Set<Int>, inputs: Inputs, route: Route, suspect: Text) -> Int {
  claim 0 <= result <= suspected()
  claim every record in records { inputs.rank(inputs.path(record), route, suspect) <= result }
  claim result == 0
    or any record in records { inputs.rank(inputs.path(record), route, suspect) == result }

  var most = 0
  for record in records {
    most = max(most, inputs.rank(inputs.path(record), route, suspect))
  }

  most
}

// Nothing in the value, at any depth, is larger than `bound`.
internal fn Shape.uniform(bound: Bound) -> Shape {
  claim every inputs: Inputs, route: Route, suspect: Text {
    result.rank(inputs, route, suspect) == rank(bound, suspect)
  }

  claim every inputs: Inputs, value: Value, most: Int {
    if bound.allows(most) and value.is_at_most(most) { result.admits(inputs, value) }
  }

  Shape { size: bound, items: :unlisted(:all(bound)), fields: :all(bound) }
}

// The value is the input at `input`, and nothing is known about it.
internal fn Shape.undeclared(take input: Text) -> Shape {
  claim every inputs: Inputs, route: Route, suspect: Text {
    result.rank(inputs, route, suspect) == undeclared_rank(old input, route, suspect)
  }

  name = Frozen.of(input)
  Shape {
    size: :unbounded(name.value),
    items: :unlisted(:undeclared(name)),
    fields: :undeclared(name),
  }
}

// The rank of the largest limit along a route, in any of the inputs at `positions`.
spec fn inputs_rank(inputs: Inputs, positions: [Int], route: Route, suspect: Text) -> Int {
  claim 0 <= result <= suspected()
  claim every at in positions { inputs.rank(inputs.path(at), route, suspect) <= result }
  claim result == 0
    or any at in positions { inputs.rank(inputs.path(at), route, suspect) == result }

  last = positions.last() else return 0
  max(
    inputs_rank(inputs, positions[..positions.size - 1], route, suspect),
    inputs.rank(inputs.path(last), route, suspect),
  )
}

// The value is any of the inputs whose entries are at `positions`. They're joined a level at a
// time, which is much quicker than making a Shape for each.
internal fn Shape.input(inputs: Inputs, positions: [Int]) -> Shape {
  claim every route: Route, suspect: Text {
    agrees(result.rank(inputs, route, suspect), inputs_rank(inputs, positions, route, suspect))
  }

  claim terminates

  // Each entry comes after the one that leads to it.
  decreases (inputs.entries.size - (positions.first() else inputs.entries.size), 1)

  if positions.is_empty() { return Shape.uniform(:at_most(0)) }

  size = largest_size(inputs, positions)
  items = Items.input(inputs, positions)
  if positions.first_where(at => inputs.entry(at).fields.is_empty()) is some(bare) {
    shape = Shape { size, items, fields: :undeclared(inputs.entry(bare).name) }

    // A field that one of the inputs doesn't declare has no limit, whatever the others say.
    prove every field: Text, route: Route, suspect: Text {
      agrees(
        shape.rank(inputs, :inside(:field(field), route), suspect),
        inputs_rank(inputs, positions, :inside(:field(field), route), suspect),
      )
    } by {
      no_fields(inputs, bare, field, route, suspect)
    }

    // The items agree too, so every route that goes inside the value does.
    prove every step: Step, route: Route, suspect: Text {
      agrees(
        shape.rank(inputs, :inside(step, route), suspect),
        inputs_rank(inputs, positions, :inside(step, route), suspect),
      )
    } by {
      cases step
    }

    prove every route: Route, suspect: Text {
      agrees(shape.rank(inputs, route, suspect), inputs_rank(inputs, positions, route, suspect))
    } by {
      if route is :inside(step, rest) {
        prove agrees(
          shape.rank(inputs, :inside(step, rest), suspect),
          inputs_rank(inputs, positions, :inside(step, rest), suspect),
        )
      } else {
        // That leaves its own size.
        prove agrees(rank(shape.size, suspect), inputs_rank(inputs, positions, :here, suspect))
      }
    }

    return shape
  }

  records = Set.of(positions)
  prove every route: Route, suspect: Text {
    records_rank(records, inputs, route, suspect) == inputs_rank(inputs, positions, route, suspect)
  }

  Shape { size, items, fields: :all(:at_most(0)), records }
}

fn largest_size(inputs: Inputs, positions: [Int]) -> Bound {
  claim every suspect: Text {
    agrees(rank(result, suspect), inputs_rank(inputs, positions, :here, suspect))
  }

  var size: Bound = :at_most(0)
  for i, at in positions {
    invariant every suspect: Text {
      agrees(rank(size, suspect), inputs_rank(inputs, positions[..i], :here, suspect))
    }

    size = size.larger(inputs.entry(at).size())
  }

  size
}

fn Items.input(inputs: Inputs, positions: [Int]) -> Items {
  require not positions.is_empty()
  claim every route: Route, suspect: Text {
    agrees(
      result.rank(inputs, route, suspect),
      inputs_rank(inputs, positions, :inside(:item, route), suspect),
    )
  }

  claim terminates
  decreases (inputs.entries.size - positions[0], 0)

  var items = List<Int>()
  for i, at in positions {
    invariant items.size == i
    invariant if i > 0 { items[0] > positions[0] }
    invariant every j in 0..i { inputs.path(items[j]) == inputs.path(positions[j]) + [:item] }

    entry = inputs.entry(at)
    items.push(entry.item else return :unlisted(:undeclared(entry.name)))
  }

  prove every route: Route, suspect: Text {
    inputs_rank(inputs, items, route, suspect)
      == inputs_rank(inputs, positions, :inside(:item, route), suspect)
  }

  // allow(deep-input): it goes as deep as the host's paths, whatever the rule is.
  :listed(Frozen.of(Shape.input(inputs, items)))
}

internal fn Shape.list(size: Bound, item: Shape) -> Shape {
  claim result.size == size
  claim every inputs: Inputs, step: Step, route: Route, suspect: Text {
    result.rank(inputs, :inside(step, route), suspect)
      == if step is :item { item.rank(inputs, route, suspect) } else { 0 }
  }

  claim every inputs: Inputs, value: Value {
    if size.allows(value.size)
        and every held in value.parts { held.step is :item and item.admits(inputs, held.value) } {
      result.admits(inputs, value)
    }
  }

  Shape {
    size,
    items: :listed(Frozen.of(item)),
    fields: :all(:at_most(0)),
    nesting: item.nesting + 1,
  }
}

fn Rest.shape(self, step: Step) -> Shape {
  match self {
    :all(bound) => Shape.uniform(bound)
    :undeclared(input) => Shape.undeclared(extend_path(input.value, step))
  }
}

internal fn Shape.item(self) -> Shape {
  claim every inputs: Inputs, route: Route, suspect: Text {
    result.rank(inputs, route, suspect) == @rank(inputs, :inside(:item, route), suspect)
  }

  claim every inputs: Inputs, whole: Value {
    if @admits(inputs, whole) { result.admits_parts(inputs, whole, :item) }
  } by {
    parts_are_admitted(inputs, self, result, whole, :item)
  }

  item = match @items {
    :listed(shape) => shape.value
    :unlisted(rest) => rest.shape(:item)
  }

  Shape { ..item, nesting: max(@nesting - 1, 0) }
}

internal fn Shape.field(self, inputs: Inputs, name: Str) -> Shape {
  claim every route: Route, suspect: Text {
    agrees(
      result.rank(inputs, route, suspect),
      @rank(inputs, :inside(:field(name), route), suspect),
    )
  }

  claim every whole: Value {
    if @admits(inputs, whole) { result.admits_parts(inputs, whole, :field(name)) }
  } by {
    parts_are_admitted(inputs, self, result, whole, :field(name))
  }

  :all(bound) = @fields else return @fields.shape(:field(name))
  var positions = List<Int>()
  for record in @records {
    invariant every done in @records {
      _rest.has(done)
        or any at in positions { inputs.path(at) == inputs.path(done) + [:field(name)] }
    }

    invariant every at in positions {
      any done in @records { inputs.path(at) == inputs.path(done) + [:field(name)] }
    }

    entry = inputs.entry(record)
    position = entry.fields.get(name)
      else return Shape.undeclared(extend_path(entry.name.value, :field(name)))
    positions.push(position)
  }

  prove every route: Route, suspect: Text {
    inputs_rank(inputs, positions, route, suspect)
      == records_rank(@records, inputs, :inside(:field(name), route), suspect)
  }

  Shape.uniform(bound).either(Shape.input(inputs, positions))
}

// Returns the Shape of the values that are found along `path`.
internal fn Shape.at(self, inputs: Inputs, path: [Step]) -> Shape {
  claim every route: Route, suspect: Text {
    agrees(result.rank(inputs, route, suspect), @rank(inputs, along(path, route), suspect))
  }

  claim every whole: Value, value: Value {
    if @admits(inputs, whole) and value.is_from(whole, path) { result.admits(inputs, value) }
  }

  claim every whole: Value {
    if @admits(inputs, whole) { result.size.allows(whole.largest(path)) }
  }

  decreases path.size

  step = path.first() else return self
  part = match step {
    :item => @item()
    :field(name) => @field(inputs, name)
  }

  // allow(deep-input): the path comes from the host, and not from a rule.
  part.at(inputs, path[1..])
}

// Returns a Shape for a value that may have either this Shape or the other.
internal fn Shape.either(take self, other: Shape) -> Shape {
  claim every inputs: Inputs, route: Route, suspect: Text {
    agrees(
      result.rank(inputs, route, suspect),
      max((old self).rank(inputs, route, suspect), other.rank(inputs, route, suspect)),
    )
  }

  claim every inputs: Inputs, value: Value {
    if (old self).admits(inputs, value) or other.admits(inputs, value) {
      result.admits(inputs, value)
    }
  }

  claim terminates
  decreases (@items.depth() + other.items.depth(), 1)

  Shape {
    size: @size.larger(other.size),
    // allow(deep-input): a Shape is as deep as the host's paths and `max_list_nesting` allow.
    items: @items.either(other.items),
    fields: @fields.either(other.fields),
    nesting: max(@nesting, other.nesting),
    records: @records.union(other.records),
  }
}

// It takes `self`, so that joining a long list's items doesn't copy all that's joined so far.
fn Items.either(take self, other: Items) -> Items {
  claim every inputs: Inputs, route: Route, suspect: Text {
    agrees(
      result.rank(inputs, route, suspect),
      max((old self).rank(inputs, route, suspect), other.rank(inputs, route, suspect)),
    )
  }

  decreases (@depth() + other.depth(), 0)

  match take self {
    :unlisted(a) => match (a, other) {
      (_, :unlisted(b)) => :unlisted(a.either(b))
      // Stopping here keeps a Shape from listing records at each level of a deep list.
      (:undeclared(_), _) => :unlisted(a)
      (:all(bound), :listed(b)) => :listed(Frozen.of(Shape.uniform(bound).either(b.value)))
    }
    :listed(a) => match other {
      :unlisted(:undeclared(_)) => other
      :unlisted(:all(bound)) => :listed(Frozen.of(a.into_owned().either(Shape.uniform(bound))))
      :listed(b) => :listed(Frozen.of(a.into_owned().either(b.value)))
    }
  }
}

spec fn Items.depth(self) -> Int {
  claim result >= 0

  if self is :listed(item) { 1 + item.items.depth() } else { 0 }
}

fn Rest.either(self, other: Rest) -> Rest {
  match (self, other) {
    (:all(a), :all(b)) => :all(a.larger(b))
    (:undeclared(_), _) => self
    (_, :undeclared(_)) => other
  }
}

proof fn parts_are_admitted(inputs: Inputs, shape: Shape, part: Shape, whole: Value, step: Step) {
  require shape.admits(inputs, whole)
  require every route: Route {
    agrees(part.rank(inputs, route, ""), shape.rank(inputs, :inside(step, route), ""))
  }

  claim part.admits_parts(inputs, whole, step)

  prove covers(part.rank(inputs, :here, ""), whole.most(:inside(step, :here)))
}

internal proof fn scalar_is_admitted(inputs: Inputs, shape: Shape, value: Value) {
  about shape.admits(inputs, value), value.is_scalar()
  claim if value.is_scalar() { shape.admits(inputs, value) }
}
