// What's known about a value that a rule works on.

import ./bound { Bound }
import ./extent { Extent }
import ./inputs { Inputs }
import ./path { Step }
import ./rank { Route, agrees, along, covers, nobody, rank }
import ./value { Value }

internal type Shape {
  sizes: Extent,
  internal readonly nesting: Int = 0,  // How many levels of lists the rule has built.
}

internal fn Shape.size(self) -> Bound { @sizes.bound }

// What a Shape means: whether a value, and everything inside it, is within its limits.
internal spec fn Shape.admits(self, inputs: Inputs, value: Value) -> Bool {
  @size().allows(value.size)
    and every route: Route { covers(@rank(inputs, route, nobody), value.most(route)) }
}

internal spec fn Shape.admits_parts(self, inputs: Inputs, whole: Value, step: Step) -> Bool {
  every held in whole.parts { held.step != step or @admits(inputs, held.value) }
}

// The rank of the largest size that may be found along a route.
internal spec fn Shape.rank(self, inputs: Inputs, route: Route, suspect: Bound) -> Int {
  @sizes.rank(inputs, :size, route, suspect)
}

// Nothing in the value, at any depth, is larger than `bound`.
internal fn Shape.uniform(bound: Bound) -> Shape {
  claim every inputs: Inputs, route: Route, suspect: Bound {
    result.rank(inputs, route, suspect) == rank(bound, suspect)
  }

  claim every inputs: Inputs, value: Value, most: Int {
    if bound.allows(most) and value.is_at_most(most) { result.admits(inputs, value) }
  }

  Shape { sizes: Extent.uniform(bound) }
}

// Returns the Shape of the input called `name`, if there is one.
internal fn Shape.input(inputs: Inputs, name: Str) -> Shape? {
  claim if result is some(shape) {
    every route: Route, suspect: Bound {
      agrees(shape.rank(inputs, route, suspect), inputs.rank(:size, [:field(name)], route, suspect))
    }
  }

  claim if result is some(shape) {
    every value: Value {
      if inputs.admits([:field(name)], value) { shape.admits(inputs, value) }
    }
  }

  if not inputs.has(name) { return none }
  Shape { sizes: Extent.named(inputs, :size, name) }
}

internal fn Shape.list(size: Bound, item: Shape) -> Shape {
  claim result.size() == size
  claim every inputs: Inputs, step: Step, route: Route, suspect: Bound {
    result.rank(inputs, :inside(step, route), suspect)
      == if step is :item { item.rank(inputs, route, suspect) } else { 0 }
  }

  claim every inputs: Inputs, value: Value {
    if size.allows(value.size)
        and every held in value.parts { held.step is :item and item.admits(inputs, held.value) } {
      result.admits(inputs, value)
    }
  }

  Shape { sizes: Extent.list(size, item.sizes), nesting: item.nesting + 1 }
}

internal fn Shape.item(self) -> Shape {
  claim every inputs: Inputs, route: Route, suspect: Bound {
    result.rank(inputs, route, suspect) == @rank(inputs, :inside(:item, route), suspect)
  }

  claim every inputs: Inputs, whole: Value {
    if @admits(inputs, whole) { result.admits_parts(inputs, whole, :item) }
  } by {
    parts_are_admitted(inputs, self, result, whole, :item)
  }

  Shape { sizes: @sizes.item(), nesting: max(@nesting - 1, 0) }
}

internal fn Shape.field(self, inputs: Inputs, name: Str) -> Shape {
  claim every route: Route, suspect: Bound {
    agrees(
      result.rank(inputs, route, suspect),
      @rank(inputs, :inside(:field(name), route), suspect),
    )
  }

  claim every whole: Value {
    if @admits(inputs, whole) { result.admits_parts(inputs, whole, :field(name)) }
  } by {
    parts_are_admitted(inputs, self, result, whole, :field(name))
  }

  Shape { sizes: @sizes.field(inputs, :size, name) }
}

// Returns the Shape of the values that are found along `path`.
internal fn Shape.at(self, inputs: Inputs, path: [Step]) -> Shape {
  claim every route: Route, suspect: Bound {
    agrees(result.rank(inputs, route, suspect), @rank(inputs, along(path, route), suspect))
  }

  claim every whole: Value, value: Value {
    if @admits(inputs, whole) and value.is_from(whole, path) { result.admits(inputs, value) }
  }

  claim every whole: Value {
    if @admits(inputs, whole) { result.size().allows(whole.largest(path)) }
  }

  decreases path.size

  step = path.first() else return self
  part = match step {
    :item => @item()
    :field(name) => @field(inputs, name)
  }

  // allow(deep-input): the path comes from the host, and not from a rule.
  part.at(inputs, path[1..])
}

// Returns a Shape for a value that may have either this Shape or the other.
internal fn Shape.either(take self, other: Shape) -> Shape {
  claim every inputs: Inputs, route: Route, suspect: Bound {
    agrees(
      result.rank(inputs, route, suspect),
      max((old self).rank(inputs, route, suspect), other.rank(inputs, route, suspect)),
    )
  }

  claim every inputs: Inputs, value: Value {
    if (old self).admits(inputs, value) or other.admits(inputs, value) {
      result.admits(inputs, value)
    }
  }

  Shape { nesting: max(@nesting, other.nesting), sizes: @sizes.either(other.sizes) }
}

proof fn parts_are_admitted(inputs: Inputs, shape: Shape, part: Shape, whole: Value, step: Step) {
  require shape.admits(inputs, whole)
  require every route: Route {
    agrees(part.rank(inputs, route, nobody), shape.rank(inputs, :inside(step, route), nobody))
  }

  claim part.admits_parts(inputs, whole, step)

  prove covers(part.rank(inputs, :here, nobody), whole.most(:inside(step, :here)))
}

internal proof fn scalar_is_admitted(inputs: Inputs, shape: Shape, value: Value) {
  about shape.admits(inputs, value), value.is_scalar()
  claim if value.is_scalar() { shape.admits(inputs, value) }
}
