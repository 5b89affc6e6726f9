// The Shape of a rule's result, together with the declarations that it refers to.

import ./bound { Bound, Measure }
import ./inputs { Inputs }
import ./path { Step }
import ./rank { Route, agrees, along, rank }
import ./shape { Shape }
import ./value { Value }

pub type OutputShape {
  pub readonly size: Bound,
  pub readonly total: Bound,
  pub readonly magnitude: Bound,
  shape: Shape,
  inputs: Inputs,
}
  claim @size == @shape.size() and @total == @shape.total() and @magnitude == @shape.magnitude()

internal spec fn OutputShape.admits(self, value: Value) -> Bool { @shape.admits(@inputs, value) }

internal spec fn OutputShape.rank(self, measure: Measure, route: Route, suspect: Bound) -> Int {
  @shape.rank(@inputs, measure, route, suspect)
}

internal fn OutputShape.new(take inputs: Inputs, take shape: Shape) -> OutputShape {
  OutputShape {
    size: shape.size(),
    total: shape.total(),
    magnitude: shape.magnitude(),
    shape,
    inputs,
  }
}

// Returns the shape of the value's items, or of one of its fields.
pub fn OutputShape.part(self, step: Step) -> OutputShape { @at([step]) }

// Returns the shape of the values that are found along `path`.
pub fn OutputShape.at(self, path: [Step]) -> OutputShape {
  claim every whole: Value {
    if @admits(whole) {
      result.size.allows(whole.largest(path))
        and result.total.allows(whole.most(:total, along(path, :here)))
        and result.magnitude.allows(whole.most(:magnitude, along(path, :here)))
    }
  }

  claim every suspect: Bound {
    agrees(rank(result.size, suspect), @rank(:size, along(path, :here), suspect))
      and agrees(rank(result.total, suspect), @rank(:total, along(path, :here), suspect))
      and agrees(rank(result.magnitude, suspect), @rank(:magnitude, along(path, :here), suspect))
  }

  OutputShape.new(@inputs, @shape.at(@inputs, path))
}
