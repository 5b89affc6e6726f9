// The bounds on a rule's result, as a host sees them: its Envelope, together with the declarations
// that the Envelope refers to.

import ./bound { Bound, Measure }
import ./envelope { Envelope }
import ./inputs { Inputs }
import ./path { Step }
import ./rank { Route, agrees, along, rank }
import ./value { Value }

pub type Shape {
  pub readonly size: Bound,
  pub readonly total: Bound,
  pub readonly magnitude: Bound,
  envelope: Envelope,
  inputs: Inputs,
}
  claim @size == @envelope.size()
    and @total == @envelope.total()
    and @magnitude == @envelope.magnitude()

internal spec fn Shape.admits(self, value: Value) -> Bool { @envelope.admits(@inputs, value) }

internal spec fn Shape.rank(self, measure: Measure, route: Route, suspect: Bound) -> Int {
  @envelope.rank(@inputs, measure, route, suspect)
}

internal fn Shape.new(take inputs: Inputs, take envelope: Envelope) -> Shape {
  Shape {
    size: envelope.size(),
    total: envelope.total(),
    magnitude: envelope.magnitude(),
    envelope,
    inputs,
  }
}

// Returns the shape of the value's items, or of one of its fields.
pub fn Shape.part(self, step: Step) -> Shape { @at([step]) }

// Returns the shape of the values that are found along `path`.
pub fn Shape.at(self, path: [Step]) -> Shape {
  claim every whole: Value {
    if @admits(whole) {
      result.size.allows(whole.largest(path))
        and result.total.allows(whole.most(:total, along(path, :here)))
        and result.magnitude.allows(whole.most(:magnitude, along(path, :here)))
    }
  }

  claim every suspect: Bound {
    agrees(rank(result.size, suspect), @rank(:size, along(path, :here), suspect))
      and agrees(rank(result.total, suspect), @rank(:total, along(path, :here), suspect))
      and agrees(rank(result.magnitude, suspect), @rank(:magnitude, along(path, :here), suspect))
  }

  Shape.new(@inputs, @envelope.at(@inputs, path))
}
