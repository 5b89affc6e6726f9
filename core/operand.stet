// What's known about a value that's passed to an operation or given a name, from above and from
// below.

import ./bound { Count }
import ./envelope { Envelope }
import ./expr { Literal }
import ./inputs { Inputs }
import ./value { Value }

// The least that a value's size and magnitude can be, which is all that a difference may take off.
// Only a written value, or a name that `let` gives one, has more than 0. Any other may be empty,
// cut down or an error.
internal data Floor { size: Count = 0, magnitude: Count = 0 }

internal fn Floor.of(literal: Literal) -> Floor {
  if literal is :text(text) {
    Floor { size: text.size }
  } else {
    Floor { magnitude: literal.least_magnitude() }
  }
}

internal spec fn Floor.is_under(self, value: Value) -> Bool {
  @size <= value.measured(:size) and @magnitude <= value.measured(:magnitude)
}

// The Floor is kept out of the Envelope, which also covers anything that's cut down from the value.
internal data Operand { envelope: Envelope, floor: Floor = Floor {} }

internal spec fn Operand.admits(self, inputs: Inputs, value: Value) -> Bool {
  @envelope.admits(inputs, value) and @floor.is_under(value)
}
