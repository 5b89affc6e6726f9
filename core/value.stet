// The values that a rule works on, as the proofs see them. None of this runs.

import ./bound { Bound }
import ./path { Step }

// All that matters about a value is its size, and the items and fields that it holds. A size here
// is a whole number with no upper limit.
internal spec data Value { size: Int, parts: List<Held> }
internal spec data Held { step: Step, value: Value }

// Such as a number, a boolean, a null or an error.
internal spec fn Value.is_scalar(self) -> Bool { @size == 0 and @parts.size == 0 }

// Whether it has a size of at most `most`, and holds only items.
internal spec fn Value.is_list(self, most: Int) -> Bool {
  @size <= most and every held in @parts { held.step is :item }
}

// Whether nothing in it, at any depth, is larger than `most`.
internal spec fn Value.is_at_most(self, most: Int) -> Bool {
  @size <= most and every held in @parts { held.value.is_at_most(most) }
}

internal spec fn Value.is_under(self, bound: Bound) -> Bool {
  if bound is :at_most(most) { @is_at_most(most) } else { true }
}

// Whether it's the other value, perhaps cut down or in another order.
internal spec fn Value.is_within(self, other: Value) -> Bool {
  @size <= other.size and every held in @parts {
    any original in other.parts {
      held.step == original.step and held.value.is_within(original.value)
    }
  }
}

// Whether it's within one of the values along `path` inside `whole`.
internal spec fn Value.is_from(self, whole: Value, path: [Step]) -> Bool {
  decreases path.size

  step = path.first() else return @is_within(whole)
  any held in whole.parts { held.step == step and @is_from(held.value, path[1..]) }
}

// The size of the largest value along a path, or 0 if there's none.
internal spec fn Value.largest(self, path: [Step]) -> Int {
  claim result >= 0
  decreases path.size

  step = path.first() else return max(@size, 0)
  highest(@parts.map(held => if held.step == step { held.value.largest(path[1..]) } else { 0 }))
}

internal spec fn highest(sizes: [Int]) -> Int {
  claim result >= 0 and every size in sizes { size <= result }
  claim result == 0 or any size in sizes { size == result }

  last = sizes.last() else return 0
  max(highest(sizes[..sizes.size - 1]), last)
}

internal proof fn at_most_more(value: Value, less: Int, more: Int) {
  claim if less <= more and value.is_at_most(less) { value.is_at_most(more) }

  prove every held in value.parts {
    if less <= more and held.value.is_at_most(less) { held.value.is_at_most(more) }
  } by {
    at_most_more(held.value, less, more)
  }
}

internal proof fn within_at_most(value: Value, other: Value, most: Int) {
  claim if value.is_within(other) and other.is_at_most(most) { value.is_at_most(most) }

  prove every held in value.parts {
    every original in other.parts {
      if held.value.is_within(original.value) and original.value.is_at_most(most) {
        held.value.is_at_most(most)
      }
    }
  } by {
    within_at_most(held.value, original.value, most)
  }
}
