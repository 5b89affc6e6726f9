// Bounds a value that a rule works on, and every value inside it, by all three measures.

import ./bound { Bound, Measure, list_total }
import ./extent { Extent }
import ./inputs { Inputs, input_is_covered }
import ./path { Step }
import ./rank {
  Route, agrees, along, covers, least, list_rule, nobody, rank, suspected, too_large,
  total_if_at_most,
}
import ./value { Value, list_rule_holds }

internal type Envelope {
  sizes: Extent,
  totals: Extent,
  magnitudes: Extent,
  internal readonly nesting: Int = 0,  // How many levels of lists the rule has built.
}

internal fn Envelope.size(self) -> Bound { @sizes.bound }
internal fn Envelope.total(self) -> Bound { @totals.bound }
internal fn Envelope.magnitude(self) -> Bound { @magnitudes.bound }

// What an Envelope means: whether a value, and everything inside it, is within its limits.
internal spec fn Envelope.admits(self, inputs: Inputs, value: Value) -> Bool {
  @size().allows(value.size)
    and @total().allows(value.total())
    and @magnitude().allows(value.magnitude)
    and every measure: Measure, route: Route {
      covers(@rank(inputs, measure, route, nobody), value.most(measure, route))
    }
}

internal spec fn Envelope.admits_parts(self, inputs: Inputs, whole: Value, step: Step) -> Bool {
  every held in whole.parts { held.step != step or @admits(inputs, held.value) }
}

internal spec fn Envelope.admits_items(self, inputs: Inputs, list: Value) -> Bool {
  list.is_list(list.size) and every held in list.parts { @admits(inputs, held.value) }
}

// The rank of the largest size, total or magnitude that may be found along a route.
internal spec fn Envelope.rank(
  self,
  inputs: Inputs,
  measure: Measure,
  route: Route,
  suspect: Bound,
) -> Int {
  claim 0 <= result <= suspected()

  match measure {
    :size => @sizes.rank(inputs, :size, route, suspect)
    :total => @totals.rank(inputs, :total, route, suspect)
    :magnitude => @magnitudes.rank(inputs, :magnitude, route, suspect)
  }
}

const nothing: Bound = :at_most(0)

// Nothing in the value, at any depth, has a size over `size`. It may nest to any depth, and be or
// hold any number.
internal fn Envelope.uniform(size: Bound) -> Envelope {
  claim every inputs: Inputs, measure: Measure, route: Route, suspect: Bound {
    result.rank(inputs, measure, route, suspect) == match measure {
      :size => rank(size, suspect)
      :total => total_if_at_most(rank(size, suspect))
      :magnitude => too_large()
    }
  }

  claim every inputs: Inputs, value: Value, most: Int {
    if size.allows(most) and value.is_at_most(most) { result.admits(inputs, value) }
  } by {
    if size.allows(most) and value.is_at_most(most) { ranks_admit(inputs, result, value) }
  }

  total: Bound = if size is :at_most(0) { nothing } else { :too_large }
  Envelope {
    sizes: Extent.uniform(size),
    totals: Extent.uniform(total),
    magnitudes: Extent.uniform(:too_large),
  }
}

// The value has no size, and holds nothing. If it's a number, it's within `magnitude`.
internal fn Envelope.scalar(magnitude: Bound) -> Envelope {
  claim every inputs: Inputs, measure: Measure, route: Route, suspect: Bound {
    result.rank(inputs, measure, route, suspect)
      == if measure is :magnitude and route is :here { rank(magnitude, suspect) } else { 0 }
  }

  claim every inputs: Inputs, value: Value {
    if value.is_scalar() and magnitude.allows(value.magnitude) { result.admits(inputs, value) }
  }

  Envelope {
    sizes: Extent.uniform(nothing),
    totals: Extent.uniform(nothing),
    magnitudes: Extent.around(magnitude, nothing),
  }
}

// The value holds nothing. A rule may still ask for a part of it, which is given `part_size`.
//
// There's no such part, so any size is a true bound. A `:text` output gives 0. A written text gives
// its own size, so `"abc".x` has size 3. That's looser than it needs to be, but hosts' estimates
// and offered limits depend on it.
internal fn Envelope.text(size: Bound, part_size: Bound) -> Envelope {
  claim every inputs: Inputs, measure: Measure, route: Route, suspect: Bound {
    result.rank(inputs, measure, route, suspect)
      == if measure is :magnitude {
        0
      } else if route is :here {
        rank(size, suspect)
      } else if measure is :size {
        rank(part_size, suspect)
      } else {
        0
      }
  }

  claim every inputs: Inputs, value: Value, most: Int {
    if size.allows(most) and value.is_text(most) { result.admits(inputs, value) }
  }

  Envelope {
    sizes: Extent.around(size, part_size),
    totals: Extent.around(size, nothing),
    magnitudes: Extent.uniform(nothing),
  }
}

// Returns the Envelope of the input called `name`, if there is one.
internal fn Envelope.input(inputs: Inputs, name: Str) -> Envelope? {
  claim if result is some(envelope) {
    every measure: Measure, route: Route, suspect: Bound {
      agrees(
        envelope.rank(inputs, measure, route, suspect),
        inputs.rank(measure, [:field(name)], route, suspect),
      )
    }
  }

  claim every value: Value {
    if result is some(envelope) and inputs.admits([:field(name)], value) {
      envelope.admits(inputs, value)
    }
  } by {
    if result is some(envelope) and inputs.admits([:field(name)], value) {
      input_is_covered(inputs, name, value)
      ranks_admit(inputs, envelope, value)
    }
  }

  if not inputs.has(name) { return none }
  Envelope {
    sizes: Extent.named(inputs, :size, name),
    totals: Extent.named(inputs, :total, name),
    magnitudes: Extent.named(inputs, :magnitude, name),
  }
}

internal fn Envelope.list(size: Bound, total: Bound, take item: Envelope) -> Envelope {
  claim every inputs: Inputs, measure: Measure, route: Route, suspect: Bound {
    result.rank(inputs, measure, route, suspect) == match route {
      :here if measure is :magnitude => 0
      :here => rank(if measure is :size { size } else { total }, suspect)
      :inside(:item, rest) => (old item).rank(inputs, measure, rest, suspect)
      :inside(:field(_), _) => 0
    }
  }

  claim every inputs: Inputs, value: Value {
    if size.allows(value.size)
        and total.allows(value.total())
        and (old item).admits_items(inputs, value) {
      result.admits(inputs, value)
    }
  }

  Envelope {
    nesting: item.nesting + 1,
    sizes: Extent.list(size, item.sizes),
    totals: Extent.list(total, item.totals),
    magnitudes: Extent.list(nothing, item.magnitudes),
  }
}

// Bounds the total of a list whose items have this Envelope, by the list rule.
internal fn Envelope.total_of_list(self, size: Bound) -> Bound {
  claim every inputs: Inputs, value: Value {
    if size.allows(value.size) and @admits_items(inputs, value) { result.allows(value.total()) }
  } by {
    if size.allows(value.size) and @admits_items(inputs, value) {
      list_rule_holds(value, rank(size, nobody), rank(@total(), nobody))
    }
  }

  list_total(size, @total())
}

// Returns the Envelope of a list of at most `size` of this value's items, none repeated.
internal fn Envelope.some_items(self, inputs: Inputs, size: Bound) -> Envelope {
  claim every measure: Measure, route: Route, suspect: Bound {
    agrees(result.rank(inputs, measure, route, suspect), match (route, measure) {
      (:here, :size) => rank(size, suspect)
      (:here, :total) => least(
        list_rule(rank(size, suspect), @rank(inputs, :total, :inside(:item, :here), suspect)),
        @rank(inputs, :total, :here, suspect),
      )
      (:here, :magnitude) | (:inside(:field(_), _), _) => 0
      (:inside(:item, _), _) => @rank(inputs, measure, route, suspect)
    })
  }

  claim every source: Value, value: Value {
    if @admits(inputs, source)
        and value.is_within(source)
        and value.is_list(value.size)
        and size.allows(value.size) {
      result.admits(inputs, value)
    }
  } by {
    within_is_admitted(inputs, self, value, source)
  }

  item = @item(inputs)
  Envelope.list(size, item.total_of_list(size).smaller(@total()), item)
}

internal fn Envelope.item(self, inputs: Inputs) -> Envelope {
  claim every measure: Measure, route: Route, suspect: Bound {
    agrees(
      result.rank(inputs, measure, route, suspect),
      @rank(inputs, measure, :inside(:item, route), suspect),
    )
  }

  claim every whole: Value {
    if @admits(inputs, whole) { result.admits_parts(inputs, whole, :item) }
  } by {
    parts_are_admitted(inputs, self, result, whole, :item)
  }

  Envelope {
    sizes: @sizes.item(inputs, :size),
    totals: @totals.item(inputs, :total),
    magnitudes: @magnitudes.item(inputs, :magnitude),
    nesting: max(@nesting - 1, 0),
  }
}

internal fn Envelope.field(self, inputs: Inputs, name: Str) -> Envelope {
  claim every measure: Measure, route: Route, suspect: Bound {
    agrees(
      result.rank(inputs, measure, route, suspect),
      @rank(inputs, measure, :inside(:field(name), route), suspect),
    )
  }

  claim every whole: Value {
    if @admits(inputs, whole) { result.admits_parts(inputs, whole, :field(name)) }
  } by {
    parts_are_admitted(inputs, self, result, whole, :field(name))
  }

  Envelope {
    sizes: @sizes.field(inputs, :size, name),
    totals: @totals.field(inputs, :total, name),
    magnitudes: @magnitudes.field(inputs, :magnitude, name),
  }
}

// Returns the Envelope of the values that are found along `path`.
internal fn Envelope.at(self, inputs: Inputs, path: [Step]) -> Envelope {
  claim every measure: Measure, route: Route, suspect: Bound {
    agrees(
      result.rank(inputs, measure, route, suspect),
      @rank(inputs, measure, along(path, route), suspect),
    )
  }

  claim every whole: Value, value: Value {
    if @admits(inputs, whole) and value.is_from(whole, path) { result.admits(inputs, value) }
  } by {
    within_is_admitted(inputs, self, value, whole)
  }

  claim every whole: Value {
    if @admits(inputs, whole) {
      result.size().allows(whole.largest(path))
        and result.total().allows(whole.most(:total, along(path, :here)))
        and result.magnitude().allows(whole.most(:magnitude, along(path, :here)))
    }
  }

  decreases path.size

  step = path.first() else return self
  part = match step {
    :item => @item(inputs)
    :field(name) => @field(inputs, name)
  }

  // allow(deep-input): the path comes from the host, and not from a rule.
  part.at(inputs, path[1..])
}

// Returns an Envelope for a value that may have either this Envelope or the other.
internal fn Envelope.either(take self, inputs: Inputs, other: Envelope) -> Envelope {
  claim every measure: Measure, route: Route, suspect: Bound {
    agrees(
      result.rank(inputs, measure, route, suspect),
      max(
        (old self).rank(inputs, measure, route, suspect),
        other.rank(inputs, measure, route, suspect),
      ),
    )
  }

  claim every value: Value {
    if (old self).admits(inputs, value) or other.admits(inputs, value) {
      result.admits(inputs, value)
    }
  }

  var joined = self
  joined.nesting = max(joined.nesting, other.nesting)
  joined.sizes.widen(inputs, :size, other.sizes)
  joined.totals.widen(inputs, :total, other.totals)
  joined.magnitudes.widen(inputs, :magnitude, other.magnitudes)
  joined
}

proof fn parts_are_admitted(
  inputs: Inputs,
  envelope: Envelope,
  part: Envelope,
  whole: Value,
  step: Step,
) {
  require envelope.admits(inputs, whole)
  require every measure: Measure, route: Route {
    agrees(
      part.rank(inputs, measure, route, nobody),
      envelope.rank(inputs, measure, :inside(step, route), nobody),
    )
  }

  claim part.admits_parts(inputs, whole, step)

  prove every held in whole.parts {
    if held.step == step { part.admits(inputs, held.value) }
  } by {
    prove every measure: Measure, route: Route {
      covers(part.rank(inputs, measure, route, nobody), held.value.most(measure, route))
    } by {
      prove held.value.most(measure, route) <= whole.most(measure, :inside(step, route))
    }

    ranks_admit(inputs, part, held.value)
  }
}

internal proof fn blank_is_admitted(inputs: Inputs, envelope: Envelope, value: Value) {
  about envelope.admits(inputs, value), value.is_blank()
  claim if value.is_blank() { envelope.admits(inputs, value) }
}

proof fn ranks_admit(inputs: Inputs, envelope: Envelope, value: Value) {
  require every measure: Measure, route: Route {
    covers(envelope.rank(inputs, measure, route, nobody), value.most(measure, route))
  }

  claim envelope.admits(inputs, value)

  prove covers(envelope.rank(inputs, :size, :here, nobody), value.most(:size, :here))
}

internal proof fn within_is_admitted(
  inputs: Inputs,
  envelope: Envelope,
  value: Value,
  other: Value,
) {
  claim if value.is_within(other) and envelope.admits(inputs, other) {
    envelope.admits(inputs, value)
  }

  if value.is_within(other) and envelope.admits(inputs, other) {
    ranks_admit(inputs, envelope, value)
  }
}
