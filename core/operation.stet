// How an operation's cost and result depend on its arguments.

import ./bound { Bound, Count, Divisor, Measure, halvings, halvings_never_fall, log2_of }
import ./envelope { Envelope }
import ./inputs { Inputs }
import ./expr { Expr }
import ./operand { Operand }
import ./path { Step }
import ./plain { Locals, Plain }
import ./rank { Route, agrees, along }
import ./value { Value }

// An amount that's worked out from the arguments, which are numbered from 0. An amount falls
// as what a difference takes off grows. So its bound is worked out with the most that can be added,
// and the least that can be taken off.
pub type Formula =
  | constant(Count)
  | size(Size)  // The size of an argument.
  | size_at(Size, List<Step>)  // The size of the largest value along a path inside an argument.
  | total(Size)  // An argument's size, plus the totals of all that it holds.
  | magnitude(Size)  // An argument's distance from 0, rounded up, if it's a number. Or else 0.
  | magnitude_at(Size, List<Step>)  // The largest magnitude along a path inside an argument.
  | sum(Formula, Formula)
  | difference(Formula, Formula)  // The first less the second, or 0 if the second is larger.
  | product(Formula, Formula)
  | max(Formula, Formula)
  | min(Formula, Formula)
  | divided(Formula, Divisor)  // This rounds up.
  | log2(Formula)              // This rounds up, and is 0 for 0.

// What an operation returns.
pub type Output =
  | scalar                  // Any number, a boolean or a null. A record holds values, so isn't one.
  | number(Formula)         // A number whose magnitude is at most this.
  | text(Formula)           // A text of at most so many bytes, which holds nothing.
  | at_most(Formula)        // A value that's no larger than this, and holds nothing larger.
  | list(Formula, Output)   // A list of at most so many items, and what each of them is.
  | part(Size, List<Step>)  // A value along a path inside an argument. [] is the argument itself.
  | some_of(Size, Formula)  // A list of at most so many of an argument's items, none repeated.
  | either(Output, Output)

internal data Operation { cost: Formula, output: Output }

// Returns how many arguments it takes for all that the operation mentions to exist.
internal fn Operation.arguments_needed(self) -> Int {
  max(@cost.arguments_needed(), @output.arguments_needed())
}

fn Formula.arguments_needed(self) -> Int {
  match self {
    :constant(_) => 0
    :size(argument) | :size_at(argument, _) | :total(argument) => argument + 1
    :magnitude(argument) | :magnitude_at(argument, _) => argument + 1
    :sum(a, b) | :difference(a, b) | :product(a, b) | :max(a, b) | :min(a, b) =>
      max(a.arguments_needed(), b.arguments_needed())
    :divided(a, _) | :log2(a) => a.arguments_needed()
  }
}

fn Output.arguments_needed(self) -> Int {
  match self {
    :scalar => 0
    :number(most) | :text(most) | :at_most(most) => most.arguments_needed()
    :list(size, item) => max(size.arguments_needed(), item.arguments_needed())
    :part(argument, _) => argument + 1
    :some_of(argument, most) => max(argument + 1, most.arguments_needed())
    :either(a, b) => max(a.arguments_needed(), b.arguments_needed())
  }
}

// What a formula means, for the real arguments of one call.
internal spec fn Formula.amount(self, values: [Value]) -> Int {
  claim result >= 0

  match self {
    :constant(count) => count
    :size(argument) => if argument < values.size { values[argument].largest([]) } else { 0 }
    :size_at(argument, path) => if argument < values.size {
      values[argument].largest(path)
    } else {
      0
    }
    :total(argument) => if argument < values.size { values[argument].total() } else { 0 }
    :magnitude(argument) => if argument < values.size {
      values[argument].measured(:magnitude)
    } else {
      0
    }
    :magnitude_at(argument, path) => if argument < values.size {
      values[argument].most(:magnitude, along(path, :here))
    } else {
      0
    }
    :sum(a, b) => a.amount(values) + b.amount(values)
    :difference(a, b) => max(a.amount(values) - b.amount(values), 0)
    :product(a, b) => a.amount(values) * b.amount(values)
    :max(a, b) => max(a.amount(values), b.amount(values))
    :min(a, b) => min(a.amount(values), b.amount(values))
    :divided(a, divisor) => a.amount(values).ceil_div(divisor)
    :log2(a) => halvings(a.amount(values))
  }
}

// Whether a call with these arguments may return `value`.
internal spec fn Output.describes(self, values: [Value], value: Value) -> Bool {
  match self {
    :scalar => value.is_scalar()
    :number(magnitude) => value.is_number(magnitude.amount(values))
    :text(size) => value.is_text(size.amount(values))
    :at_most(size) => value.is_at_most(size.amount(values))
    :list(size, item) => value.is_list(size.amount(values))
      and every held in value.parts { item.describes(values, held.value) }
    :part(argument, path) =>
      value.is_blank() or (argument < values.size and value.is_from(values[argument], path))
    :some_of(argument, most) => value.is_list(most.amount(values))
      and argument < values.size
      and value.is_within(values[argument])
    :either(a, b) => a.describes(values, value) or b.describes(values, value)
  }
}

internal spec fn all_fit(inputs: Inputs, values: [Value], operands: [Operand]) -> Bool {
  values.size == operands.size and every i, value in values { operands[i].admits(inputs, value) }
}

internal fn Formula.bound(self, inputs: Inputs, arguments: [Operand]) -> Bound {
  claim every plain: Plain, exprs: [Expr], locals: Locals {
    if identical(plain.host.inputs, inputs) and plain.has_operands(arguments, exprs, locals) {
      plain.has_bound(result, plain.amount(self, exprs, locals))
    }
  }

  claim every values: [Value] {
    if all_fit(inputs, values, arguments) { result.allows(@amount(values)) }
  }

  match self {
    :constant(count) => :at_most(count)
    :size(argument) => arguments[argument].envelope.size()
    :size_at(argument, path) => arguments[argument].envelope.at(inputs, path).size()
    :total(argument) => arguments[argument].envelope.total()
    :magnitude(argument) => arguments[argument].envelope.magnitude()
    :magnitude_at(argument, path) => arguments[argument].envelope.at(inputs, path).magnitude()
    :sum(a, b) => a.bound(inputs, arguments).plus(b.bound(inputs, arguments))
    :difference(a, b) => a.bound(inputs, arguments).minus(b.floor(inputs, arguments))
    :product(a, b) => a.bound(inputs, arguments).times(b.bound(inputs, arguments))
    :max(a, b) => a.bound(inputs, arguments).larger(b.bound(inputs, arguments))
    :min(a, b) => a.bound(inputs, arguments).smaller(b.bound(inputs, arguments))
    :divided(a, divisor) => a.bound(inputs, arguments).divided_by(divisor)
    :log2(a) => a.bound(inputs, arguments).log2()
  }
}

// The least that the amount can be. An amount that's past the largest Int is at least that Int.
fn Formula.floor(self, inputs: Inputs, arguments: [Operand]) -> Count {
  claim every plain: Plain, exprs: [Expr], locals: Locals {
    if identical(plain.host.inputs, inputs) and plain.has_operands(arguments, exprs, locals) {
      result == plain.floor(self, exprs, locals)
    }
  }

  claim every values: [Value] {
    if all_fit(inputs, values, arguments) { result <= @amount(values) }
  }

  match self {
    :constant(count) => count
    :size(argument) | :size_at(argument, []) | :total(argument) => arguments[argument].floor.size
    :magnitude(argument) | :magnitude_at(argument, []) => arguments[argument].floor.magnitude
    :size_at(_, _) | :magnitude_at(_, _) => 0
    :sum(a, b) => a.floor(inputs, arguments).saturating_add(b.floor(inputs, arguments))
    :difference(a, b) => {
      :at_most(most) = b.bound(inputs, arguments) else return 0
      max(a.floor(inputs, arguments) - most, 0)
    }
    :product(a, b) => a.floor(inputs, arguments).saturating_mul(b.floor(inputs, arguments))
    :max(a, b) => max(a.floor(inputs, arguments), b.floor(inputs, arguments))
    :min(a, b) => min(a.floor(inputs, arguments), b.floor(inputs, arguments))
    :divided(a, divisor) => a.floor(inputs, arguments).ceil_div(divisor)
    :log2(a) => {
      least = a.floor(inputs, arguments)
      prove every values: [Value] {
        if all_fit(inputs, values, arguments) { halvings(least) <= @amount(values) }
      } by {
        halvings_never_fall(least, a.amount(values))
      }

      log2_of(least)
    }
  }
}

internal fn Output.envelope(self, inputs: Inputs, arguments: [Operand]) -> Envelope {
  claim every plain: Plain, exprs: [Expr], locals: Locals, measure: Measure, route: Route {
    if identical(plain.host.inputs, inputs) and plain.has_operands(arguments, exprs, locals) {
      agrees(
        plain.rank(result, measure, route),
        plain.most_of_output(measure, self, exprs, locals, route),
      )
    }
  }

  claim every values: [Value], value: Value {
    if all_fit(inputs, values, arguments) and @describes(values, value) {
      result.admits(inputs, value)
    }
  }

  match self {
    :scalar => Envelope.scalar(:too_large)
    :number(magnitude) => Envelope.scalar(magnitude.bound(inputs, arguments))
    :text(size) => Envelope.text(size.bound(inputs, arguments), part_size: :at_most(0))
    :at_most(size) => Envelope.uniform(size.bound(inputs, arguments))
    :list(size, item) => {
      items = size.bound(inputs, arguments)
      any_item = item.envelope(inputs, arguments)
      Envelope.list(items, any_item.total_of_list(items), any_item)
    }
    :part(argument, path) => arguments[argument].envelope.at(inputs, path)
    :some_of(argument, most) => {
      source = arguments[argument].envelope
      count = most.bound(inputs, arguments)
      size = source.size().smaller(count)
      prove every plain: Plain, exprs: [Expr], locals: Locals {
        if identical(plain.host.inputs, inputs) and plain.has_operands(arguments, exprs, locals) {
          plain.has_bound(size, plain.most_of_output(:size, self, exprs, locals, :here))
        }
      }

      envelope = source.some_items(inputs, size)
      prove every plain: Plain, exprs: [Expr], locals: Locals, measure: Measure, route: Route {
        if identical(plain.host.inputs, inputs) and plain.has_operands(arguments, exprs, locals) {
          agrees(
            plain.rank(envelope, measure, route),
            plain.most_of_output(measure, self, exprs, locals, route),
          )
        }
      } by {
        prove agrees(
          plain.rank(source, :total, :here),
          plain.most_of_argument(:total, exprs, argument, locals, :here),
        )
        prove agrees(
          plain.rank(source, :total, :inside(:item, :here)),
          plain.most_of_argument(:total, exprs, argument, locals, :inside(:item, :here)),
        )
        prove agrees(
          plain.rank(source, measure, route),
          plain.most_of_argument(measure, exprs, argument, locals, route),
        )
      }

      envelope
    }
    :either(a, b) => a.envelope(inputs, arguments).either(inputs, b.envelope(inputs, arguments))
  }
}
