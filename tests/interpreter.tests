// A plain interpreter that counts its steps as REFERENCE.md describes. It shares only the tree with
// the package.

import costlimit { Expr }

// Random numbers are small multiples of a half, so arithmetic on them is exact.
pub type Value =
  | null
  | boolean(Bool)
  | number(F64)
  | text(Text)
  | list(List<Value>)
  | record(List<(Text, Value)>)

pub fn Value.size(self) -> Int {
  match self {
    :text(text) => text.size
    :list(items) => items.size
    :null | :boolean(_) | :number(_) | :record(_) => 0
  }
}

pub fn Value.total(self) -> Int {
  @size() + match self {
    :list(items) => items.sum(item => item.total())
    :record(fields) => fields.sum(field => field.1.total())
    :null | :boolean(_) | :number(_) | :text(_) => 0
  }
}

pub fn Value.magnitude(self) -> Int {
  @as_number().abs().ceil().to_int() else panic("random rules use small numbers")
}

// Every operation takes any value, so that random rules run to their end.
pub fn Value.items(self) -> List<Value> {
  match self {
    :list(items) => items
    :null | :boolean(_) | :number(_) | :text(_) | :record(_) => []
  }
}

fn Value.as_number(self) -> F64 {
  if self is :number(n) { n } else { 0.0 }
}

pub fn Value.field(self, name: Str) -> Value {
  :record(fields) = self else return :null
  fields.first_where(((key, _)) => key == name)?.1 else :null
}

fn Value.is_true(self) -> Bool {
  if self is :boolean(value) { value } else { @magnitude() != 0 or @size() % 2 == 1 }
}

// One evaluation of a node: what it gave, its steps in all, and the evaluations inside it.
pub data Trace { value: Value, steps: Int, inner: List<Trace> }

pub data Meter {
  // For each node, by its span, how often it ran and the steps that it took itself.
  runs: Map<(Int, Int), Int> = Map(),
  steps: Map<(Int, Int), Int> = Map(),
  total: Int = 0,
  error_at: Int? = none,  // There's an error after so many steps, and the rest is skipped.
}

fn Meter.charge(edit self, expr: Expr, steps: Int) {
  @steps.get_or_insert((expr.span.start, expr.span.end), 0) += steps
  @total += steps
}

fn Meter.has_failed(self) -> Bool { @error_at is some(most) and @total >= most }

const error: Value = :null

pub fn evaluate(expr: Expr, names: [(Text, Value)], edit meter: Meter) -> Trace {
  if meter.has_failed() { return Trace { value: error, steps: 0, inner: [] } }

  before = meter.total
  meter.runs.increment((expr.span.start, expr.span.end))
  meter.charge(expr, 1)
  var inner = List<Trace>()
  value = value_of(expr, names, edit meter, edit inner)
  Trace { value, steps: meter.total - before, inner }
}

fn child(expr: Expr, names: [(Text, Value)], edit meter: Meter, edit inner: List<Trace>) -> Value {
  inner.push(evaluate(expr, names, edit meter))
  inner[inner.size - 1].value
}

fn value_of(
  expr: Expr,
  names: [(Text, Value)],
  edit meter: Meter,
  edit inner: List<Trace>,
) -> Value {
  match expr.node {
    :literal(:number(digits)) =>
      :number(digits.to_float() else panic("random rules use small numbers"))
    :literal(:text(text)) => :text(text)
    :literal(:boolean(value)) => :boolean(value)
    :name(name) => names.last_where(((key, _)) => key == name)?.1 else panic("it's in scope")
    :field(record, name) => child(record, names, edit meter, edit inner).field(name)
    :list(items) => {
      values = items.map(item => child(item, names, edit meter, edit inner))
      if meter.has_failed() { error } else { :list(values) }
    }
    :call(name, arguments) => {
      values = arguments.map(argument => child(argument, names, edit meter, edit inner))
      if meter.has_failed() { return error }
      (value, work) = apply(name, values)
      meter.charge(expr, work)
      value
    }
    :branch(condition, if_true, if_false) => {
      is_true = child(condition, names, edit meter, edit inner).is_true()
      child(if is_true { if_true } else { if_false }, names, edit meter, edit inner)
    }
    :let(name, value, body) => {
      named = child(value, names, edit meter, edit inner)
      child(body, names + [(name, named)], edit meter, edit inner)
    }
    :iterate(kind, source, name, body) => {
      var results = List<Value>()
      for item in child(source, names, edit meter, edit inner).items() {
        if meter.has_failed() { return error }
        meter.charge(expr, 1)
        value = child(body, names + [(name, item)], edit meter, edit inner)
        match kind {
          :map => results.push(value)
          :filter => if value.is_true() { results.push(item) }
          :any => if value.is_true() { return :boolean(true) }
          :all => if not value.is_true() { return :boolean(false) }
        }
      }

      match kind {
        :map | :filter => :list(results)
        :any => :boolean(false)
        :all => :boolean(true)
      }
    }
  }
}

// Returns an operation's result, and the work that it did.
fn apply(name: Str, arguments: [Value]) -> (Value, Int) {
  first = arguments[0].items()
  second = arguments[arguments.size - 1].items()
  match name {
    "concat" => (:list(first + second), first.size + second.size)
    "longer" => (if first.size > second.size { arguments[0] } else { arguments[1] }, 1)
    "pairs" => {
      pairs = List.filled_by(min(first.size, second.size), i => Value.list([first[i], second[i]]))
      (:list(pairs), pairs.size)
    }
    "flatten" => {
      flat = first.flat_map(item => item.items())
      (:list(flat), flat.size)
    }
    "half" => (:list(first[..(first.size + 1) / 2]), (first.size + 1) / 2)
    "shuffle" => (:list(first.last_items(2).reversed()), 2)
    "search" => {
      var reach = 1, probes = 0
      while reach < first.size {
        reach *= 2
        probes += 1
      }

      (first.last() else :null, probes)
    }
    "dashes" => (:text("-".repeat(max(first.size, second.size))), 0)
    "same" => (
      :number(if arguments[0] == arguments[1] { 1.0 } else { 0.0 }),
      min(arguments[0].total(), arguments[1].total()),
    )
    "stars" => (:text("*".repeat(first.size)), 0)
    "take" => {
      taken = first.last_items(arguments[1].magnitude())
      (:list(taken), taken.size)
    }
    "range" => {
      count = arguments[0].magnitude()
      (:list(List.filled_by(count, i => Value.number(F64(i + 1)))), count)
    }
    "drop" => {
      left = first[min(arguments[1].magnitude(), first.size)..]
      (:list(left), left.size)
    }
    "slice" => {
      before_end = first.first_items(arguments[2].magnitude())
      (:list(before_end[min(arguments[1].magnitude(), before_end.size)..]), 1)
    }
    "between" => {
      var numbers = List<Value>(), next = arguments[0].magnitude()
      while next < arguments[1].magnitude() {
        next += 1
        numbers.push(:number(F64(next)))
      }

      (:list(numbers), numbers.size)
    }
    "spill" => {
      // The first list's items are put in a box of 4, after whatever the second value takes up.
      var boxed = arguments[1].size(), spilled = List<Value>()
      for item in first {
        if boxed < 4 { boxed += 1 } else { spilled.push(item) }
      }

      (:list(spilled), spilled.size)
    }
    "padding" => {
      var spaces = ""
      while arguments[0].size() + spaces.size < arguments[1].magnitude() { spaces.push(' ') }
      (:text(spaces), spaces.size)
    }
    "size" => (:number(F64(arguments[0].size())), 1)
    "minus" => (:number(arguments[0].as_number() - arguments[1].as_number()), 1)
    "times" => (:number(arguments[0].as_number() * arguments[1].as_number()), 1)
    "sum" => (:number(first.sum(item => item.as_number())), first.size)
    else => panic("random rules use no other operation")
  }
}
