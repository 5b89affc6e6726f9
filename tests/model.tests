// A plain interpreter that counts its steps as README.md describes, with random rules and inputs to
// run it on. It shares only the tree with the package.

import costlimit { Declarations, Expr, Formula, Measure }
import random { Rng }

// Random numbers are small multiples of a half, so arithmetic on them is exact.
pub type Value =
  | null
  | boolean(Bool)
  | number(F64)
  | text(Text)
  | list(List<Value>)
  | record(List<(Text, Value)>)

pub fn Value.size(self) -> Int {
  match self {
    :text(text) => text.size
    :list(items) => items.size
    :null | :boolean(_) | :number(_) | :record(_) => 0
  }
}

pub fn Value.total(self) -> Int {
  @size() + match self {
    :list(items) => items.sum(item => item.total())
    :record(fields) => fields.sum(field => field.1.total())
    :null | :boolean(_) | :number(_) | :text(_) => 0
  }
}

pub fn Value.magnitude(self) -> Int {
  @as_number().abs().ceil().to_int() else panic("random rules use small numbers")
}

// Every operation takes any value, so that random rules run to their end.
pub fn Value.items(self) -> List<Value> {
  match self {
    :list(items) => items
    :null | :boolean(_) | :number(_) | :text(_) | :record(_) => []
  }
}

fn Value.as_number(self) -> F64 {
  if self is :number(n) { n } else { 0.0 }
}

pub fn Value.field(self, name: Str) -> Value {
  :record(fields) = self else return :null
  fields.first_where(((key, _)) => key == name)?.1 else :null
}

fn Value.is_true(self) -> Bool {
  if self is :boolean(value) { value } else { @magnitude() != 0 or @size() % 2 == 1 }
}

// One evaluation of a node: what it gave, its steps in all, and the evaluations inside it.
pub data Trace { value: Value, steps: Int, inner: List<Trace> }

pub data Meter {
  // For each node, by its span, how often it ran and the steps that it took itself.
  runs: Map<(Int, Int), Int> = Map(),
  steps: Map<(Int, Int), Int> = Map(),
  total: Int = 0,
  error_at: Int? = none,  // There's an error after so many steps, and the rest is skipped.
}

fn Meter.charge(edit self, expr: Expr, steps: Int) {
  @steps.get_or_insert((expr.span.start, expr.span.end), 0) += steps
  @total += steps
}

fn Meter.has_failed(self) -> Bool { @error_at is some(most) and @total >= most }

const error: Value = :null

pub fn evaluate(expr: Expr, names: [(Text, Value)], edit meter: Meter) -> Trace {
  if meter.has_failed() { return Trace { value: error, steps: 0, inner: [] } }

  before = meter.total
  meter.runs.increment((expr.span.start, expr.span.end))
  meter.charge(expr, 1)
  var inner = List<Trace>()
  value = value_of(expr, names, edit meter, edit inner)
  Trace { value, steps: meter.total - before, inner }
}

fn child(expr: Expr, names: [(Text, Value)], edit meter: Meter, edit inner: List<Trace>) -> Value {
  inner.push(evaluate(expr, names, edit meter))
  inner[inner.size - 1].value
}

fn value_of(
  expr: Expr,
  names: [(Text, Value)],
  edit meter: Meter,
  edit inner: List<Trace>,
) -> Value {
  match expr.node {
    :literal(:number(digits)) =>
      :number(digits.to_float() else panic("random rules use small numbers"))
    :literal(:text(text)) => :text(text)
    :literal(:boolean(value)) => :boolean(value)
    :name(name) => names.last_where(((key, _)) => key == name)?.1 else panic("it's in scope")
    :field(record, name) => child(record, names, edit meter, edit inner).field(name)
    :list(items) => {
      values = items.map(item => child(item, names, edit meter, edit inner))
      if meter.has_failed() { error } else { :list(values) }
    }
    :call(name, arguments) => {
      values = arguments.map(argument => child(argument, names, edit meter, edit inner))
      if meter.has_failed() { return error }
      (value, work) = apply(name, values)
      meter.charge(expr, work)
      value
    }
    :branch(condition, if_true, if_false) => {
      is_true = child(condition, names, edit meter, edit inner).is_true()
      child(if is_true { if_true } else { if_false }, names, edit meter, edit inner)
    }
    :let(name, value, body) => {
      named = child(value, names, edit meter, edit inner)
      child(body, names + [(name, named)], edit meter, edit inner)
    }
    :iterate(kind, source, name, body) => {
      var results = List<Value>()
      for item in child(source, names, edit meter, edit inner).items() {
        if meter.has_failed() { return error }
        meter.charge(expr, 1)
        value = child(body, names + [(name, item)], edit meter, edit inner)
        match kind {
          :map => results.push(value)
          :filter => if value.is_true() { results.push(item) }
          :any => if value.is_true() { return :boolean(true) }
          :all => if not value.is_true() { return :boolean(false) }
        }
      }

      match kind {
        :map | :filter => :list(results)
        :any => :boolean(false)
        :all => :boolean(true)
      }
    }
  }
}

// Returns an operation's result, and the work that it did.
fn apply(name: Str, arguments: [Value]) -> (Value, Int) {
  first = arguments[0].items()
  second = arguments[arguments.size - 1].items()
  match name {
    "concat" => (:list(first + second), first.size + second.size)
    "longer" => (if first.size > second.size { arguments[0] } else { arguments[1] }, 1)
    "pairs" => {
      pairs = List.filled_by(min(first.size, second.size), i => Value.list([first[i], second[i]]))
      (:list(pairs), pairs.size)
    }
    "flatten" => {
      flat = first.flat_map(item => item.items())
      (:list(flat), flat.size)
    }
    "half" => (:list(first[..(first.size + 1) / 2]), (first.size + 1) / 2)
    "shuffle" => (:list(first.last_items(2).reversed()), 2)
    "search" => {
      var reach = 1, probes = 0
      while reach < first.size {
        reach *= 2
        probes += 1
      }

      (first.last() else :null, probes)
    }
    "dashes" => (:text("-".repeat(max(first.size, second.size))), 0)
    "same" => (
      :number(if arguments[0] == arguments[1] { 1.0 } else { 0.0 }),
      min(arguments[0].total(), arguments[1].total()),
    )
    "stars" => (:text("*".repeat(first.size)), 0)
    "take" => {
      taken = first.last_items(arguments[1].magnitude())
      (:list(taken), taken.size)
    }
    "range" => {
      count = arguments[0].magnitude()
      (:list(List.filled_by(count, i => Value.number(F64(i + 1)))), count)
    }
    "drop" => {
      left = first[min(arguments[1].magnitude(), first.size)..]
      (:list(left), left.size)
    }
    "slice" => {
      before_end = first.first_items(arguments[2].magnitude())
      (:list(before_end[min(arguments[1].magnitude(), before_end.size)..]), 1)
    }
    "between" => {
      var numbers = List<Value>(), next = arguments[0].magnitude()
      while next < arguments[1].magnitude() {
        next += 1
        numbers.push(:number(F64(next)))
      }

      (:list(numbers), numbers.size)
    }
    "spill" => {
      // The first list's items are put in a box of 4, after whatever the second value takes up.
      var boxed = arguments[1].size(), spilled = List<Value>()
      for item in first {
        if boxed < 4 { boxed += 1 } else { spilled.push(item) }
      }

      (:list(spilled), spilled.size)
    }
    "padding" => {
      var spaces = ""
      while arguments[0].size() + spaces.size < arguments[1].magnitude() { spaces.push(' ') }
      (:text(spaces), spaces.size)
    }
    "size" => (:number(F64(arguments[0].size())), 1)
    "minus" => (:number(arguments[0].as_number() - arguments[1].as_number()), 1)
    "times" => (:number(arguments[0].as_number() * arguments[1].as_number()), 1)
    "sum" => (:number(first.sum(item => item.as_number())), first.size)
    else => panic("random rules use no other operation")
  }
}

pub const paths: List<Text> = [
  "rows", "rows[]", "rows[].tags", "rows[].tags[]", "grid", "grid[]", "grid[][]",
]

// `limits` has an entry for each of `paths`.
pub fn declare(limits: [Int?]) -> Declarations {
  var host = Declarations.new()
  for i, path in paths { host.input(path, limits[i]) }
  host.input("count")

  host.operation(
    "concat",
    2,
    :sum(:size(0), :size(1)),
    :list(:sum(:size(0), :size(1)), :either(:part(0, [:item]), :part(1, [:item]))),
  )
  host.operation("longer", 2, :constant(1), :either(:part(0, []), :part(1, [])))
  host.operation(
    "pairs",
    2,
    :min(:size(0), :size(1)),
    :list(
      :min(:size(0), :size(1)),
      :list(:constant(2), :either(:part(0, [:item]), :part(1, [:item]))),
    ),
  )
  host.operation(
    "flatten",
    1,
    :product(:size(0), :size_at(0, [:item])),
    :list(:product(:size(0), :size_at(0, [:item])), :part(0, [:item, :item])),
  )
  host.operation("half", 1, :divided(:size(0), 2), :list(:divided(:size(0), 2), :part(0, [:item])))
  host.operation("shuffle", 1, :constant(2), :part(0, []))
  host.operation("search", 1, :log2(:size(0)), :part(0, [:item]))
  host.operation("dashes", 2, :constant(0), :at_most(:max(:size(0), :size(1))))
  host.operation("same", 2, :min(:total(0), :total(1)), :scalar)
  host.operation("stars", 1, :constant(0), :text(:size(0)))
  host.operation("take", 2, :min(:size(0), :magnitude(1)), :some_of(0, :magnitude(1)))
  host.operation("range", 1, :magnitude(0), :list(:magnitude(0), :number(:magnitude(0))))
  host.operation("size", 1, :constant(1), :number(:size(0)))
  host.operation("minus", 2, :constant(1), :number(:sum(:magnitude(0), :magnitude(1))))
  host.operation("times", 2, :constant(1), :number(:product(:magnitude(0), :magnitude(1))))
  host.operation("sum", 1, :size(0), :number(:product(:size(0), :magnitude_at(0, [:item]))))

  left: Formula = :difference(:size(0), :magnitude(1))
  host.operation("drop", 2, left, :some_of(0, left))
  host.operation("slice", 3, :constant(1), :some_of(0, :difference(:magnitude(2), :magnitude(1))))
  span: Formula = :difference(:magnitude(1), :magnitude(0))
  host.operation("between", 2, span, :list(span, :number(:magnitude(1))))
  spilled: Formula = :difference(:size(0), :difference(:constant(4), :size(1)))
  host.operation("spill", 2, spilled, :some_of(0, spilled))
  spaces: Formula = :difference(:magnitude(1), :size(0))
  host.operation("padding", 2, spaces, :text(spaces))
  host
}

pub fn set_limit(edit host: Declarations, measure: Measure, path: Str, limit: Int) {
  match measure {
    :size => host.input(path, limit)
    :total => host.input_total(path, limit)
    :magnitude => host.input_magnitude(path, limit)
  }
}

pub fn random_limits(edit rng: Rng) -> List<Int?> {
  paths.map(_ => if rng.below(12) == 0 { none } else { some(Int(rng.below(5))) })
}

// Most sizes are at their limits, where a bound that's too low would show.
fn random_size(edit rng: Rng, limit: Int?) -> Int {
  most = limit else 6
  if rng.below(4) > 0 { most } else { rng.below(most + 1) }
}

fn random_texts(edit rng: Rng, count: Int?, length: Int?) -> Value {
  :list(
    List.filled_by(
      random_size(edit rng, count),
      _ => Value.text("x".repeat(random_size(edit rng, length))),
    )
  )
}

fn random_number(edit rng: Rng) -> Value { :number(F64(rng.below(13) - 6) / 2.0) }

pub fn random_inputs(edit rng: Rng, limits: [Int?]) -> List<(Text, Value)> {
  rows = List.filled_by(random_size(edit rng, limits[0]), _ => Value.record([
    ("tags", random_texts(edit rng, limits[2], limits[3])),
    ("count", random_number(edit rng)),
  ]))
  grid = List.filled_by(
    random_size(edit rng, limits[4]),
    _ => random_texts(edit rng, limits[5], limits[6]),
  )
  [("rows", :list(rows)), ("grid", :list(grid)), ("count", random_number(edit rng))]
}

fn values_at(inputs: [(Text, Value)], path: Str) -> List<Value> {
  var values: List<Value> = [:record(inputs)]
  for step in path.replace("[]", ".[]").split('.') {
    values =
      values.flat_map(value => if step == "[]" { value.items() } else { [value.field(step)] })
  }

  values
}

// Total limits on some of the paths, each as low as these inputs allow.
pub fn random_totals(edit rng: Rng, inputs: [(Text, Value)]) -> List<(Text, Int)> {
  paths.filter(_ => rng.below(2) == 0).map(path => {
    (path, values_at(inputs, path).map(value => value.total()).max() else 0)
  })
}

pub fn with_totals(take host: Declarations, totals: [(Text, Int)]) -> Declarations {
  for (path, limit) in totals { host.input_total(path, limit) }
  host
}

pub const number_paths: List<Text> = ["count", "rows[].count"]

// The same for magnitude limits, on most of the paths.
pub fn random_magnitudes(edit rng: Rng, inputs: [(Text, Value)]) -> List<(Text, Int)> {
  (paths + number_paths).filter(_ => rng.below(4) > 0).map(path => {
    (path, values_at(inputs, path).map(value => value.magnitude()).max() else 0)
  })
}

pub fn with_magnitudes(take host: Declarations, magnitudes: [(Text, Int)]) -> Declarations {
  for (path, limit) in magnitudes { host.input_magnitude(path, limit) }
  host
}

pub fn random_rule(edit rng: Rng, depth: Int = 4, names: [Text] = ["rows", "grid"]) -> Text {
  if depth == 0 or rng.below(8) == 0 {
    if rng.below(4) > 0 { return names[rng.below(names.size)] }
    return pick(edit rng, ["0", "true", `"abc"`, "[]"])
  }

  local = pick(edit rng, ["x", "y", "rows"])
  a = random_rule(edit rng, depth - 1, names)
  b = random_rule(edit rng, depth - 1, names)
  body = random_rule(edit rng, depth - 1, names + [local, local])
  match rng.below(10) {
    0 => "({a}).tags"
    1 => "[{a}, {b}]"
    2 => "{pick(edit rng, ["concat", "longer", "pairs", "dashes", "same"])}({a}, {b})"
    3 => "{pick(edit rng, ["flatten", "half", "shuffle", "search", "stars"])}({a})"
    4 => "(if {random_rule(edit rng, depth - 1, names)} then {a} else {b})"
    5 => "(let {local} = {a} in {body})"
    6 | 7 => "({a}).map({local} => {body})"
    else => "({a}).{pick(edit rng, ["filter", "filter", "any", "all"])}({local} => {body})"
  }
}

// A rule that works with numbers. It gives one if `is_number`, and otherwise a list.
pub fn random_counting_rule(
  edit rng: Rng,
  is_number: Bool = false,
  depth: Int = 4,
  numbers: [Text] = ["count"],
) -> Text {
  if depth == 0 or rng.below(8) == 0 {
    if not is_number {
      return pick(edit rng, ["rows", "grid", "rows.map(r => r.count)"])
    }

    if rng.below(2) == 0 { return numbers[rng.below(numbers.size)] }
    return pick(edit rng, ["0", "0.5", "2", "2.5", "search(rows).count"])
  }

  local = pick(edit rng, ["m", "n"])
  number = random_counting_rule(edit rng, true, depth - 1, numbers)
  list = random_counting_rule(edit rng, false, depth - 1, numbers)
  alike = random_counting_rule(edit rng, is_number, depth - 1, numbers)
  body = random_counting_rule(edit rng, rng.below(2) == 0, depth - 1, numbers + [local, local])

  // It's often a written number or a local, since only those can be taken off.
  near = random_counting_rule(edit rng, true, min(rng.below(2), depth - 1), numbers)
  match (rng.below(if is_number { 10 } else { 15 }), is_number) {
    (0, _) => "(if {number} then {alike} else {if is_number { number } else { list }})"
    (1, _) => "(let {local} = {number} in {body})"
    (2, _) => random_rule(edit rng, 1, ["({list})", "({number})"])
    (3 | 4, true) => "minus({number}, {alike})"
    (5, true) => "times({number}, {alike})"
    (6, true) => "same({list}, {number})"
    (_, true) => "{pick(edit rng, ["size", "sum", "search"])}({list})"
    (3 | 4, false) => "take({list}, {number})"
    (5 | 6, false) => "range({number})"
    (7, false) => "({list}).filter({local} => {body})"
    (8, false) => "drop({list}, {near})"
    (9, false) => "slice({list}, {near}, {number})"
    (10, false) => "between({near}, {number})"
    (11, false) => "spill({list}, {alike})"
    (12, false) => "range(size(padding({pick(edit rng, [`"ab"`, near, list])}, {number})))"
    (_, false) => "({list}).map({local} => {body})"
  }
}

fn pick(edit rng: Rng, words: [Str]) -> Text { words[rng.below(words.size)] }
