// The tree of a rule. A host gets one from `parse`, or builds it from a syntax of its own.

import ./bound { Bound, Count }
import ./rank { rank, too_large }

// Says where a node is in the rule's text, in bytes. It's only passed on to the breakdown.
pub data Span { start: Size = 0, end: Size = 0 }

pub data Expr { node: Node, span: Span = Span {} }

pub type Node =
  | literal(Literal)
  | name(Text)  // The innermost local of that name, or else an input.
  | field(Expr, Text)
  | list(List<Expr>)
  | call(Text, List<Expr>)           // One of the host's operations, which include the operators.
  | branch(Expr, Expr, Expr)         // The condition, and then the values for true and for false.
  | let(Text, Expr, Expr)            // The name, its value, which is evaluated once, and the body.
  | iterate(Loop, Expr, Text, Expr)  // The collection, the name of its item, and the body.

// A number is kept as it was written, so the host decides its range and its precision.
pub type Literal = number(Text) | text(Text) | boolean(Bool)

// A number's distance from 0, rounded up. A tree that the host built may spell a number in a way
// that only the host can read, and that one is too large.
internal fn Literal.magnitude(self) -> Bound {
  claim every suspect: Bound {
    rank(result, suspect) == min(@exact_magnitude() else too_large(), too_large())
  }

  :number(written) = self else return :at_most(0)
  (whole, after_point) = written.cut('.')
  count = whole.bytes.parse_digits(10) else return :too_large
  fraction = after_point else return :at_most(count)
  if not has_only_digits(fraction) { return :too_large }
  Bound.at_most(count).plus(:at_most(if fraction.bytes.all(byte => byte == '0') { 0 } else { 1 }))
}

// The least that its magnitude can be. A number that only the host can read may be 0.
internal fn Literal.least_magnitude(self) -> Count {
  claim result == min(@exact_magnitude() else 0, Int.max_value())

  if @magnitude() is :at_most(count) { return count }
  :number(written) = self else return 0
  (whole, fraction) = written.cut('.')
  if has_only_digits(whole) and has_only_digits(fraction else "0") { Int.max_value() } else { 0 }
}

fn has_only_digits(text: Str) -> Bool {
  not text.is_empty() and text.bytes.all(byte => byte.is_digit())
}

// What a literal means, with numbers of any size. It's none if only the host can tell.
internal spec fn Literal.exact_magnitude(self) -> Int? {
  claim if result is some(magnitude) { magnitude >= 0 }

  :number(written) = self else return 0
  if is_digits(written) { return value_of_digits(written, 10) }

  point = try written.bytes.find('.')
  (whole, fraction) = (written.bytes[..point], written.bytes[point + 1..])
  if not (is_digits(whole) and is_digits(fraction)) { return none }
  value_of_digits(whole, 10) + if any digit in fraction { digit != '0' } { 1 } else { 0 }
}

spec fn is_digits(bytes: [u8]) -> Bool {
  bytes.size > 0 and every byte in bytes { '0' <= byte <= '9' }
}

pub type Loop = map | filter | any | all

// How deeply a rule may nest. Without a limit, a rule could overflow the stack.
pub const max_rule_depth = 500

// How many nodes are on the longest way down from this one.
internal spec fn Node.depth(self) -> Int {
  claim result >= 1

  1 + match self {
    :literal(_) | :name(_) => 0
    :field(record, _) => record.node.depth()
    :list(exprs) | :call(_, exprs) => highest(exprs.map(expr => expr.node.depth()))
    :branch(a, b, c) => max(a.node.depth(), max(b.node.depth(), c.node.depth()))
    :let(_, a, b) | :iterate(_, a, _, b) => max(a.node.depth(), b.node.depth())
  }
}

internal spec fn highest(depths: [Int]) -> Int {
  claim result >= 0 and every depth in depths { depth <= result }
  claim result == 0 or any depth in depths { depth == result }

  last = depths.last() else return 0
  max(highest(depths[..depths.size - 1]), last)
}
