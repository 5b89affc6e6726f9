// Reads a rule's text. REFERENCE.md shows the syntax.

import scan { ParseError, Scanner }
import ./expr { Expr, Loop, Node, Span, highest, max_rule_depth }

const digits = ascii_set("0123456789")
const name_bytes = ascii_set_where(c => c is 'a'..='z' | 'A'..='Z' | '0'..='9' | '_')
const string_stops = ascii_set("\"\\")
const keywords: List<Text> = ["let", "in", "if", "then", "else", "true", "false"]

// A higher level binds more tightly. An operator comes before any other that it starts with.
const operators: List<(Text, Int)> = [
  ("||", 1),
  ("&&", 2),
  ("==", 3),
  ("!=", 3),
  ("<=", 3),
  (">=", 3),
  ("<", 3),
  (">", 3),
  ("+", 4),
  ("-", 4),
  ("*", 5),
  ("/", 5),
  ("%", 5),
]

const prefix_level = 6

// A chain is read in a loop, so a tree can be much deeper than the parser's recursion. Each
// function that reads expressions raises its caller's `deepest` to their depth.
type Depth = Int where 0 <= it <= max_rule_depth

pub fn parse(text: Str) -> Expr fails ParseError {
  // A host can recurse over any tree that it's given.
  claim if succeeds { result.node.depth() <= max_rule_depth }

  var input = scan.new(text), deepest: Depth = 0
  rule = parse_expr(edit input, edit deepest) catch TooDeep(_) {
    fail input.error("the rule is nested more than {max_rule_depth} deep")
  }

  input.expect_end()
  rule
}

// Reads an expression, up to the first operator that binds no more tightly than `level`.
fn parse_expr(edit input: Scanner, edit deepest: Depth, level: Int = 0) -> Expr {
  claim input.remaining() <= old input.remaining()
  claim if succeeds { deepest == max(old deepest, result.node.depth()) }

  max_depth max_rule_depth

  start = token_start(edit input)
  var depth: Depth = 0
  var left = parse_operand(edit input, edit depth)
  while eat_operator(edit input, level) is some((operator, its_level)) {
    invariant depth == left.node.depth()

    right = parse_expr(edit input, edit depth, its_level)
    depth = one_deeper(depth)
    left = ending_here(input, start, :call(operator, [left, right]))
  }

  deepest = max(deepest, depth)
  left
}

fn eat_operator(edit input: Scanner, level: Int) -> (Text, Int)? {
  _ = input.skip_to_token()
  (operator, its_level) = try operators.first_where(((symbol, _)) => input.rest.starts_with(symbol))
  if its_level > level and input.eat(operator) { (operator, its_level) } else { none }
}

fn parse_operand(edit input: Scanner, edit deepest: Depth) -> Expr {
  proved require deepest == 0
  claim input.remaining() <= old input.remaining()
  claim if succeeds { deepest == result.node.depth() }

  start = token_start(edit input)
  for operator in ["!", "-"] {
    if not input.eat(operator) { continue }
    operand = parse_expr(edit input, edit deepest, prefix_level)
    deepest = one_deeper(deepest)
    return ending_here(input, start, :call(operator, [operand]))
  }

  var operand = parse_primary(edit input, edit deepest)
  loop {
    node: Node = if input.eat_token(".") {
      parse_member(edit input, edit deepest, operand)
    } else if input.eat_token("[") {
      index = parse_expr(edit input, edit deepest)
      input.expect_token("]")
      if index.node is :literal(:text(name)) {
        :field(operand, name)
      } else {
        :call("[]", [operand, index])
      }
    } else {
      return operand
    }

    deepest = one_deeper(deepest)
    operand = ending_here(input, start, node)
  }
}

// Reads what follows a dot: a field, a loop, or a call whose first argument is `subject`.
fn parse_member(edit input: Scanner, edit deepest: Depth, take subject: Expr) -> Node {
  proved require deepest == subject.node.depth()
  claim input.remaining() <= old input.remaining()
  claim if succeeds { result.depth() == deepest + 1 }

  name = parse_word(edit input)
  if not input.eat_token("(") { return :field(subject, name) }

  kind = Loop.from_name(name) else {
    var arguments = parse_items(edit input, edit deepest, ")")
    arguments.insert(0, subject)
    return :call(name, arguments)
  }

  item = parse_name(edit input)
  input.expect_token("=>")
  body = parse_expr(edit input, edit deepest)
  input.expect_token(")")
  :iterate(kind, subject, item, body)
}

fn parse_primary(edit input: Scanner, edit deepest: Depth) -> Expr {
  proved require deepest == 0
  claim input.remaining() <= old input.remaining()
  claim if succeeds { deepest == result.node.depth() }

  start = token_start(edit input)
  if input.eat("(") {
    inner = parse_expr(edit input, edit deepest)
    input.expect_token(")")
    return inner
  }

  node = parse_node(edit input, edit deepest)
  deepest = one_deeper(deepest)
  ending_here(input, start, node)
}

fn parse_node(edit input: Scanner, edit deepest: Depth) -> Node {
  proved require deepest == 0
  claim input.remaining() <= old input.remaining()
  claim if succeeds { result.depth() == deepest + 1 }

  if input.eat("[") { return :list(parse_items(edit input, edit deepest, "]")) }
  if input.eat("\"") { return :literal(:text(parse_string(edit input))) }
  if input.peek_byte() is some('0'..='9') { return :literal(:number(parse_number(edit input))) }
  if input.eat_keyword("true", name_bytes) { return :literal(:boolean(true)) }
  if input.eat_keyword("false", name_bytes) { return :literal(:boolean(false)) }

  if input.eat_keyword("let", name_bytes) {
    name = parse_name(edit input)
    input.expect_token("=")
    value = parse_expr(edit input, edit deepest)
    return :let(name, value, parse_after(edit input, edit deepest, "in"))
  }

  if input.eat_keyword("if", name_bytes) {
    condition = parse_expr(edit input, edit deepest)
    if_true = parse_after(edit input, edit deepest, "then")
    return :branch(condition, if_true, parse_after(edit input, edit deepest, "else"))
  }

  name = parse_name(edit input)
  if input.eat_token("(") {
    :call(name, parse_items(edit input, edit deepest, ")"))
  } else {
    :name(name)
  }
}

fn parse_after(edit input: Scanner, edit deepest: Depth, keyword: Str) -> Expr {
  claim input.remaining() <= old input.remaining()
  claim if succeeds { deepest == max(old deepest, result.node.depth()) }

  if not input.eat_keyword(keyword, name_bytes) { fail input.error("expected \"{keyword}\"") }
  parse_expr(edit input, edit deepest)
}

// Reads expressions with commas between them, and then the closing bracket.
fn parse_items(edit input: Scanner, edit deepest: Depth, close: Str) -> List<Expr> {
  claim input.remaining() <= old input.remaining()
  claim if succeeds {
    deepest == max(old deepest, highest(result.map(item => item.node.depth())))
  }

  var items = List<Expr>()
  while not input.eat_token(close) {
    invariant deepest == max(old deepest, highest(items.map(item => item.node.depth())))

    items.push(parse_expr(edit input, edit deepest))
    if input.eat_token(",") { continue }
    input.expect_token(close)
    break
  }

  items
}

fn parse_name(edit input: Scanner) -> Text {
  claim input.remaining() <= old input.remaining()

  start = token_start(edit input)
  name = parse_word(edit input)
  if keywords.has(name) {
    fail input.error_at(start, "expected a name, and not \"{name}\"")
  }

  name
}

fn parse_word(edit input: Scanner) -> Text {
  claim input.remaining() <= old input.remaining()

  if input.skip_to_token() is not some('a'..='z' | 'A'..='Z' | '_') {
    fail input.error("expected a name or a value")
  }

  input.eat_while(name_bytes)
}

fn parse_number(edit input: Scanner) -> Text {
  start = input.offset()
  input.skip_while(digits)
  if input.rest.get(1) is some('0'..='9') and input.eat(".") { input.skip_while(digits) }
  input.text_since(start)
}

// Reads the rest of a string, after its opening quote.
internal fn parse_string(edit input: Scanner) -> Text {
  claim input.remaining() <= old input.remaining()

  var text = ""
  loop {
    text.add(input.eat_until_one_of(string_stops))
    if input.eat("\"") { return text }
    if not input.eat("\\") { fail input.error("expected a closing quote") }

    text.add(match input.next() {
      some('"') => "\""
      some('\\') => "\\"
      some('n') => "\n"
      some('t') => "\t"
      else => fail input.error("expected \", \\, n or t after a backslash")
    })
  }
}

// The depth of a node whose deepest child has this one.
fn one_deeper(depth: Depth) -> Depth { Depth.of(depth + 1) else fail TooDeep {} }

fn token_start(edit input: Scanner) -> Size {
  _ = input.skip_to_token()
  input.offset()
}

// Looking for the next token may have skipped some spaces, which aren't part of the node.
fn ending_here(input: Scanner, start: Size, take node: Node) -> Expr {
  Expr { node, span: Span { start, end: start + input.text_since(start).trim_end().size } }
}
