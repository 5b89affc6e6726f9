// Reads a rule's text. README.md shows the syntax.

import scan { ParseError, Scanner }
import ./expr { Expr, Loop, Node, Span, max_rule_depth }

const digits = ascii_set("0123456789")
const name_bytes = ascii_set_where(c => c is 'a'..='z' | 'A'..='Z' | '0'..='9' | '_')
const string_stops = ascii_set("\"\\")
const keywords: List<Text> = ["let", "in", "if", "then", "else", "true", "false"]

// A higher level binds more tightly. An operator comes before any other that it starts with.
const operators: List<(Text, Int)> = [
  ("||", 1),
  ("&&", 2),
  ("==", 3),
  ("!=", 3),
  ("<=", 3),
  (">=", 3),
  ("<", 3),
  (">", 3),
  ("+", 4),
  ("-", 4),
  ("*", 5),
  ("/", 5),
  ("%", 5),
]

const prefix_level = 6

pub fn parse(text: Str) -> Expr fails ParseError {
  // A host can recurse over any tree that it's given.
  claim if succeeds { result.node.depth() <= max_rule_depth }

  var input = scan.new(text)
  rule = parse_expr(edit input) catch TooDeep(_) {
    fail input.error("the rule is nested more than {max_rule_depth} deep")
  }

  input.expect_end()
  rule
}

// Reads an expression, up to the first operator that binds no more tightly than `level`.
fn parse_expr(edit input: Scanner, level: Int = 0) -> Expr {
  claim input.remaining() <= old input.remaining()

  max_depth max_rule_depth

  start = token_start(edit input)
  var left = parse_operand(edit input)
  while eat_operator(edit input, level) is some((operator, its_level)) {
    right = parse_expr(edit input, its_level)
    left = ending_here(input, start, :call(operator, [left, right]))
  }

  left
}

fn eat_operator(edit input: Scanner, level: Int) -> (Text, Int)? {
  _ = input.skip_to_token()
  (operator, its_level) = try operators.first_where(((symbol, _)) => input.rest.starts_with(symbol))
  if its_level > level and input.eat(operator) { (operator, its_level) } else { none }
}

fn parse_operand(edit input: Scanner) -> Expr {
  claim input.remaining() <= old input.remaining()

  start = token_start(edit input)
  for operator in ["!", "-"] {
    if not input.eat(operator) { continue }
    operand = parse_expr(edit input, prefix_level)
    return ending_here(input, start, :call(operator, [operand]))
  }

  var operand = parse_primary(edit input)
  loop {
    node: Node = if input.eat_token(".") {
      parse_member(edit input, operand)
    } else if input.eat_token("[") {
      index = parse_expr(edit input)
      input.expect_token("]")
      :call("[]", [operand, index])
    } else {
      return operand
    }

    operand = ending_here(input, start, node)
  }
}

// Reads what follows a dot: a field, a loop, or a call whose first argument is `subject`.
fn parse_member(edit input: Scanner, take subject: Expr) -> Node {
  claim input.remaining() <= old input.remaining()

  name = parse_word(edit input)
  if not input.eat_token("(") { return :field(subject, name) }

  kind = Loop.from_name(name) else {
    var arguments = parse_items(edit input, ")")
    arguments.insert(0, subject)
    return :call(name, arguments)
  }

  item = parse_name(edit input)
  input.expect_token("=>")
  body = parse_expr(edit input)
  input.expect_token(")")
  :iterate(kind, subject, item, body)
}

fn parse_primary(edit input: Scanner) -> Expr {
  claim input.remaining() <= old input.remaining()

  start = token_start(edit input)
  if input.eat("(") {
    inner = parse_expr(edit input)
    input.expect_token(")")
    return inner
  }

  node = parse_node(edit input)
  ending_here(input, start, node)
}

fn parse_node(edit input: Scanner) -> Node {
  claim input.remaining() <= old input.remaining()

  if input.eat("[") { return :list(parse_items(edit input, "]")) }
  if input.eat("\"") { return :literal(:text(parse_string(edit input))) }
  if input.peek_byte() is some('0'..='9') { return :literal(:number(parse_number(edit input))) }
  if input.eat_keyword("true", name_bytes) { return :literal(:boolean(true)) }
  if input.eat_keyword("false", name_bytes) { return :literal(:boolean(false)) }

  if input.eat_keyword("let", name_bytes) {
    name = parse_name(edit input)
    input.expect_token("=")
    value = parse_expr(edit input)
    return :let(name, value, parse_after(edit input, "in"))
  }

  if input.eat_keyword("if", name_bytes) {
    condition = parse_expr(edit input)
    if_true = parse_after(edit input, "then")
    return :branch(condition, if_true, parse_after(edit input, "else"))
  }

  name = parse_name(edit input)
  if input.eat_token("(") { :call(name, parse_items(edit input, ")")) } else { :name(name) }
}

fn parse_after(edit input: Scanner, keyword: Str) -> Expr {
  claim input.remaining() <= old input.remaining()

  if not input.eat_keyword(keyword, name_bytes) { fail input.error("expected \"{keyword}\"") }
  parse_expr(edit input)
}

// Reads expressions with commas between them, and then the closing bracket.
fn parse_items(edit input: Scanner, close: Str) -> List<Expr> {
  claim input.remaining() <= old input.remaining()

  var items = List<Expr>()
  while not input.eat_token(close) {
    items.push(parse_expr(edit input))
    if input.eat_token(",") { continue }
    input.expect_token(close)
    break
  }

  items
}

fn parse_name(edit input: Scanner) -> Text {
  claim input.remaining() <= old input.remaining()

  start = token_start(edit input)
  name = parse_word(edit input)
  if keywords.has(name) {
    fail input.error_at(start, "expected a name, and not \"{name}\"")
  }

  name
}

fn parse_word(edit input: Scanner) -> Text {
  claim input.remaining() <= old input.remaining()

  if input.skip_to_token() is not some('a'..='z' | 'A'..='Z' | '_') {
    fail input.error("expected a name or a value")
  }

  input.eat_while(name_bytes)
}

fn parse_number(edit input: Scanner) -> Text {
  start = input.offset()
  input.skip_while(digits)
  if input.rest.get(1) is some('0'..='9') and input.eat(".") { input.skip_while(digits) }
  input.text_since(start)
}

// Reads the rest of a string, after its opening quote.
internal fn parse_string(edit input: Scanner) -> Text {
  claim input.remaining() <= old input.remaining()

  var text = ""
  loop {
    text.add(input.eat_until_one_of(string_stops))
    if input.eat("\"") { return text }
    if not input.eat("\\") { fail input.error("expected a closing quote") }

    text.add(match input.next() {
      some('"') => "\""
      some('\\') => "\\"
      some('n') => "\n"
      some('t') => "\t"
      else => fail input.error("expected \", \\, n or t after a backslash")
    })
  }
}

fn token_start(edit input: Scanner) -> Size {
  _ = input.skip_to_token()
  input.offset()
}

// Looking for the next token may have skipped some spaces, which aren't part of the node.
fn ending_here(input: Scanner, start: Size, take node: Node) -> Expr {
  Expr { node, span: Span { start, end: start + input.text_since(start).trim_end().size } }
}
