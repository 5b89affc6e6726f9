// Writes a tree with every node in parentheses.
fn outline(expr: Expr) -> Text {
  match expr.node {
    :literal(:number(number)) => number
    :literal(:text(text)) => "'{text}'"
    :literal(:boolean(value)) => "{value}"
    :name(name) => name
    :field(record, name) => "(.{name} {outline(record)})"
    :list(items) => "[{items.map(outline).join(" ")}]"
    :call(name, arguments) => "({name} {arguments.map(outline).join(" ")})"
    :branch(a, b, c) => "(if {outline(a)} {outline(b)} {outline(c)})"
    :let(name, value, body) => "(let {name} {outline(value)} {outline(body)})"
    :iterate(kind, source, item, body) => "({kind.name} {outline(source)} {item} {outline(body)})"
  }
}

fn tree(text: Str) -> Text { outline(parse(text)) }

expect tree("a || b && c <= 1 + 2.5 * d") == "(|| a (&& b (<= c (+ 1 (* 2.5 d)))))"
expect tree("a - b - (c - d) / e % f") == "(- (- a b) (% (/ (- c d) e) f))"
expect tree("!a.b != -c * --d") == "(!= (! (.b a)) (* (- c) (- (- d))))"
expect tree("a.f(b, c)[0].in") == "(.in ([] (f a b c) 0))"
expect tree(`a["b.c"][ "map" ][("d")]`) == "(.d (.map (.b.c a)))"
expect tree(`a["b" + "c"]["d".e][["f"]]`) == "([] ([] ([] a (+ 'b' 'c')) (.e 'd')) ['f'])"
expect tree("1.f(now())") == "(f 1 (now ))"
expect tree("[true, false, [],\n iffy, ]") == "[true false [] iffy]"
expect tree(`"a\"\\\n\té "`) == "'a\"\\\n\té '"
expect tree("let a = 1 in if a then b else c + 1") == "(let a 1 (if a b (+ c 1)))"

expect tree("xs.filter(x => x.any(y => y)).map(x => 1).all(x => x)")
  == "(all (map (filter xs x (any x y y)) x 1) x x)"

// The levels as REFERENCE.md gives them, loosest first.
const levels: List<Text> = ["||", "&&", "== != < <= > >=", "+ -", "* / %"]

// Each operator between two values, with its level.
fn infixes() -> List<(Text, Int)> {
  var all = List<(Text, Int)>()
  for level, symbols in levels {
    for symbol in symbols.words() { all.push((symbol, level)) }
  }

  all
}

test "of any two operators, the tighter one groups first, and else the left one" {
  for (first, first_level) in infixes() {
    for (second, second_level) in infixes() {
      expect tree("a {first} b {second} c")
        == if second_level > first_level {
          "({first} a ({second} b c))"
        } else {
          "({second} ({first} a b) c)"
        }
    }
  }
}

test "a prefix is tighter than any operator, and looser than a field or an index" {
  prefix = each("!", "-")
  expect tree("{prefix}a[i].b") == "({prefix} (.b ([] a i)))"
  for (infix, _) in infixes() {
    expect tree("{prefix}a{infix}{prefix}b[i]") == "({infix} ({prefix} a) ({prefix} ([] b i)))"
  }
}

test "any operator can stand in any place that takes an expression" {
  for (infix, _) in infixes() {
    text = "a {infix} b"
    e = "({infix} a b)"
    expect tree("if {text} then {text} else {text}") == "(if {e} {e} {e})"
    expect tree("let x = {text} in {text}") == "(let x {e} {e})"
    expect tree("[{text}][{text}].f({text}).map(x => {text})")
      == "(map (f ([] [{e}] {e}) {e}) x {e})"
  }
}

test "a keyword isn't a name, but a name may begin with one" {
  keyword = each("let", "in", "if", "then", "else", "true", "false")
  expect parse("xs.map({keyword} => 1)") fails ParseError { column: 8, .. }
  expect tree("[{keyword}_, {keyword}1, {keyword}X]") == "[{keyword}_ {keyword}1 {keyword}X]"
}

test "a span covers its node, and no spaces around it" {
  text = "  (a + b) .size  *  f( c )  "
  rule = parse(text)
  :call(_, [left, right]) = rule.node else panic("it's a product")
  expect [rule, left, right].map(expr => text[expr.span.start..expr.span.end])
    == ["(a + b) .size  *  f( c )", "(a + b) .size", "f( c )"]
}

test "a mistake is refused" {
  text = each("", "a b", "a +", "(a", "[a", "[a b]", "[,]", "a.", "a[]", "a = 1", "1.", "then", "é")
  expect parse(text) fails ParseError { .. }
}

expect parse(`"open`) fails ParseError { message: "expected a closing quote", .. }
expect parse(`"\x"`) fails ParseError { .. }
expect parse("let if = 1 in 2") fails ParseError { column: 5, .. }
expect parse("xs.map(x)") fails ParseError { column: 9, .. }
expect parse("if a\nthen b") fails ParseError { message: "expected \"else\"", line: 2, .. }

test "deep nesting is refused before it can overflow the stack" {
  expect parse("[".repeat(500) + "]".repeat(500)) succeeds
  opening = each("(", "[", "-", "f(", "a[", "if ", "let a = ", "a.map(x => ")
  expect parse(opening.repeat(100_000)) fails ParseError {
    message: "the rule is nested more than 500 deep",
    ..,
  }
}

const too_deep = "the rule is nested more than 500 deep"

test "each link of a chain is a level" {
  (first, link) = each(
    ("1", " - 1"),
    ("orders", ".x"),
    ("orders", "[0]"),
    ("orders", `["x"]`),
    ("orders", ".size()"),
  )
  expect parse(first + link.repeat(499)) succeeds
  expect parse(first + link.repeat(500)) fails ParseError { message: too_deep, .. }
}

test "chains that are inside one another add up" {
  chain = " - 1".repeat(300)
  expect parse("(1{chain}){chain}") fails ParseError { message: too_deep, .. }
  expect parse("1{chain} - (1{chain})") succeeds
}

test "a chain of two million operators is refused" {
  refusal = {
    _ = parse("1" + " - 1".repeat(2_000_000))
    ""
  } catch e {
    e.message
  }

  expect refusal == too_deep
}

test "any run of tokens is read or refused, with no panic" (picks: List<u8>) {
  tokens = "a 1 . ( ) [ ] , \" \\ é - == => = let in if then else map".words().list()
  text = picks.map(pick => tokens[Int(pick) % tokens.size]).join(each("", " "))
  rule = parse(text) catch e {
    expect e.offset <= text.size
    return
  }

  expect rule.span.start < rule.span.end <= text.size
}
