// Paths such as "orders[].items", which name an input or the values inside one.

import scan { Scanner }
import ./parse { parse_string }

pub type Step =
  | item  // Any item of a list, which is written "[]".
  | field(Text)

pub data BadPath { path: Text }

pub BadPath is Shown {
  fn text(self) -> Text { "\"{@path}\" isn't a path such as orders or orders[].items" }
}

// Reads a path. Its first step is the field that names the input.
pub fn parse_path(path: Str) -> List<Step> fails BadPath {
  claim if succeeds { result.size > 0 }

  var input = scan.new(path)
  var steps: List<Step> = [parse_step(edit input, is_first: true) else fail BadPath { path }]
  while not input.is_at_end() {
    steps.push(parse_step(edit input, is_first: false) else fail BadPath { path })
  }

  steps
}

// A field whose name has one of these is quoted, as in labels["app.name"]. A space has to be quoted
// because it's most likely a slip, which would leave the real input unlimited.
const needs_quotes = ascii_set(".[] ")

fn parse_step(edit input: Scanner, is_first: Bool) -> Step? {
  claim if result is not none { input.remaining() < old input.remaining() }

  if input.eat("[\"") {
    name = parse_string(edit input) catch _ { return none }
    return if input.eat("]") { :field(name) } else { none }
  }

  if not is_first {
    if input.eat("[]") { return :item }
    if not input.eat(".") { return none }
  }

  name = input.eat_until_one_of(needs_quotes)
  if name.is_empty() { none } else { :field(name) }
}

// A rule can make up a path as long as itself, and use it many times. Reported paths stop growing
// at this size, so that a report stays in proportion to its rule.
const longest_reported_path = 256

// It has a space, so that `parse_path` refuses what's left, and doesn't read it as another path.
const cut_short = " …"

// Returns the path of a part of the value at `path`. The path of all the inputs together is empty.
internal fn extend_path(path: Str, step: Step) -> Text {
  claim never panics
  claim terminates

  if path.ends_with(cut_short) { return path }

  extended = match step {
    :item => "{path}[]"
    :field(name) if name.is_empty() or name.bytes.find_in(needs_quotes) is not none => {
      escaped = name.replace("\\", "\\\\").replace("\"", "\\\"")
      "{path}[\"{escaped}\"]"
    }
    :field(name) => if path.is_empty() { "{name}" } else { "{path}.{name}" }
  }

  if extended.size <= longest_reported_path { return extended }
  "{extended.first_bytes(longest_reported_path)}{cut_short}"
}

// Writes a path as a verdict would.
internal fn path_name(path: [Step]) -> Text {
  var name = ""
  for step in path { name = extend_path(name, step) }
  name
}

// How a verdict writes a path.
internal spec fn name_of(path: [Step]) -> Text {
  last = path.last() else return ""
  extend_path(name_of(path[..path.size - 1]), last)
}
