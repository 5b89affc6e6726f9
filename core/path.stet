// Paths such as "orders[].items", which name an input or the values inside one.

pub type Step =
  | item  // Any item of a list, which is written "[]".
  | field(Text)

pub data BadPath { path: Text }

pub BadPath is Shown {
  fn text(self) -> Text { "\"{@path}\" isn't a path such as orders or orders[].items" }
}

// Reads a path. Its first step is the field that names the input.
pub fn parse_path(path: Str) -> List<Step> fails BadPath {
  claim if succeeds { result.size > 0 }

  var steps = List<Step>()
  for segment in path.split('.') {
    name = segment[..segment.find('[') else segment.size]
    brackets = segment[name.size..]
    lists = brackets.size / 2
    if not is_field_name(name) or brackets != "[]".repeat(lists) { fail BadPath { path } }
    steps.push(:field(name))
    steps.grow_by(lists, :item)
  }

  steps
}

// A space is refused because it's most likely a slip, which would leave the real input unlimited.
fn is_field_name(name: Str) -> Bool {
  not name.is_empty() and not name.has(']') and not name.has(' ')
}

// A rule can make up a path as long as itself, and use it many times. Reported paths stop growing
// at this size, so that a report stays in proportion to its rule.
const longest_reported_path = 256

// Returns the path of a part of the value at `path`. The path of all the inputs together is empty.
internal fn extend_path(path: Str, step: Step) -> Text {
  claim never panics
  claim terminates

  if path.size >= longest_reported_path and path.ends_with("…") { return path }

  extended = match step {
    :item => "{path}[]"
    :field(name) => if path.is_empty() { "{name}" } else { "{path}.{name}" }
  }

  if extended.size <= longest_reported_path { return extended }
  "{extended.first_bytes(longest_reported_path)}…"
}

// How a verdict writes a path.
internal spec fn name_of(path: [Step]) -> Text {
  last = path.last() else return ""
  extend_path(name_of(path[..path.size - 1]), last)
}
