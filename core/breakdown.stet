// Shares a rule's cost out among its nodes.

import ./bound { Bound }
import ./expr { Expr, Node, Span }
import ./walk { Tally }

// One node of a rule. Its costs are totals for an evaluation of the whole rule.
pub data Part {
  label: Text,  // Such as "filter", "if", ".items" or an operation's name.
  span: Span,
  depth: Int,
  runs: Bound,      // How many times it may be evaluated.
  own_cost: Bound,  // This leaves out the nodes inside it.
  total_cost: Bound,
  size: Bound,       // The size of its value.
  is_counted: Bool,  // This is false on the cheaper side of a branch, which the bound leaves out.
}

// Where a node stands in the rule.
data Place { depth: Int = 0, runs: Bound = :at_most(1), is_counted: Bool = true }

// Lists the nodes of a rule, each before the ones inside it.
internal fn break_down(rule: Expr, tally: Tally) -> List<Part> {
  var parts = List<Part>()
  add_parts(edit parts, rule, tally, Place {})
  parts
}

fn add_parts(edit parts: List<Part>, expr: Expr, tally: Tally, place: Place) {
  parts.push(Part {
    label: label(expr.node),
    span: expr.span,
    depth: place.depth,
    runs: place.runs,
    own_cost: place.runs.times(tally.own),
    total_cost: place.runs.times(tally.cost),
    size: tally.size,
    is_counted: place.is_counted,
  })

  inside = Place { ..place, depth: place.depth + 1 }
  children = tally.children
  match expr.node {
    :literal(_) | :name(_) => {}
    :field(record, _) => add_parts(edit parts, record, children[0], inside)
    :list(items) | :call(_, items) => for i, item in items {
      add_parts(edit parts, item, children[i], inside)
    }
    :branch(condition, if_true, if_false) => {
      left_out = Place { ..inside, is_counted: false }
      (yes, no) = if children[2].cost.exceeds(children[1].cost) {
        (left_out, inside)
      } else {
        (inside, left_out)
      }

      add_parts(edit parts, condition, children[0], inside)
      add_parts(edit parts, if_true, children[1], yes)
      add_parts(edit parts, if_false, children[2], no)
    }
    :let(_, value, body) => {
      add_parts(edit parts, value, children[0], inside)
      add_parts(edit parts, body, children[1], inside)
    }
    :iterate(_, source, _, body) => {
      repeated = Place { ..inside, runs: place.runs.times(children[0].size) }
      add_parts(edit parts, source, children[0], inside)
      add_parts(edit parts, body, children[1], repeated)
    }
  }
}

fn label(node: Node) -> Text {
  match node {
    :literal(_) => "literal"
    :name(name) | :call(name, _) => name
    :field(_, name) => ".{name}"
    :list(_) => "list"
    :branch(_, _, _) => "if"
    :let(name, _, _) => "let {name}"
    :iterate(kind, _, _, _) => kind.name
  }
}

// Returns the counted part whose own cost is highest, and the first of them if there's a tie.
internal fn costliest(parts: [Part]) -> Part? {
  claim (result is none) == parts.all(part => not part.is_counted)
  claim if result is some(worst) {
    worst.is_counted and parts.has(worst) and every part in parts {
      not (part.is_counted and part.own_cost.exceeds(worst.own_cost))
    }
  }

  var worst = try parts.find_where(part => part.is_counted)
  for i, part in parts {
    if part.is_counted and part.own_cost.exceeds(parts[worst].own_cost) { worst = i }
  }

  parts[worst]
}
