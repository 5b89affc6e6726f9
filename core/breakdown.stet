// Shares a rule's cost out among its nodes.

import ./bound { Bound }
import ./expr { Expr, Node, Span }
import ./rank { add, associates, distributes, level, multiply, too_large }
import ./walk { Tally, total_level }

// One node of a rule. Its costs are totals for an evaluation of the whole rule.
pub data Part {
  label: Text,  // Such as "filter", "if", ".items" or an operation's name.
  span: Span,
  depth: Int,
  runs: Bound,      // How many times it may be evaluated.
  own_cost: Bound,  // This leaves out the nodes inside it.
  total_cost: Bound,
  size: Bound,       // The size of its value.
  is_counted: Bool,  // This is false on the cheaper side of a branch, which the bound leaves out.
}

// The counted parts' own costs, added up. Past the largest Int, that's too large or unbounded.
internal spec fn counted_cost(parts: [Part]) -> Int {
  claim result >= 0
  claim if result < too_large() { result == parts.sum(part => part.share()) }

  last = parts.last() else return 0
  add(counted_cost(parts[..parts.size - 1]), last.share())
}

spec fn Part.share(self) -> Int {
  if @is_counted { level(@own_cost) } else { 0 }
}

// Where a node stands in the rule.
data Place { depth: Int = 0, runs: Bound = :at_most(1), is_counted: Bool = true }

// What a cost adds to the bound, if it's paid on each run from this place.
spec fn Place.share(self, cost: Int) -> Int {
  if @is_counted { multiply(level(@runs), cost) } else { 0 }
}

// Lists the nodes of a rule, each before the ones inside it.
internal fn break_down(rule: Expr, tally: Tally) -> List<Part> {
  proved require tally.adds_up(rule.node)
  claim counted_cost(result) == level(tally.cost)

  var parts = List<Part>()
  add_parts(edit parts, rule, tally, Place {})
  parts
}

fn add_parts(edit parts: List<Part>, expr: Expr, tally: Tally, place: Place) {
  proved require tally.adds_up(expr.node)
  claim counted_cost(parts) == add(counted_cost(old parts), place.share(level(tally.cost)))

  parts.push(Part {
    label: label(expr.node),
    span: expr.span,
    depth: place.depth,
    runs: place.runs,
    own_cost: place.runs.times(tally.own),
    total_cost: place.runs.times(tally.cost),
    size: tally.size,
    is_counted: place.is_counted,
  })

  spec so_far = counted_cost(parts)
  prove so_far == add(counted_cost(old parts), place.share(level(tally.own)))

  spec inner = tally.inner_cost(expr.node)
  prove place.share(level(tally.cost))
      == add(place.share(level(tally.own)), place.share(inner)) by {
    distributes(level(place.runs), level(tally.own), inner)
  }

  inside = Place { ..place, depth: place.depth + 1 }
  children = tally.children
  match expr.node {
    :literal(_) | :name(_) => {}
    :field(record, _) => add_parts(edit parts, record, children[0], inside)
    :list(items) | :call(_, items) => for i, item in items {
      invariant counted_cost(parts) == add(so_far, place.share(total_level(children[..i])))

      proof distributes(level(place.runs), total_level(children[..i]), level(children[i].cost))
      add_parts(edit parts, item, children[i], inside)
    }
    :branch(condition, if_true, if_false) => {
      left_out = Place { ..inside, is_counted: false }
      (yes, no) = if children[2].cost.exceeds(children[1].cost) {
        (left_out, inside)
      } else {
        (inside, left_out)
      }

      proof distributes(
        level(place.runs),
        level(children[0].cost),
        max(level(children[1].cost), level(children[2].cost)),
      )
      add_parts(edit parts, condition, children[0], inside)
      add_parts(edit parts, if_true, children[1], yes)
      add_parts(edit parts, if_false, children[2], no)
    }
    :let(_, value, body) => {
      proof distributes(level(place.runs), level(children[0].cost), level(children[1].cost))
      add_parts(edit parts, value, children[0], inside)
      add_parts(edit parts, body, children[1], inside)
    }
    :iterate(_, source, _, body) => {
      repeated = Place { ..inside, runs: place.runs.times(children[0].size) }
      spec all_passes = multiply(level(children[0].size), level(children[1].cost))
      prove level(repeated.runs) == multiply(level(place.runs), level(children[0].size))
      prove repeated.share(level(children[1].cost)) == place.share(all_passes) by {
        associates(level(place.runs), level(children[0].size), level(children[1].cost))
      }

      proof distributes(level(place.runs), level(children[0].cost), all_passes)
      add_parts(edit parts, source, children[0], inside)
      add_parts(edit parts, body, children[1], repeated)
    }
  }

  prove counted_cost(parts) == add(so_far, place.share(inner))
}

fn label(node: Node) -> Text {
  match node {
    :literal(_) => "literal"
    :name(name) | :call(name, _) => name
    :field(_, name) => ".{name}"
    :list(_) => "list"
    :branch(_, _, _) => "if"
    :let(name, _, _) => "let {name}"
    :iterate(kind, _, _, _) => kind.name
  }
}

// Returns the counted part whose own cost is highest, and the first of them if there's a tie.
internal fn costliest(parts: [Part]) -> Part? {
  claim (result is none) == parts.all(part => not part.is_counted)
  claim if result is some(worst) {
    worst.is_counted and parts.has(worst) and every part in parts {
      not (part.is_counted and part.own_cost.exceeds(worst.own_cost))
    }
  }

  var worst = try parts.find_where(part => part.is_counted)
  for i, part in parts {
    if part.is_counted and part.own_cost.exceeds(parts[worst].own_cost) { worst = i }
  }

  parts[worst]
}
