# costlimit
A Stet package that bounds the work and the result size of a user-written rule before it runs. You declare how large your inputs can be and what your operations cost. It follows those sizes through branches, local names and nested loops, and gives you an upper bound, a breakdown by node, and the part that costs most. For a rule that's over budget, it finds the largest limit on an input that would pass. It doesn't evaluate rules: your program does.

Add it with `stet add DIR scope/costlimit`, where DIR is this folder.

```stet
import scope/costlimit { Budget, Declarations, estimate, largest_limit, parse }

fn main() {
  var host = Declarations.new()
  host.input("orders", 100)
  host.input("orders[].note", 500)
  host.operation("contains", 2, cost: :product(:size(0), :size(1)), output: :scalar)

  rule = parse(`orders.filter(o => o.note.contains("gift"))`)
  found = estimate(host, rule)
  Console.print("{found.cost} steps, mostly in {found.costliest.label}")

  budget = Budget { cost: 50_000 }
  if found.fits(budget) { return }
  if largest_limit(host, rule, "orders", budget) is :up_to(most) {
    Console.print("it would pass with {most} orders")
  }
}
```
That prints `200,502 steps, mostly in contains` and `it would pass with 24 orders`. For a longer example that prints breakdowns, run `stet run demo/main.stet`, or add `-- 'orders.sort()'` to try a rule of your own.

## Rules
`parse` reads this language. If you have your own, build an `Expr` (core/expr.stet) from it. Either way, evaluate the same tree that you estimated.

| Write | For |
|-|-|
| `12`, `0.5`, `"text"`, `true`, `[a, b]` | Values. A text can have `\"`, `\\`, `\n` and `\t`. |
| `orders`, `order.items` | An input or a local name, and a field |
| `if c then a else b`, `let x = a in b` | A branch, and a local that's evaluated once |
| `xs.map(x => e)`, `filter`, `any`, `all` | Loops |
| `f(a, b)` or `a.f(b)` | One of your operations |
| `\|\|`, then `&&`, then `== != < <= > >=`, then `+ -`, then `* / %`, then `!a` and `-a`, then `xs[i]` | Operators, loosest first. Each is an operation that you declare by its symbol, and indexing is `"[]"`. |

**Cost.** Evaluating a node costs one step. A loop costs one more for each pass, and a call adds what you declared. The bound takes the dearer side of each branch, and supposes that filters keep everything and that no loop stops early.

**Size.** A list's size is its number of items, and a text's is its bytes. Numbers and booleans have size 0, so an operation such as `range(n)` has to enforce a cap of its own, and declare that. A field is only ever a value that a record holds, so make something like a list's first item an operation.

## Declarations
`host.input(path, limit)` limits the values along a path, such as `orders` or `orders[].items[].name`. `host.input("events")` declares an input with no limit. Any path that you haven't limited is unlimited, which is harmless until a rule's cost or result depends on its size. **You have to enforce these limits** on real inputs.

`host.operation(name, arity, cost, output)` declares an operation. The declaration has to hold for any arguments that a rule could pass, so an `==` that compares long texts doesn't cost a constant. Arguments are numbered from 0, and a path inside one is a list of steps, such as `[:item, :field("name")]`.

| A `Formula` | Is |
|-|-|
| `:constant(n)`, `:size(i)` | A number, or the size of argument i |
| `:size_at(i, path)` | The size of the largest value along a path in argument i |
| `:sum(a, b)`, `:product(a, b)`, `:max(a, b)`, `:min(a, b)` | Two formulas, combined |
| `:divided(a, n)`, `:log2(a)` | A quotient or a logarithm, rounded up |

| An `Output` | Says that the result is |
|-|-|
| `:scalar` | A number, a boolean or anything else with no size |
| `:at_most(formula)` | A text or any other value, with nothing in it larger than that |
| `:list(formula, output)` | A list of at most so many items, each as the output says |
| `:part(i, path)` | A value along a path in argument i, perhaps cut down or reordered. `:part(0, [:item])` suits indexing, and `:part(0, [])` a sort. |
| `:either(a, b)` | One of two outputs |

## Answers
`estimate` returns an `Estimate`, or fails with a `RuleError` if the rule uses a name or an operation that you haven't declared, or nests too deeply.
- `cost` is a `Bound`: `:at_most(n)`, `:too_large` if the arithmetic passed 2^63 - 1, or `:unbounded("events")`, which names an input that needs a limit.
- `output.size` bounds the result's size, and `output.at([:item]).size` that of its items.
- `breakdown` has a `Part` for each node, with its place in the text, how often it runs, its cost with and without the nodes inside it, and its size. `costliest` is the one whose own cost is highest, leaving out the cheaper side of each branch.
- `fits(budget)` says whether the rule passes. A `Budget` has a `cost`, and may have an `output_size`, which limits `output.size`.

`largest_limit` returns `:up_to(n)`, `:not_needed` if the rule passes with no limit on that input, or `:impossible` if even 0 wouldn't pass.

A rule may nest 500 deep, where each operator in a chain is a level, and may build lists that nest 64 deep. An estimate's time is in proportion to the rule's length, so limit that where rules come in. A megabyte takes about 0.2 s, but a hostile one can take 15 s if it keeps choosing between inputs that have a hundred declared fields. `largest_limit` walks the rule up to 65 times.

## What's proved
- If your declarations are honest, no evaluation costs more than the bound, or gives a result that's larger at any depth. So a rule that `fits` a budget never goes over it. core/evaluation.stet defines an evaluation, with the costs above, and it covers errors and short circuits.
- A huge bound never wraps around. The proof above counts with numbers of any size, and each sum or product of two numbers is exact or `:too_large`.
- The limit in `:up_to(n)` passes and n + 1 doesn't. If you enforce n as well as your other limits, no evaluation goes over the budget.
- No counted part of the breakdown has a higher own cost than the one that's picked from it.

## What's only tested
Random rules are run by a plain interpreter that counts its steps, and there are examples, for these:
- Bounds aren't needlessly high, and a loop over an unlimited input is `:unbounded` with the right name.
- The breakdown's figures cover each node's real runs and steps, and add up to the bound.
- No limit above n + 1 passes either.
- Rules and paths are parsed correctly, and hostile rules don't crash or stall the estimate.
