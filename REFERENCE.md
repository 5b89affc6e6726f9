# Reference
This page gives the rule language, the declarations and the answers in full. Start with [README.md](README.md), which also says [what your program has to do](README.md#what-your-program-has-to-do) for any of these bounds to hold. [NOTES.md](NOTES.md) has the finer points, such as ties.

## Rules
`parse` reads this language. If you have your own, build an `Expr` (core/expr.stet) from it.

| Write | For |
|-|-|
| `12`, `0.5`, `"text"`, `true`, `[a, b]` | Values. A text can have `\"`, `\\`, `\n` and `\t`. |
| `orders`, `order.items` | An input or a local name, and a field |
| `order["items"]`, `labels["app.name"]` | A field too, just as after a dot, which needs no operation. Any index but a written text is the operation `"[]"`. |
| `if c then a else b`, `let x = a in b` | A branch, and a local that's evaluated once |
| `xs.map(x => e)`, `filter`, `any`, `all` | Loops |
| `f(a, b)` or `a.f(b)` | One of your operations |
| `\|\|`, then `&&`, then `== != < <= > >=`, then `+ -`, then `* / %`, then `!a` and `-a`, then `xs[i]` | Operators, loosest first. Each is an operation that you declare by its symbol, and indexing is `"[]"`. |

A rule may nest 500 deep, where each operator in a chain is a level, and may build lists that nest 64 deep. `parse` refuses a rule that's over 500 deep, and `estimate` refuses one that's over either limit.

## How a rule is bounded
**Cost.** Evaluating a node costs one step. A loop costs one more for each pass, and a call adds what you declared. The bound takes the dearer side of each branch, and supposes that filters keep everything and that no loop stops early.

**Size.** A list's size is its number of items, and a text's is its bytes. Numbers, booleans and records have size 0.

**Total.** A value's total is its size plus the totals of its items and fields, so `[[1, 2], "abc"]` has total 7. What's held twice counts twice, and a text holds nothing. "The list rule" is n + n × an item's total, for at most n items.

| Value | The bound on its total |
|-|-|
| A literal, or a `:scalar`, `:number` or `:text` output | Its size |
| A written list | Its length plus each item's total |
| A map, or a `:list` output | The list rule |
| A filter, or a `:some_of` output | The list rule, or its source's total if that's smaller |
| An input, or a value inside one | The smallest total limit on its path or on one that leads to it. For a promised list, the list rule if that's smaller. Otherwise unbounded. |
| One of several values | The largest |
| A `:part` output | That part's total |
| An `:at_most` output | `:too_large`, unless its size is 0 |

**Magnitude.** A number's magnitude is its distance from 0, rounded up, so `2.5` has 3. Any other value's is 0, and that includes an error or a null. A number keeps its bound through locals, branches, lists, loops and outputs. Conditions narrow nothing, so `if n < 5 then range(n) else []` still needs a limit on `n`.

| Value | The bound on its magnitude |
|-|-|
| A written number | Exactly that, or `:too_large` past 2^63 - 1. In a tree that you built, anything but digits with an optional point and more digits is `:too_large`. |
| Any other literal, a written list, a loop, or a `:text`, `:list` or `:some_of` output | 0 |
| An input, or a value inside one | Its path's magnitude limit. Otherwise unbounded. |
| One of several values | The largest |
| A `:number` output | Its formula |
| A `:part` output | That part's magnitude |
| A `:scalar` output, or an `:at_most` output and all inside it | `:too_large` |

## Declarations
`host.input(path, limit)` limits the values along a path, such as `orders` or `orders[].items[].name`. Quote a field whose name has a dot, a bracket or a space, as in `labels["app.name"]`. `host.input("events")` declares an input with no limit. Any path that you haven't limited is unlimited, which is harmless until a rule's cost or result depends on its size.

`host.input_total(path, limit)` limits the total of the values along a path, and says that the input exists. It's separate from the size limit, and changes no size. Wherever its path goes through `[]`, you promise a list with no fields. With at most 100 orders, `host.input_total("orders[]", 2_000)` gives `orders` a total of 200,100.

`host.input_magnitude(path, limit)` limits the magnitude of the numbers along a path, such as `orders[].count`, and says that the input exists. It covers that path alone, and promises no list. An unlimited magnitude is harmless until a cost or a size depends on it.

No kind of limit stands in for another. A loop over an input that has only a total or a magnitude limit is unbounded, and so is the magnitude of one whose size and total limits are 0.

**No path can be both a promised list and a record with a declared field.** A field is declared once a declaration of any kind, even with no limit, ends at it or goes through it. Whichever comes second fails with `ListWithFields`, and changes nothing. That error names the path, or the shortest if there are several. So with `orders[].address` declared, a total limit on `orders[][]` is refused, and the error names `orders[]`.

`host.operation(name, arity, cost, output)` declares an operation. Arguments are numbered from 0, and a path inside one is a list of steps, such as `[:item, :field("name")]`.

| A `Formula` | Is |
|-|-|
| `:constant(n)`, `:size(i)` | A number, or the size of argument i |
| `:total(i)` | The total of argument i |
| `:size_at(i, path)` | The size of the largest value along a path in argument i |
| `:magnitude(i)`, `:magnitude_at(i, path)` | The magnitude of argument i, or the largest along a path in it |
| `:sum(a, b)`, `:product(a, b)`, `:max(a, b)`, `:min(a, b)` | Two formulas, combined |
| `:difference(a, b)` | The first formula less the second, or 0 if the second is larger |
| `:divided(a, n)`, `:log2(a)` | A quotient or a logarithm, rounded up |

| An `Output` | Says that the result is |
|-|-|
| `:scalar` | Any number, a boolean or a null. A record isn't one, since it holds values. |
| `:number(formula)` | A number of at most that magnitude |
| `:text(formula)` | A text of at most so many bytes, which holds nothing |
| `:at_most(formula)` | Any value, with no size in it larger than that |
| `:list(formula, output)` | A list of at most so many items, each as the output says |
| `:part(i, path)` | A value along a path in argument i, perhaps cut down or reordered, but with nothing repeated. `:part(0, [:item])` suits indexing a list, and `:part(0, [])` a sort. |
| `:some_of(i, formula)` | A list of some of argument i's items, none repeated, and at most so many. Its size is the smaller of that and the argument's. |
| `:either(a, b)` | One of two outputs |

Wherever this page takes the smaller of two bounds, as `:min` and `:some_of` do, a number beats any verdict. If one is too large and the other is unbounded, you get the unbounded one, since the limit that it asks for may be all that the rule needs.

### Operations on numbers
These are from the demo, where arithmetic is exact, and **a number with more than 38 digits, counting both sides of the point, is an error.** With them, `events.take(10).all(e => true)` costs 34 though `events` has no limit, and `range(2 * 3 + 1)` has size 7.

```stet
host.operation("take", 2, :min(:size(0), :magnitude(1)), :some_of(0, :magnitude(1)))
host.operation("range", 1, :magnitude(0), :list(:magnitude(0), :number(:magnitude(0))))
host.operation("size", 1, :constant(1), :number(:size(0)))

// These costs are constant only because a number with more than 38 digits is an error.
host.operation("+", 2, :constant(1), :number(:sum(:magnitude(0), :magnitude(1))))
host.operation("-", 2, :constant(1), :number(:sum(:magnitude(0), :magnitude(1))))
host.operation("*", 2, :constant(1), :number(:product(:magnitude(0), :magnitude(1))))
```

### Operations that subtract
These are from the demo too, where a count or a position that's negative or isn't a whole number is an error. With them, `range(2020, 2027)` has size 7, and `orders.slice(90, 93)` and `orders.drop(97)` each have size 3 for 100 orders.

```stet
host.operation("drop", 2, :constant(1), :some_of(0, :difference(:size(0), :magnitude(1))))
host.operation("slice", 3, :constant(1), :some_of(0, :difference(:magnitude(2), :magnitude(1))))
span: Formula = :difference(:magnitude(1), :magnitude(0))
host.operation("range", 2, span, :list(span, :number(:magnitude(1))))
```
The bound on a difference is the most that the first formula can be, less the **least** that the second can be. If the first is too large or unbounded, it stays so, with the same verdict. There are no lower limits, so `orders.drop(page.size)` still has size 100: the count may be 0.

| Argument | The least that it can be |
|-|-|
| A written number | Its magnitude, up to 2^63 - 1. In a tree that you built, anything but digits with an optional point and more digits may be 0. |
| A written text | Its size, which is also its total |
| A name that `let` gives one of those, or gives such a name | The same |
| Anything else, such as an input, a branch, a written list, a loop's item or an operation's result | 0, since it may be empty, smaller than its bound, or an error |

The second formula is worked out from those, and from its constants. Where it has a difference of its own, what that takes off counts at its most.

## Answers
`estimate` returns an `Estimate`, or fails with a `RuleError` if the rule uses a name or an operation that you haven't declared, or nests too deeply.
- `cost` is a `Bound`: `:at_most(n)`, `:too_large` if the arithmetic passed 2^63 - 1 or an operation promised no bound, `:unbounded("events")`, which names an input that needs a size limit, or `:unbounded_total("events")` or `:unbounded_magnitude("page.count")`, which name one that needs a limit of that kind. You can pass the name to `largest_limit`, or to `host.input`, `host.input_total` or `host.input_magnitude`, unless it was over 256 bytes and has been cut short, when they fail with `BadPath`. They may also fail with `ListWithFields`, as described below.
- `output.size` bounds the result's size, and `output.at([:item]).size` that of its items. `output.total` bounds its total, and `output.magnitude` its magnitude.
- `breakdown` has a `Part` for each node, with its place in the text, how often it runs, its cost with and without the nodes inside it, and its size. `costliest` is the one whose own cost is highest, leaving out the cheaper side of each branch. All costs that are `:too_large` tie, and so do all that are `:unbounded`.
- `fits(budget)` says whether the rule passes. A `Budget` has a `cost`, and may have an `output_size`, which limits `output.size` and nothing inside the result. So `[events]` has size 1, however long `events` is. To limit the whole result, give it an `output_total`.

`largest_limit(host, rule, path, budget)` varies a size limit. To vary another kind, add `:total` or `:magnitude` as a last argument. The path's other limits stay as they are. It returns `:up_to(n)`, `:not_needed` if the rule passes without that limit, given the lists that you've already promised, or `:impossible` if even 0 wouldn't pass. It fails with `ListWithFields` if declaring that limit would, and with `NoSuchInput` if the path doesn't start with a declared input. A misspelled field isn't refused, and gets an answer as any other would.

**A verdict may ask for a limit that's refused.** That's when a rule treats one of your records as a list, or reads a field of a promised list. Such a rule is probably mistaken, but `estimate` doesn't refuse it. It stays unbounded, so turn it down, and show its author the path in the error. If you want to allow it, and it needs a total limit, put one on the error's path, which covers everything inside. So where a verdict asks for one on `orders[][]`, limit the total of `orders[]`. Nothing can stand in for a size or a magnitude limit, so then the rule has to change.

## How long it takes
An estimate's time is in proportion to the rule's length, times the number of declared records that one value may be, as `x` may be three in `[a, b, c].map(x => …)`. `largest_limit` walks the rule about 8 times plus once for each bit of its answer, and 70 times at most. It copies your declarations each time, which adds 0.5 s for 140,000 paths.

| Rule | `estimate`, for 1 MB | `largest_limit`, for 10 KB and an answer near 200 |
|-|-|-|
| An ordinary one, however deep your paths are, or one that keeps choosing between two wide inputs | 0.2 to 0.3 s | 0.01 to 0.02 s |
| It keeps choosing between lists that nest 60 deep | 2 to 4 s | 0.3 s |
| It keeps choosing among nine or more levels of a path that you've limited 120 lists deep, for each kind of limit there | 3 s | 0.5 s |
| It keeps reading a list of records from what may be any of 100 records | 1.5 s | 0.2 s |
| The same, with 1,000 records | 14 s | 1 s |
