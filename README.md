# costlimit
This Stet package tells you how expensive a user-written rule could be, before you run it. It's for a program, called the *host*, that lets its customers write rules such as `orders.filter(o => o.note.contains("gift"))`.

You declare how large your inputs can be and what your operations cost. The package gives you an upper bound on the rule's work and on its result, and names the part that costs most. For a rule that's over budget, it finds the largest limit on an input that would pass. It doesn't evaluate rules: your program does.

## Checking a rule
Add the package with `stet add DIR scope/costlimit`, where DIR is this folder. This program then checks one rule against a budget.

```stet
import scope/costlimit { Budget, Declarations, estimate, largest_limit, parse }

fn main() {
  // There are at most 100 orders, and each one's note has at most 500 bytes.
  var host = Declarations.new()
  host.input("orders", 100)
  host.input("orders[].note", 500)

  // `contains` takes two arguments, costs their sizes multiplied, and returns a boolean.
  host.operation("contains", 2, cost: :product(:size(0), :size(1)), output: :scalar)

  rule = parse(`orders.filter(o => o.note.contains("gift"))`)
  found = estimate(host, rule)
  Console.print("{found.cost} steps, mostly in {found.costliest.label}")

  budget = Budget { cost: 50_000 }
  if found.fits(budget) { return }
  if largest_limit(host, rule, "orders", budget) is :up_to(most) {
    Console.print("it would pass with {most} orders")
  }
}
```
It prints:
```
200,502 steps, mostly in contains
it would pass with 24 orders
```
Each node of the rule costs one step, as does each pass of a loop, and a call adds what you declared. The bound supposes the worst: that a branch takes its dearer side, a filter keeps everything and no loop stops early.

You can limit three things about an input.
- Its **size** is a list's number of items, or a text's bytes. `host.input` limits that.
- Its **total** is its size plus the totals of all that it holds, which is what a deep `==` goes through. `host.input_total` limits that.
- Its **magnitude** is a number's distance from 0, rounded up, which is what `range(n)` depends on. `host.input_magnitude` limits that.

You only need the limits that a rule depends on. If one is missing, you get a *verdict* in place of a number, such as `:unbounded("events")`, which names the input to limit. If the arithmetic passes 2^63 - 1, or an operation promises no bound, you get `:too_large`. A cost of either kind fits no budget.

[REFERENCE.md](REFERENCE.md) has the rule language, each kind of declaration, answer and error, and how long an estimate takes. For a longer example that prints breakdowns, run `stet run demo/main.stet`, or add `-- 'orders.sort()'` to try a rule of your own. Its declarations are in demo/shop.stet.

## What your program has to do
The bounds hold only if your declarations are honest and your evaluator works as the package expects. **Nothing checks either,** so a slip can make a bound too low with no warning.

### Enforce your limits
- Refuse real inputs that break a limit. An infinity is over every magnitude limit.
- A total limit on a path that goes through `[]` also promises a list with no fields there, so enforce that too.
- Limit a rule's length where rules come in, since an estimate's time grows with it. A hostile rule can take around 1,000 times its length in memory.

### Evaluate a rule as it was estimated
Evaluate the same tree that you estimated, and keep to core/evaluation.stet, which defines an evaluation and its costs. These are easy to miss.
- **Only lists have items.** Make it an error to loop over a text or a record. The same goes for indexing one, if you declare that as `:part(0, [:item])`. So `let k = "items" in order[k]` has to be an error, since only a written text is read as a field.
- **Only records have fields.** Make something like a list's first item an operation.
- **A tree that you built may be of any depth.** Call `estimate`, which refuses one that's over 500 deep, before any code of yours recurses over it.

### Declare each operation for the worst that a rule could pass it
- **A cost has to cover any arguments.** An `==` that compares whole values costs `:min(:total(0), :total(1))`, and not a constant.
- **A total doesn't count a record's fields,** only their totals. So a record of a million numbers has total 0. If an operation goes through fields, as `==` does, cap their number and allow for them in its cost. A budget's `output_total` doesn't limit them either.
- **A `:scalar` holds nothing.** If an operation that's declared so returns a record, a loop over one of its fields is counted as no passes. Declare it with `:at_most` or `:part`.
- **A number in place of an error needs declaring.** If `xs[i]` gives -1 for a missing item, that isn't a `:part` of `xs`. Add it with `:either`.

### Take care with numbers
- **Cap the digits of exact numbers,** in inputs, written numbers and every result. The demo's shop makes more than 38 an error. Without a cap, a constant cost is dishonest for a comparison as well as for arithmetic. A rule of 694 bytes that squares 3 forty times costs 203, though its exact result wouldn't fit in memory. No formula can count digits: starting from 0.3, they double at each step while the magnitude stays at 1.
- **Don't round upward.** A float may round a large sum, product or written number up past its exact bound, and rounding to the next ten does that to a small one. Use exact arithmetic with a cap on its digits, or allow for the rounding in your formulas.
- **Take a written value exactly as it's written.** An operation has to keep to its declaration for that value, or for the one that a local was given, even if you round it or never evaluate it. A float can't tell 9007199254740993 from the number before it. Hold it exactly or make the call an error, as you would past your cap on digits, and don't carry on with 0.
- **Never return an infinity.** Wherever you declare a `:number`, an overflow or a division by 0 has to be an error.
- **Don't read a text or a boolean as a number.** Both have magnitude 0, so `range("1000")`, `"1000" + 1` and counting `true` as 1 have to be errors. Declare a conversion as `:scalar`, or enforce a cap on it and declare that.
- **Make a negative count or start an error.** If `xs.take(-1)` gives all but one item, it gives many for a magnitude of 1. And `range(-5, 5)` would have ten numbers, though 5 less 5 is 0.
- **Make a fraction an error where it's taken off.** A magnitude is rounded up, so `orders.drop(2.5)` is taken to drop three. If it drops two, it leaves one too many.
- **Allow for negative numbers in a formula.** `2 - 5` has magnitude 3, so declare the operator `-` with a sum, and not a difference. The minimum of -9 and 2 has the larger magnitude, so declare it with `:max(:magnitude(0), :magnitude(1))`, and not with `:min`.

## What's proved
These are about calls that return an answer. They start from a rule's tree and a path's steps, and not from their text.
- **The bound holds.** If your declarations are honest and your evaluator keeps to core/evaluation.stet, no evaluation costs more than the bound, or gives a result with a larger size, total or magnitude at any depth. So a rule that `fits` a budget never goes over any part of it.
- **A huge bound never wraps around.** The proof above counts with numbers of any size, and each sum or product of two bounds is exact or `:too_large`.
- **A difference is never below 0,** for a call or in a bound. The other proofs here cover differences too, however they nest.
- **The bound is no higher than REFERENCE.md's rules make it.** The cost, and the result's sizes, totals and magnitudes, are exactly those of core/plain.stet, which writes those rules out plainly. A real evaluation may still cost much less.
- **An unbounded verdict names the right input.** The cost is unbounded just when those rules work it out from an input with no limit, as when a rule is a loop over one. The verdict names such an input, and the kind of limit that it lacks. Nor does the verdict on the result's size, total or magnitude ask for a limit that you've declared. Which of several inputs is named, and how its path is spelled, are only tested.
- **The offered limit passes, and no larger one does,** whichever kind you asked about. After `:up_to(n)`, the rule fits if you declare n or less, and doesn't with more or with no limit. It fits with any limit after `:not_needed`, and never after `:impossible`. That a limit other than n doesn't get the rule refused is only tested. If you enforce n, any lists that it promises and your other limits, no evaluation goes over the budget.
- **No path is both a promised list and a record with a declared field.** A declaration is refused for that just when it would make one so, and a refused declaration changes nothing. A search gives no answer for a limit that would be refused.
- **The breakdown adds up.** The own costs of its counted parts add up to the bound, even one that's too large or unbounded. `costliest` is one of those parts, and none has a higher own cost.

No tree that `parse` returns is over 500 deep. `parse`, `estimate` and `largest_limit` are also proved to end, though not to end soon, or without a panic. Indexes and the depth of the stack are checked at run time, where a failure would be a panic and not a wrong bound.

## What's only tested
These are checked by examples and by random rules, some of which are run by a plain interpreter that counts its steps.
- **The proof's idea of an evaluation fits a real one.** It covers what that interpreter does for each kind of node, with loops that stop early, and with an error at any step.
- **Rules and paths are read correctly,** with every pair of operators tried. The name in a verdict reads back as the same path, unless it's been cut short.
- **Each line of the breakdown is right.** Its runs and own cost cover the real ones, and its total follows from its children's, on the cheaper side of a branch too. Sizes, labels and ties have examples.
- **Verdicts lead to an answer.** If you keep declaring the limit that the verdict asks for, you end with a number or `:too_large`, unless a name is cut short or a limit is refused. REFERENCE.md says what to do about a refusal, and the tests follow that advice.
- **Verdicts don't ask for more than a rule needs.** None in the breakdown, or on a value inside the result, asks for a limit that you've declared. In rules that use no magnitudes, each limit that's asked for is needed, unless a `:min` or a total limit lets another do instead.
- **`:too_large` doesn't hide a missing limit.** In rules with small numbers, what's too large is still so once the inputs have limits, unless those are low enough to make a count 0.
- **One kind of limit doesn't disturb another.** A total limit changes no size, nor the input that a size's verdict names, unless an operation's output is sized by a `:total`. A magnitude limit changes no cost, size or total, unless an operation names a magnitude.
- **The right things are refused.** That covers which rules are refused, that changing a limit doesn't get one refused, which path `ListWithFields` names, and that a search only fails with it when declaring the limit would.
- **Hostile rules don't crash or stall an estimate.** Scripts run rules of a megabyte, and compare the time for wide inputs and narrow ones, and for deep paths and shallow ones. Tests compare the memory that's allocated for few records and for many, and for longer paths and shorter ones. The times in REFERENCE.md were measured by hand.
