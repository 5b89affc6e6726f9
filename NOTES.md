# Notes

## Open questions about the spec
None.

## Rules that must always hold
1. If my declarations are honest, no evaluation costs more than the bound, or gives a result with a larger size or total, or with a number in it whose magnitude is over its bound. That goes for a bound that was worked out from a magnitude too. So no evaluation of a rule that fits goes over any part of my budget.
2. A huge bound of any kind never wraps around into a small one, and a difference is never below 0.
3. A loop over an input that has no limit is reported as unbounded, with that input's name. A verdict says whether its path needs a size limit, a total limit or a magnitude limit, and never asks for one that I've already declared.
4. The limit that I'm offered passes, and no larger one does, whichever kind I asked about.
5. The breakdown adds up to the bound, and the part that it blames is one that costs most.
6. A customer's rule can't crash or stall an estimate or a search, even through a name that its verdict gives me. No tree that `parse` gives me is more than 500 deep.
7. No path is ever both a promised list and a record with a declared field.
8. A declaration that's refused changes nothing.

## Other rules
These are the ones that neither README.md nor its reference page, REFERENCE.md, gives.

### Reading a rule
- A local hides an input or an outer local of the same name.
- A written text in square brackets is a field even inside round ones, as in `order[("items")]`, and the breakdown labels it `.items`. Only `parse` reads it so: in a tree that a host built, a call of `"[]"` is always the operation.
- `parse` counts a pair of round brackets, or the square ones around a field's name, as a level while it's open. So 500 of them around a value are refused, though they add nothing to the tree.
- A list that a rule builds counts toward the 64 levels even where a branch or an operation may give an input in its place. So no limit has a say in whether a rule is refused.
- What never runs costs nothing, even a loop over an input with no limit. But a name or an operation that isn't declared is refused even there. An undeclared field isn't refused, and has no limit.

### Declaring
- Declaring a path's limit of the same kind, or an operation of the same name and arity, a second time replaces the first. A size limit can be taken away. A total or a magnitude limit can't, and nor can the promise of a list or a declared field.
- An estimate keeps the declarations that it was made with, whatever is declared afterward.
- A quoted field in a path has the same escapes as a text in a rule. A verdict quotes a field only where it has to, and a name that it cuts short ends in " …". `ListWithFields` spells its path in the same way.

### Bounds and verdicts
- An unbounded verdict names one input, from the first counted part of the breakdown whose own cost is unbounded. Others may show only once that one has a limit. If a value may come from several inputs with no limit, or a `:min` or a `:some_of` compares two, the verdict names one of them.
- If costs tie, the first side of a branch is the one that's counted, and the first node is the one that's blamed.
- If a promised list or a filter has no bound on its total, the verdict asks for what the list rule lacks: first a size limit on the list, and then a total limit on its items. A total limit on the whole list would do too. If the list rule is only `:too_large` for a filter or a `:some_of`, the verdict is that on its source's total.
- An item or a field that a rule takes from a literal, or from a `:scalar`, `:number` or `:text` output, has a size, a total and a magnitude of 0. The exception is that a part of a written text keeps that text's size, so `"abc".x` has size 3.
- A bound that's `:too_large` stays so when it's divided, its logarithm is taken, or anything is taken from it. Only multiplying by 0, or a `:min` with a number, brings it back. So `:too_large` doesn't promise that no limit would help: a lower one may keep a product from passing 2^63 - 1.
- What a difference takes off never gives a verdict. It needs no limit, and a sum or a product in it that passes 2^63 - 1 counts as that number.

### Searching
- `largest_limit` takes any path that starts with a declared input, and may answer with more than its present limit. It checks that the input exists, then that the limit could be declared, and only then looks at the rule. So a search for a limit that would be refused fails even if the rule doesn't need it.
- A total limit that `largest_limit` offers counts on the lists that declaring it would promise, and `:not_needed` only on those that are already promised. So if the promise alone makes a rule fit, the answer is the largest Int.
