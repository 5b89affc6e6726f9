# Notes

## Open questions about the spec
None.

The owner has settled these:
- One value may be any of very many declared records. That takes time for each, and README.md's advice to limit a rule's length is enough.
- A name over 256 bytes is cut short, and the verdict stays unbounded.
- The package has its own rule language.
- A node and a pass of a loop each cost a step.
- What never runs costs nothing, even a loop over an input with no limit.
- A difference takes off only constants, written values and `let` names for them. There are no lower limits.

## Rules that must always hold
1. If my declarations are honest, no evaluation costs more than the bound, or gives a result with a larger size or total, or with a number in it whose magnitude is over its bound. That goes for a cost, a size or a total that was worked out from a magnitude too. No evaluation of a rule that fits goes over any part of my budget.
2. A huge bound, on a cost, a size, a total or a magnitude, never wraps around into a small one.
3. A loop over an input that has no limit is reported as unbounded, with that input's name. A verdict says whether its path needs a size limit, a total limit or a magnitude limit, and never asks for one that I've already declared.
4. The limit that I'm offered passes, and no larger one does, whichever kind I asked about.
5. The breakdown adds up to the bound, and the part that it blames is one that costs most.
6. A customer's rule can't crash or stall an estimate or a search, even through a name that its verdict gives me.
7. No tree that `parse` gives me is more than 500 deep.
8. A difference is never below 0.
9. Differences change no answer for a host that declares none, and leave its speed about the same.
10. No path is ever both a promised list and a record with a declared field.
11. A declaration that's refused changes nothing.

## Other rules
- An unbounded verdict names one input, from the first counted part of the breakdown whose own cost is unbounded. Others may show only once that one has a limit. If a value may come from several inputs with no limit, or a `:min` compares two, the verdict names one of them.
- No kind of limit stands in for another. A loop over an input that has only a total or a magnitude limit is unbounded, and so is the magnitude of one whose size and total limits are 0.
- Some of an argument's items are counted as a `:min` is. So if neither the argument nor the count has a limit, the verdict names one of the two.
- If a promised list or a filter has no bound on its total, the verdict asks for what the list rule lacks: first a size limit on the list, and then a total limit on its items. A total limit on the whole list would do too. If the list rule is only `:too_large` for a filter or some of an argument's items, the verdict is that on its source's total.
- A literal holds nothing, so an item or a field that a rule takes from one has a total of 0. Its magnitude is 0 too, and so is that of a part of a `:scalar`, `:number` or `:text` output.
- An error, or the null that stands for a missing field or item, isn't a number, and has magnitude 0.
- A list that a rule builds counts toward the 64 levels even where a branch or an operation may give an input in its place. So no limit has a say in whether a rule is refused.
- A name in a verdict that's been cut short ends in " …". `ListWithFields` spells its path as a verdict would, and cuts it short in the same way.
- A search for a limit that would be refused fails even if the rule doesn't need that limit, and before the rule is looked at.
- A bound that's `:too_large` stays so when it's divided, its logarithm is taken, or anything is taken from it. Only multiplying by 0, or a `:min` with a number, brings it back. So `:too_large` doesn't promise that no limit would help: a lower one may keep a product from passing 2^63 - 1.
- An unbounded amount keeps its verdict whatever is taken from it. No verdict asks for a limit on what's only taken off.
- In working out what's taken off, a sum or a product that passes 2^63 - 1 counts as that, and isn't `:too_large`.
- A name or an operation that isn't declared is refused even where it could never run. An undeclared field isn't refused, and has no limit.
- `parse` also counts a pair of round brackets as a level while it's open, so 500 of them around a value are refused, though they add nothing to the tree. The square brackets around a field's name count in the same way.
- A written text is a field even in round brackets, as in `order[("items")]`, and the breakdown labels it `.items`. Only `parse` reads it so: in a tree that a host built, a call of `"[]"` is always the operation.
- A local hides an input or an outer local of the same name.
- Declaring a path's size limit, its total limit, its magnitude limit, or an operation's name and arity, a second time replaces the first. A total or a magnitude limit can't be taken away, and nor can the promise of a list or a declared field.
- A quoted field in a path has the same escapes as a text in a rule. A verdict quotes a field only where it has to.
- If costs tie, the first side of a branch is the one that's counted, and the first node is the one that's blamed.
- `largest_limit` takes any path that starts with a declared input and could be given that limit, and may answer with more than its present limit. It varies a size limit unless it's told otherwise.
- A total limit that `largest_limit` offers counts on the lists that declaring it would promise, and `:not_needed` only on those that are already promised. So if the promise alone makes a rule fit, the answer is the largest Int.
