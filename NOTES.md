# Notes

## Open questions about the spec
- **Should a budget limit the whole result, and not just its outermost list or text?** Today `output_size` limits only the outermost. `let x = [x, x] in …`, sixty times over, costs 243 steps and has size 2, but a host that writes it out has 2^60 items to write. Nor can a formula name a value's total size, so a deep `==` or a `to_json` has to enforce a cap of its own. The alternative is a total size, for both budgets and formulas.
- **Should a rule be refused if one value may be any of very many declared records?** Today it isn't, and each use of that value takes time for each record, as README.md shows. A cap would bound that, but then declaring one more path could get a rule refused.
- **Should a rule be refused if it loops over a path whose name is over 256 bytes and has no limit?** Today it's unbounded, under a name that's cut short and can't be passed back. Whole names would let a rule's breakdown grow with the square of its length.
- **Which language are rules in?** The spec names none. The package takes a tree, which a host can build from its own syntax, and has a parser for a small language of its own.
- **What do the parts that aren't operations cost?** One step each time that a node is evaluated, and one more for each pass of a loop. So no loop is free.
- **Is a loop over an unlimited input unbounded if it can never run,** as inside a loop over an empty list? No: what never runs costs nothing.

## Rules that must always hold
1. If my declarations are honest, no evaluation costs more than the bound, or gives a larger result.
2. A huge bound never wraps around into a small one.
3. A loop over an input that has no limit is reported as unbounded, with that input's name.
4. The limit that I'm offered passes, and no larger one does.
5. The breakdown adds up to the bound, and the part that it blames is one that costs most.
6. A customer's rule can't crash or stall the estimate itself.
7. No tree that `parse` gives me is more than 500 deep.

## Other rules
- An unbounded verdict names one input, from the first counted part of the breakdown whose own cost is unbounded. Others may show only once that one has a limit. If a value may come from several inputs with no limit, or a `:min` compares two, the verdict names one of them.
- A list that a rule builds counts toward the 64 levels even where a branch or an operation may give an input in its place. So no limit has a say in whether a rule is refused.
- A name in a verdict that's been cut short ends in " …".
- A bound that's `:too_large` stays so when it's divided, or its logarithm is taken. Only multiplying by 0, or a `:min` with a number, brings it back.
- A name or an operation that isn't declared is refused even where it could never run. An undeclared field isn't refused, and has no limit.
- `parse` also counts a pair of round brackets as a level while it's open, so 500 of them around a value are refused, though they add nothing to the tree.
- A local hides an input or an outer local of the same name.
- Declaring a path, or an operation's name and arity, a second time replaces the first.
- A quoted field in a path has the same escapes as a text in a rule. A verdict quotes a field only where it has to.
- If costs tie, the first side of a branch is the one that's counted, and the first node is the one that's blamed.
- `largest_limit` takes any path that starts with a declared input, and may answer with more than its present limit.
