# Notes

## Open questions about the spec
- **Which language are rules in?** The spec names none. The package takes a tree, which a host can build from its own syntax, and has a parser for a small language of its own.
- **What do the parts that aren't operations cost?** One step each time that a node is evaluated, and one more for each pass of a loop. So no loop is free.
- **Is a loop over an unlimited input unbounded if it can never run,** as inside a loop over an empty list? No: what never runs costs nothing.

## Rules that must always hold
1. If my declarations are honest, no evaluation costs more than the bound, or gives a larger result.
2. A huge bound never wraps around into a small one.
3. A loop over an input that has no limit is reported as unbounded, with that input's name.
4. The limit that I'm offered passes, and no larger one does.
5. The breakdown adds up to the bound, and the part that it blames is one that costs most.
6. A customer's rule can't crash or stall the estimate itself.
