# Reviews

## 2027-01-09, at 6b0e99e
I found one bug, a stall, and no wrong bound for honest declarations.

### What I tried
All of it was through a separate program that adds the package, with the demo's declarations and a few more operations.
- 60,000 random rules against a printer and an interpreter of my own. Every tree and span was right, and no cost, size, total or magnitude went over its bound. Damaged copies of those rules caused no panic.
- 20,000 calls of `largest_limit`, of all three kinds, each checked by `estimate` at the answer and one above it.
- README.md's example, and differences at 0, at 2^63, with fractions, and through locals that hide each other.
- Each kind of node at depths 500, 501 and 200,000, and a built tree 5 million deep. Odd paths, and names at 256 and 257 bytes.
- Rules of half a megabyte under 490 levels of each kind of node, and 1,000 records inside 60 lists.

### Bug: a customer's rule can stall `largest_limit` for minutes, through the name in its verdict
**Input.** The demo's `shop()`, unchanged, and this rule of 102 KB. The last two lines do what README.md suggests under "Answers".
```stet
deep = "page.take(1).any(x => {"x.take(1).any(x => ".repeat(119)}x == x{")".repeat(120)}"
rule = parse("let p = {deep} in [{"page,".repeat(20_000)}]")
:unbounded_total(name) = estimate(host, rule).cost else return
_ = largest_limit(host, rule, name, Budget { cost: 1_000_000 }, :total)
```
The name is `page` and then `[]` 120 times. That's 244 bytes, so it isn't cut short.

**The right answer** is `:up_to(979_275)`, in about a second at most. Rule 6 in NOTES.md says that a customer's rule can't stall the estimate. README.md says that the time is in proportion to the rule's length and the declared records, and no value here may be any of several records. Its slowest `largest_limit` for 10 KB is 1 s, with 1,000 records.

**What it did.** It gave that answer after 133 s.

| | With one `take` in `deep` | With 120 |
|-|-|-|
| `largest_limit`, 10 KB (`page,` 1,600 times) | 0.011 s | 10 s |
| `largest_limit`, 102 KB | 0.15 s | 133 s |

So limiting a rule's length, as README.md advises, isn't enough. If the host then declares that limit by `input_total`, other rules that mention `page` slow down too: `estimate` of `[page,page,…]` at 1 MB went from 0.12 s to 50 s. With a size limit on the same path it took 2 s.

### Gaps for the owner to decide
In the first four, a host that read README.md could think its declarations honest, and get a bound that's too low with no warning. The next commit says so under "What's proved".
1. **A record returned as `:scalar` is taken to be empty.** README.md offered `:scalar` for "anything else with no size", and gives a record no size. With `lookup` declared so, `lookup(1).items.all(i => orders.all(o => true))` costs 5, however many items there are. No output describes a new record with its fields. `:at_most` is honest, but its total is `:too_large`. Should there be one?
2. **A record's fields add nothing of their own to a total.** A record of a million numbers keeps to `input_total("page", 0)`. Then `page == page` costs 3 with README.md's declaration of `==`, and `orders.map(o => orders.map(p => page))` has total 10,100, though it holds that record 10,000 times. Should each field count 1?
3. **Indexing a record by a key isn't followed to its field.** With `"[]"` declared as `:part(0, [:item])`, as README.md suggested, `orders[0]["items"].all(i => true)` asks for a limit on `orders[][]`. No order has such items, and with a limit of 0 the rule costs 8, where `orders[0].items.all(i => true)` costs 46. Yet indexing is the only way for a parsed rule to spell a field such as `labels["app.name"]`.
4. **A loop over a text is accepted, but isn't covered.** `"abc".map(c => c)` has total 3. If the host loops over characters, it's really 6.
5. **A negative or fractional start gives too low a bound** unless the host makes it an error, as README.md warns. `range(-5, 5)` has size 5, and `range(2.5, 7)` has size 4.
6. **Only written values are taken off,** as NOTES.md asks about. A customer is billed for 2,027 years by `range(2000 + 20, 2027)`, and for 60 events by `events.slice(page.size, page.size + 10)`.

## 2027-01-09, at ab88593
I found no new bug. The code hasn't changed since the review above, so its stall is still open.

### What I tried
I looked where that review didn't, through programs and tests that aren't committed.
- 100,000 random hosts, with random formulas and outputs, each with a built tree whose names hold quotes, brackets, spaces and newlines. The verdict and the blame followed NOTES.md's rules for ties. Declaring each limit that any verdict asked for, about 300,000 in all, always ended, and none was asked for twice. Those declarations didn't change an earlier estimate's output.
- Rule 9, against be7e5e0, from before differences. 100,000 random hosts without one gave the same breakdowns and offered limits, in the same time. So did that commit's megabyte rules, in 7 s either way.
- Rules 500 deep inside tasks, and built as JavaScript and as Wasm. None ran out of stack.
- 2^63 - 1 as a limit, a divisor, a cost and a budget, and operations with no arguments.
- The demo with empty rules, broken UTF-8, odd spaces and bad escapes. A release of a program that adds the package.
- Other slow rules. The worst took 4 s for 1 MB, and 3 s in `largest_limit` for 10 KB with an answer near 2^63. That's twice README.md's 2 s for deep lists, but it grows in proportion.

### More gaps for the owner to decide
The first two can let a rule pass that shouldn't, with no warning. They aren't listed as bugs because the declarations are, strictly, dishonest, but README.md leads a host to make them.
1. **Exact arithmetic isn't a constant cost, and no formula can count a number's digits.** README.md declares `*` as `:constant(1)` and says "Use exact arithmetic", and the demo does both. Take `let x = 3 in`, then `let x = x * x in` 40 times, then `x`. That rule of 694 bytes costs 203, has size and total 0, and is "within budget", but its exact result takes 218 GB. With only 26 squarings it costs 133, and took Python 59 s. A cost worked out from magnitudes refuses that rule, but not the same one starting from `0.3`, whose magnitude stays 1 while its digits double. Should README.md tell a host to cap a number's digits, and make it an error to pass the cap?
2. **A verdict can ask for a total limit that promises a list where the host has declared a record.** With the demo's declarations, `orders.all(o => o.take(1) == o.take(1))` asks for one on `orders[][]`. So does `orders[0]["id"] == orders[1]["id"]`, if indexing is a `:part(0, [:item])`. No order has items, so 0 looks true, and it's accepted beside the limits on an order's fields. `orders == orders` then asks for a size limit on `orders[]`, and with 0 it costs 103. `orders` now has total 100, while `orders.map(o => o.address)` has 30,100. So one customer's mistaken rule lowers the bounds on everyone's. Should a promise of a list be refused on a path that has declared fields?
3. **A misspelled path gets a confident answer from `largest_limit`.** For the demo's rule about banned words, `orders[].items` gives `:up_to(0)`, but `orders[].itmes` and `orders.items` give `:impossible`. NOTES.md allows any path that starts with a declared input.
4. **`:too_large` can hide the input that needs a limit,** as NOTES.md says of `:some_of`. With `/` declared as `:scalar`, `events.take(page.size / 2).all(e => true)` is "too large to count" and names no input, though a limit of 330 on `events` makes it fit a budget of 1,000.
