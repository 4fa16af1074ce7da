# Reviews

## 2027-01-06, at ea7499a
No wrong truth, reason or order was found, and no panic. Its one bug, a slow brief refusal, has been fixed, and its questions are settled in NOTES.md.

### What was tried
- 60,000 random rules and histories of reports, from a separate project, against a model in Python that uses truth tables. It compared the calls on answers, `labels`, `is_judged_whole`, `judge`, `shortcuts` and `brief`, with every list's order, and all agreed. They included empty parts, the least and greatest Int as thresholds, about 1,000 rules with exactly 12 repeated labels, and 2,400 with more.
- Record, recursive, tuple, Bool, Char and extreme Int labels, and text that's empty or has line separators, direction marks or combining accents.
- Eleven shapes of chain, at 50,000 and 400,000 steps, and Int labels that differ only in their high bits. All took about linear time.
- The same rule with 6, 12 and 13 repeated labels, to compare times.
- A bad index planted in `shortcuts`, and a panic in `explain`, in a copy. `stet prove` reported both.

## 2027-01-06, at 84939d4
A second review, which looked where the one above didn't. No wrong truth, reason or order was found, and no panic. Its one bug, which stopped a user's release, has been fixed.

### What was tried
- Releasing a user's program: README.md's three examples, the demo, and each call that reads a kept rule by itself.
- Judged and brief answers combined with other answers, which README.md says isn't proved. The first four rules in NOTES.md held for 2,000 random pairs of rules over four labels, on all 256 sets of facts. So did De Morgan's law for the brief answer of a negated `and`, with its order.
- One rule, 200,000 steps deep, and a million facts, shared between threads. Rules that deep were also built in threads and tasks, and returned from `tasks.isolated`.
- Chains of 40,000 calls whose answer is kept in a field, a list, a Map or an `edit` parameter. Each took a few milliseconds.
- Optional, list, Decimal, Duration, `Truth` and `Fact` labels, labels of a megabyte, text with joiners, and an answer joined to itself. A JavaScript build gave the same answers on those, and on a rule 50,000 steps deep.
- Other rules with 12 repeated labels and about 200 mentions, which took at most 0.3 s. With 12 open repeated labels and 50,000 mentions, judging takes 16 s, which README.md allows.
