# Reviews

## 2027-01-06, at ea7499a
One bug was found, and it's about time. No wrong truth, reason or order was found, and no panic. Times are for an optimized build.

### Bug: a brief refusal takes minutes, where judging it takes a millisecond
**Input.** An applicant meets 12 basic conditions, has none of 3,000 listed diagnoses, and isn't a veteran. The rule is within the limit.

```stet
basic = Rule.all(List.filled_by(12, i => Rule<Text>.of("b{i}")))
listed = Rule.any(List.filled_by(3_000, i => Rule<Text>.of("d{i}")))
rule = basic.and(listed).or(basic.and(Rule.of("veteran")))

var facts = Facts<Text>()
for i in 0..12 { facts.report("b{i}", :yes) }
for i in 0..3_000 { facts.report("d{i}", :no) }
facts.report("veteran", :no)
answer = rule.brief(facts)
```

**The right answer** is no, with 3,001 reasons, in about 3 s at most. The ticket says that a brief answer "may take as long as judging once for each reason, and twice more", and `rule.judge(facts)` takes 1 ms.

**The program** gave that answer after 162 s. With 1,000 diagnoses it took 19 s, where the ticket allows about 0.5 s. It's 0.1 s for the same rule written as `basic.and(listed.or(veteran))`, and 0.1 s with 13 basic conditions.

NOTES.md reads the allowance as judging on the other reasons, which this meets, and README.md warns that trials can double. It's still minutes for an ordinary refusal in which every fact is known.

### For the owner to decide
README.md or NOTES.md names each of these gaps. Each was tried, and could hurt a user.
1. **A small rule with shared parts can use up memory.** Let course n need its own pass, and courses n-1 and n-2: `Rule.all([Rule.of("c{n}"), rules[n - 1], rules[n - 2]])`. With every fact yes, judging 30 courses takes 0.2 s and 160 MB, and 37 take 6 s and 4.7 GB. The calls on answers take 0.2 ms. Even `is_judged_whole()` takes 4 s, so a caller can't ask first. README.md says that a part used twice is judged twice, but not that it takes memory each time.
2. **A brief no can hide a second ground for refusal.** With `a` and `b` both no, `a.and(b)` is `no (a: no)`. An applicant who wins an appeal on `a` is then refused for `b`, which the letter never gave.
3. **Using one part twice can pass the limit, and the answer doesn't say so.** Take `(basic and married and joint_low) or (basic and not married and own_low)`, with every fact yes but `married`. It's yes if `basic` has 11 conditions, and `unknown (married: unknown)` if it has 12, though all 12 are known.
4. **Shortcuts can be slow on a new case.** The bug's rule, with 1,000 diagnoses and no facts, takes 30 s to list its 12 shortcuts. That's within what README.md allows.
5. **Answers from before and after a report can hide a dispute.** Get `a` while it's yes, report it no, get it again, and join the two by `or`. That's `yes (a: yes)`. An earlier ticket chose this, and also that `explain` doesn't quote labels, so the one label `x: yes, y` reads as two facts.

### What was tried
- 60,000 random rules and histories of reports, from a separate project, against a model in Python that uses truth tables. It compared the calls on answers, `labels`, `is_judged_whole`, `judge`, `shortcuts` and `brief`, with every list's order, and all agreed. They included empty parts, the least and greatest Int as thresholds, about 1,000 rules with exactly 12 repeated labels, and 2,400 with more.
- Record, recursive, tuple, Bool, Char and extreme Int labels, and text that's empty or has line separators, direction marks or combining accents.
- Eleven shapes of chain, at 50,000 and 400,000 steps, and Int labels that differ only in their high bits. All took about linear time.
- The same rule with 6, 12 and 13 repeated labels, to compare times.
- A bad index planted in `shortcuts`, and a panic in `explain`, in a copy. `stet prove` reported both.

## 2027-01-06, at 84939d4
A second review, which looked where the one above didn't. One new bug was found, and it's about shipping. No wrong truth, reason or order was found, and no panic. The code hasn't changed, so the bug and the questions above still stand.

### Bug: a program that calls `judge` or `brief` can't be released
**Input.** Add the package to a new project, as README.md says to. Put the example from README.md's "Kept rules" or "Brief answers" in src/main.stet, unchanged, and release it.

```sh
stet new . tool empty
stet add DIR local/truth
# Copy the example to src/main.stet.
stet release
```

**The right answer** is a release at out/main, as README.md's first example gets. SPEC.md asks for "a package that other programs import", and `stet release` is how they ship.

**The program** was refused both times, with exit code 1 and no release. For "Kept rules", the errors are:

```text
deps/local.truth/layout.stet:42:30: error: unproved: This index may be out of range, and `must not panic` covers it. This is in package `local/truth`. Its author needs to fix it.
deps/local.truth/rule.stet:76:13: error: unproved: This call may not satisfy a `require` clause, and `must not panic` covers it. This is in package `local/truth`. Its author needs to fix it.
```

"Brief answers" fails in another way, which fails the user's `stet prove` too:

```text
deps/local.truth/layout.stet:40: not proved: the proof obligation on laws/needing.stet:15 isn't proved. The search got stuck at laws/needing.stet:15.
release: FAILED: the claim at deps/local.truth/layout.stet:40 isn't proved.
```

- One call of `judge`, or of `brief`, on a rule of one label is enough, with Text or Int labels. The demo fails like "Kept rules" once it's in a project of its own.
- Both examples also fail with `--thorough`, and with `--fresh`. "Kept rules" already failed at 7691247, before there were brief answers.
- A program that uses the calls on answers, `Facts`, `labels`, `is_judged_whole` and `shortcuts` is released.
- The package's own `stet release` passes. So does `stet build` of each failing example, which then prints the right lines.

### What was tried
- Releasing a user's program: README.md's three examples, the demo, and each call that reads a kept rule by itself.
- Judged and brief answers combined with other answers, which README.md says isn't proved. The first four rules in NOTES.md held for 2,000 random pairs of rules over four labels, on all 256 sets of facts. So did De Morgan's law for the brief answer of a negated `and`, with its order.
- One rule, 200,000 steps deep, and a million facts, shared between threads. Rules that deep were also built in threads and tasks, and returned from `tasks.isolated`.
- Chains of 40,000 calls whose answer is kept in a field, a list, a Map or an `edit` parameter. Each took a few milliseconds.
- Optional, list, Decimal, Duration, `Truth` and `Fact` labels, labels of a megabyte, text with joiners, and an answer joined to itself. A JavaScript build gave the same answers on those, and on a rule 50,000 steps deep.
- Other rules with 12 repeated labels and about 200 mentions, which took at most 0.3 s. With 12 open repeated labels and 50,000 mentions, judging takes 16 s, which README.md allows.
