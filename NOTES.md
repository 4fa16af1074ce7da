# Notes

## Open questions
- **What is "unknown or contradictory"?** SPEC.md gives no tables. Belnap's four-valued logic says true (and false for "and"), which would approve an applicant on one disputed fact and one that nobody has checked. This package takes the safer reading: both are contradictory, and name both facts. Every other entry for and, or, not and pooling is Belnap's.
- **Should two truths for one label count as a disagreement?** SPEC.md says that reports *can* be pooled, and this package only pools them in `pool` and `Facts`. So `fact("employed", :yes).or(fact("employed", :no))` is a plain yes, which doesn't mention the no. The same happens if an answer from before a report is combined with one from after it. To notice that, every answer would have to keep all the facts that went into it, and not just its reasons.
- **Must every fact that's asked about be able to matter?** Each part is judged by itself, so `a.or(a.and(b))` asks about `b`, and is contradictory if `a` is unknown and `b` is disputed. `a.or(a.not())` is held up. Neither gives a wrong yes or no. An exact answer would have to keep the whole rule, and can take exponential time.
- **Should the reasons be as few as possible?** SPEC.md only asks that they be enough. An answer gives the reasons of every part that agrees with it, so that someone who fails two conditions hears of both, and the order of the parts doesn't matter.
- **Does "any label type" include floats?** Reasons are kept in a Set, so a label has to be able to be a key. That leaves out floats, Maps and Sets. It also has to own its data, so a Str variable has to be made a Text.
- **Should pooling say which sources disagreed?** Reports of one fact share its label, so an answer names the fact. The caller keeps track of who said what.
- **Does the Set `reasons` have to be in order too?** A Set only grows at its end, so keeping it in order makes a chain of `part.and(so_far)` take quadratic time. This package only promises the order of lists and of `explain`. The Set's own order can differ once a part other than the first has more than 32 reasons, and `reasons_in_order()` is there for callers who need it.
- **Should `explain` quote its labels?** It prints them as they are, apart from control characters. So the one label `adult: yes, resident` reads like two facts. Quoting would rule that out, and would change every explanation that has Text labels.

## Rules that must always hold
The first four apply where each label has one truth.
1. A yes or a no never rests on a fact that's missing or disputed.
2. Filling in an unknown never reverses a definite answer.
3. The facts given as the reason for a definite answer are enough to produce it alone.
4. An answer that's held up says what to ask: clearing up those facts settles it, and clearing up only others doesn't.
5. De Morgan's laws hold for all four truth values, and both sides give the same reasons.
6. Pooling never hides a disagreement or invents one, whatever order the reports come in.

## Other rules
- `all` of nothing is yes, and `any` of nothing is no. Neither has reasons.
- A threshold of zero or less is yes, and one above the number of parts is no. Neither has reasons.
- A part that's given twice counts twice toward a threshold, and its facts are named once.
- Labels are listed in the order of the parts that passed them on. `==` on answers ignores that order.
- Two calls of `fact` that give one label different truths aren't pooled. They're two facts, and an answer may list the label once for each.
- A report that comes after `Facts.resolve` is pooled with the resolved truth, so it can reopen the dispute.
