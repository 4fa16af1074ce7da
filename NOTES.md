# Notes

## Rules that must always hold
The first four apply where each label has one truth. The first five hold for a kept rule's judged and brief answers too, on both sides of the limit.
1. A yes or a no never rests on a fact that's missing or disputed.
2. Filling in an unknown never reverses a definite answer.
3. The facts given as the reason for a definite answer are enough to produce it alone. For a kept rule, that means judging it on them alone.
4. An answer that's held up says what to ask: clearing up those facts settles it, and clearing up only others doesn't.
5. De Morgan's laws hold for all four truth values, and both sides give the same reasons.
6. Pooling never hides a disagreement or invents one, whatever order the reports come in.
7. Within the limit of 12 repeated labels, a kept rule is yes or no exactly when every filling agrees, and every fact that it asks about can matter. A filling makes each unknown or contradictory fact yes or no, the same at every mention.
8. A brief answer has the judged answer's truth, and gives no reason that the judged answer doesn't. Its reasons keep their order, and if it's held up, it has them all.
9. A brief yes or no gives no needless reason: judged on just its other reasons, the rule doesn't give that truth.
10. No call of the package stops a user's program from being proved or released, whatever its type of label.
11. A rule's count of mentions is exact up to the largest Int, and a huge count never makes building or asking fail.

## Other rules
- `all` of nothing is yes, and `any` of nothing is no. Neither has reasons.
- A threshold of zero or less is yes, and one above the number of parts is no. Neither has reasons.
- A part that's given twice counts twice toward a threshold, and its facts are named once.
- Reasons needn't be as few as possible, so someone who fails two conditions hears of both, unless the answer is brief. A brief answer has none to spare, but another choice of reasons may be shorter.
- Where either of two reasons would do, a brief answer leaves them out one at a time, each if it's needless among those that remain: first those that the rule mentions once, from last to first, and then the repeated ones likewise.
- A brief no may leave out a second ground for refusal, since the judged answer is there for that.
- A brief answer may take as long as judging on the other reasons, once for each. But a rule shaped like (all of 12 conditions, and any of n diagnoses) or (those conditions, and one more fact) gets one within 3 seconds for n = 3,000, and its shortcuts for n = 1,000, whatever the order and negations of its parts.
- Labels are listed in the order of the parts that passed them on. `==` on answers ignores that order.
- Two calls of `fact` that give one label different truths aren't pooled. They're two facts, and an answer may list the label once for each. The same goes for answers from before and after a report.
- Pooling doesn't name the sources that disagreed.
- A report that comes after `Facts.resolve` is pooled with the resolved truth, so it can reopen the dispute.
- `explain` doesn't quote labels.
- Every mention counts toward a rule's labels, its count of mentions and its limit, even under a threshold that no facts could change. A rule that's used twice inside another repeats all of its labels.
- The limit counts repeated labels whose facts are known too. It applies to the rule that's judged. Beyond it, no part is judged as a whole, even one that would be by itself.
- When a rule is settled only because every filling agrees, its reasons are all those of the answers that come from filling just its open repeated facts, less the filled ones. They go in order of first mention.
- When a rule is held up, the facts that can matter keep the order that the calls on answers would give them.
