# Notes

## Rules that must always hold
These hold for answers in which each label has one truth. They also hold for a kept rule's judged and brief answers, on both sides of the limit.
1. A yes or a no never rests on a fact that's missing or disputed.
2. Filling in an unknown never reverses a definite answer.
3. The facts given as the reason for a definite answer are enough to produce it alone. For a kept rule, that means judging it on them alone.
4. An answer that's held up says what to ask: clearing up those facts settles it, and clearing up only others doesn't.

The rest stand by themselves.

5. De Morgan's laws hold for all four truth values, and both sides give the same reasons. That includes a kept rule's judged and brief answers, on both sides of the limit.
6. Pooling never hides a disagreement or invents one, whatever order the reports come in.
7. Within the limit of 12 repeated labels, a kept rule is yes or no exactly when every filling agrees, and every fact that it asks about can matter. A filling makes each unknown or contradictory fact yes or no, the same at every mention.
8. A brief answer has the judged answer's truth, and only its reasons, in the same order. If it's held up, it has them all. Otherwise none is needless: judged on just its other reasons, the rule doesn't give that truth.
9. No call of the package stops a user's program from being proved or released, whatever its type of label.
10. A rule's count of mentions is exact up to the largest Int, and a huge count never makes building or asking fail.

## Other rules
These are the ones that neither SPEC.md nor README.md gives.
- A threshold of zero or less is yes, and one above the number of parts is no. So `all` of nothing is yes, and `any` of nothing is no. None of these has reasons.
- A part that's given twice counts twice toward a threshold.
- An answer may list a label once for each truth that it was given, as when it combines answers from before and after a report.
- Pooling doesn't name the sources that disagreed.
- A report that comes after `Facts.resolve` is pooled with the resolved truth, so it can reopen the dispute.
- `explain` doesn't quote labels.
- Every mention counts toward a rule's labels, its count of mentions and its limit, even under a threshold that no facts could change. So a rule that's used twice inside another repeats all of its labels.
- When a rule is settled only because every filling agrees, its reasons are all those of the answers that come from filling just its open repeated facts, less the filled ones.
- When a rule is held up, the facts that can matter keep the order that they'd have if each part were judged by itself.
- A brief answer leaves reasons out one at a time, each if it's needless among those that remain: first those that the rule mentions once, from last to first, and then the repeated ones likewise.
