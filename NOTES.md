# Notes

## Open questions
- **What is "unknown or contradictory"?** SPEC.md gives no tables. Belnap's four-valued logic says true (and false for "and"), which would approve an applicant on one disputed fact and one that nobody has checked. This package takes the safer reading: both are contradictory, and name both facts. Every other entry for and, or, not and pooling is Belnap's.
- **Should the reasons be as few as possible?** SPEC.md only asks that they be enough. An answer gives the reasons of every part that agrees with it, so that someone who fails two conditions hears of both, and the order of the parts doesn't matter.

## Rules that must always hold
1. A yes or a no never rests on a fact that's missing or disputed.
2. Filling in an unknown never reverses a definite answer.
3. The facts given as the reason for a definite answer are enough to produce it alone.
4. An answer that's held up says what to ask: clearing up those facts settles it, and clearing up only others doesn't.
5. De Morgan's laws hold for all four truth values, and both sides give the same reasons.
6. Pooling never hides a disagreement or invents one, whatever order the reports come in.

## Other rules
