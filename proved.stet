// The laws that compare several calls. This file is only here for its proofs, and the package's
// users can't import it.
import ./truth { Answer, Truth }

// Equal answers have the same reasons, so these say more than that the truths agree.
pub proof fn de_morgan(left: Answer<Int>, right: Answer<Int>) {
  claim left.and(right).not() == left.not().or(right.not())
  claim left.or(right).not() == left.not().and(right.not())
  claim left.not().not() == left
}

pub fn de_morgan_for_all(parts: [Answer<Int>]) -> Bool {
  claim result

  truth.all(parts).not() == truth.any(negated(parts))
}

pub fn de_morgan_for_any(parts: [Answer<Int>]) -> Bool {
  claim result

  truth.any(parts).not() == truth.all(negated(parts))
}

// Fewer than 2 of 5 are true exactly when at least 4 of them are false.
pub fn de_morgan_for_thresholds(needed: Int, parts: [Answer<Int>]) -> Bool {
  claim result

  truth.at_least(needed, parts).not() == truth.at_least(parts.size - needed + 1, negated(parts))
}

fn negated(parts: [Answer<Int>]) -> List<Answer<Int>> { parts.map(part => part.not()) }

pub proof fn pooling_ignores_order_and_repeats(first: Truth, second: Truth, third: Truth) {
  claim first.pool(second) == second.pool(first)
  claim first.pool(second).pool(third) == first.pool(second.pool(third))
  claim first.pool(first) == first
}
