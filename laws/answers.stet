// The laws that the package promises of answers. Each compares several calls.
import ../truth { Answer, Fact, Facts, Truth }
import ./lemmas/nesting_induction
import ./terms/nestings { Nesting, ask, keeps_definite_facts }

pub proof fn equality_ignores_only_order(left: Answer<Int>, right: Answer<Int>) {
  claim (left == right)
    == (left.truth == right.truth
      and every reason: Fact<Int> { left.reasons.has(reason) == right.reasons.has(reason) })
}

// So a brief answer that's held up is unknown or contradictory just as the judged one is.
pub proof fn reasons_decide_a_held_up_truth(left: Answer<Int>, right: Answer<Int>) {
  require left.truth is :unknown | :contradictory
  require every reason: Fact<Int> { left.reasons.has(reason) == right.reasons.has(reason) }

  claim left.truth == right.truth
}

pub proof fn and_is_all_of_two(left: Answer<Int>, right: Answer<Int>) {
  claim left.and(right) == truth.all([left, right])
}

pub proof fn sides_can_be_swapped(left: Answer<Int>, right: Answer<Int>) {
  claim left.and(right) == right.and(left)
  claim left.or(right) == right.or(left)
}

// Whether two facts share a label makes no difference to the truth, so they're never pooled.
pub proof fn two_truths_are_two_facts(label: Int, other: Int, first: Truth, second: Truth) {
  spec one = truth.fact(label, first)
  spec both = one.and(truth.fact(label, second))
  spec either = one.or(truth.fact(label, second))

  claim both.truth == one.and(truth.fact(other, second)).truth
  claim either.truth == one.or(truth.fact(other, second)).truth
  claim if first is :unknown | :contradictory and second is :unknown | :contradictory {
    both.cites(label, first) and both.cites(label, second) and either == both
  }
}

// Equal answers have the same reasons, so these say more than that the truths agree.
pub proof fn de_morgan(left: Answer<Int>, right: Answer<Int>) {
  claim left.and(right).not() == left.not().or(right.not())
  claim left.or(right).not() == left.not().and(right.not())
  claim left.not().not() == left
}

pub fn de_morgan_for_all(parts: [Answer<Int>]) -> Bool {
  claim result

  left = truth.all(parts).not()
  right = truth.any(negated(parts))
  prove every reason: Fact<Int> { left.reasons.has(reason) == right.reasons.has(reason) }
  left == right
}

pub fn de_morgan_for_any(parts: [Answer<Int>]) -> Bool {
  claim result

  left = truth.any(parts).not()
  right = truth.all(negated(parts))
  prove left.truth == right.truth
  prove every reason: Fact<Int> { left.reasons.has(reason) == right.reasons.has(reason) }
  left == right
}

// Fewer than 2 of 5 are true exactly when at least 4 of them are false.
pub fn de_morgan_for_thresholds(needed: Int, parts: [Answer<Int>]) -> Bool {
  claim result

  left = truth.at_least(needed, parts).not()
  right = truth.at_least(parts.size - needed + 1, negated(parts))
  prove every reason: Fact<Int> { left.reasons.has(reason) == right.reasons.has(reason) }
  left == right
}

fn negated(parts: [Answer<Int>]) -> List<Answer<Int>> {
  claim result.count(part => part.truth == :yes)
    == parts.size - parts.count(part => part.truth != :no)
  claim result.count(part => part.truth != :no)
    == parts.size - parts.count(part => part.truth == :yes)
  claim result.any(part => part.truth == :contradictory)
    == parts.any(part => part.truth == :contradictory)

  parts.map(part => part.not())
}

pub proof fn pooling_ignores_order_and_repeats(first: Truth, second: Truth, third: Truth) {
  claim first.pool(second) == second.pool(first)
  claim first.pool(second).pool(third) == first.pool(second.pool(third))
  claim first.pool(first) == first
}

// A Nesting has no cases for these two, so this is what makes the laws below cover them.
pub proof fn quantifiers_are_thresholds(parts: [Answer<Int>]) {
  claim truth.all(parts) == truth.at_least(parts.size, parts)
  claim truth.any(parts) == truth.at_least(1, parts)
}

// The other facts may be unknown, or anything else.
pub proof fn reasons_are_enough(nesting: Nesting, facts: Facts<Int>, others: Facts<Int>) {
  spec answer = ask(nesting, facts)

  claim if answer.truth is :yes | :no
      and every reason in answer.reasons { others.truth_of(reason.label) == reason.truth } {
    ask(nesting, others).truth == answer.truth
  } by {
    nesting_induction.stands_on_reasons(nesting, facts, others)
  }
}

// This holds even among contradictions, and covers resolving them too.
pub proof fn filling_in_keeps_a_definite_answer(
  nesting: Nesting,
  before: Facts<Int>,
  after: Facts<Int>,
) {
  spec answer = ask(nesting, before)

  require keeps_definite_facts(before, after)

  claim if answer.truth is :yes | :no { ask(nesting, after).truth == answer.truth }

  nesting_induction.stands_on_definite_facts(nesting, before, after)
}

pub proof fn three_values_stay_three(nesting: Nesting, facts: Facts<Int>) {
  require every label: Int { facts.truth_of(label) != :contradictory }

  claim ask(nesting, facts).truth != :contradictory
}

pub proof fn asking_settles_it(nesting: Nesting, before: Facts<Int>, after: Facts<Int>) {
  spec answer = ask(nesting, before)

  require keeps_definite_facts(before, after)

  claim if answer.truth is :unknown | :contradictory
      and every reason in answer.reasons { after.truth_of(reason.label) is :yes | :no } {
    ask(nesting, after).truth is :yes | :no
  } by {
    nesting_induction.settles(nesting, before, after)
  }
}

pub proof fn nothing_else_settles_it(nesting: Nesting, before: Facts<Int>, after: Facts<Int>) {
  spec answer = ask(nesting, before)

  require keeps_definite_facts(before, after)

  claim if answer.truth is :unknown | :contradictory and every reason in answer.reasons {
    after.truth_of(reason.label) is :unknown | :contradictory
  } {
    ask(nesting, after).truth is :unknown | :contradictory
  } by {
    nesting_induction.stays_held_up(nesting, before, after)
  }
}
