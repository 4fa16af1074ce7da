// Tries the rules that must always hold on kept rules, on both sides of the limit. These only
// compare one judged answer with another, so they don't share the slow model's idea of judging.
import random
import truth { Fact, Facts, Rule, Truth }
import ./helpers { facts_of }
import ./rule_model {
  Shape, fillings, full_padding, label_count, tangled_shape, with_padding_facts,
}

// Adds enough repeated labels to pass the limit, or else none. Their facts are yes.
fn drawn_rule(edit rng: random.Rng, is_judged_whole: Bool) -> Rule<Int> {
  mentions = label_count + 1 + rng.below(6)
  padding = Shape.padding(if is_judged_whole { 0 } else { full_padding })
  rule = tangled_shape(edit rng, mentions).rule().and(padding.rule())
  expect rule.is_judged_whole() == is_judged_whole
  rule
}

fn drawn_truths(edit rng: random.Rng) -> List<Truth> {
  with_padding_facts(List.filled_by(label_count, _ => Truth.all[rng.below(4)]))
}

test "a yes or a no rests on definite facts that are enough, and no filling reverses it" (
  seed: u64,
  is_judged_whole: Bool,
) {
  var rng = random.new(seed)
  rule = drawn_rule(edit rng, is_judged_whole)
  for _ in 0..8 {
    truths = drawn_truths(edit rng)
    answer = rule.judge(facts_of(truths))
    if not answer.truth.is_definite() { continue }

    var reasons_alone = Facts<Int>()
    for reason in answer.reasons {
      expect reason.truth.is_definite() and reason.truth == truths[reason.label]
      reasons_alone.report(reason.label, reason.truth)
    }

    expect rule.judge(reasons_alone).truth == answer.truth
    for label in rule.labels() {
      expect fillings(truths, [label]).all(way => rule.judge(facts_of(way)).truth == answer.truth)
    }
  }
}

test "clearing up what a rule asks about settles it, and clearing up only the rest doesn't" (
  seed: u64,
  is_judged_whole: Bool,
) {
  var rng = random.new(seed)
  rule = drawn_rule(edit rng, is_judged_whole)
  truths = drawn_truths(edit rng)
  answer = rule.judge(facts_of(truths))
  if answer.truth.is_definite() { return }

  asked = answer.to_ask()
  rest = rule.labels().filter(label => not asked.has(label))
  expect fillings(truths, asked).all(way => rule.judge(facts_of(way)).truth.is_definite())
  expect not fillings(truths, rest).any(way => rule.judge(facts_of(way)).truth.is_definite())
}

fn truth_on(rule: Rule<Int>, reasons: [Fact<Int>]) -> Truth {
  var facts = Facts<Int>()
  for reason in reasons { facts.report(reason.label, reason.truth) }
  rule.judge(facts).truth
}

test "a brief answer has the judged truth, and just enough of its reasons, in their order" (
  seed: u64,
  is_judged_whole: Bool,
) {
  var rng = random.new(seed)
  rule = drawn_rule(edit rng, is_judged_whole)
  for _ in 0..8 {
    facts = facts_of(drawn_truths(edit rng))
    judged = rule.judge(facts)
    brief = rule.brief(facts)
    if not judged.truth.is_definite() {
      expect brief.explain() == judged.explain()
      continue
    }

    reasons = brief.reasons_in_order()
    expect reasons == judged.reasons_in_order().filter(reason => brief.reasons.has(reason))
    expect brief.truth == judged.truth and truth_on(rule, reasons) == judged.truth
    for reason in reasons {
      expect truth_on(rule, reasons.filter(other => other != reason)) == :unknown
    }
  }
}

fn expect_judged_alike(one: Rule<Int>, other: Rule<Int>, facts: Facts<Int>) {
  expect one.judge(facts).explain() == other.judge(facts).explain()
  expect one.brief(facts).explain() == other.brief(facts).explain()
}

test "De Morgan's laws hold for kept rules, with the same reasons in the same order" (
  seed: u64,
  is_judged_whole: Bool,
) {
  var rng = random.new(seed)
  parts = List.filled_by(3, _ => drawn_rule(edit rng, is_judged_whole))
  negated = parts.map(part => part.not())
  facts = facts_of(drawn_truths(edit rng))
  expect_judged_alike(parts[0].and(parts[1]).not(), negated[0].or(negated[1]), facts)
  expect_judged_alike(parts[0].or(parts[1]).not(), negated[0].and(negated[1]), facts)
  expect_judged_alike(Rule.all(parts).not(), Rule.any(negated), facts)
  expect_judged_alike(Rule.any(parts).not(), Rule.all(negated), facts)
  for needed in -1..=5 {
    flipped = Rule.at_least(parts.size - needed + 1, negated)
    expect_judged_alike(Rule.at_least(needed, parts).not(), flipped, facts)
  }
}
