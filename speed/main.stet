// Times the slowest kinds of rule, and exits with 1 if any takes over a second or is misjudged.
// test/speed.sh runs it as an optimized build.
import truth { Facts, Rule, Truth }
import ./helpers/timing { is_quick }

const limit = 1s

// Has 200 mentions. The 12 repeated labels cancel out, so every filling of them has to be compared.
fn canceling_parts() -> List<Rule<Text>> {
  xs = List.filled_by(12, at => Rule<Text>.of("x{at}"))
  xs + xs.map(x => x.not()) + List.filled_by(176, at => Rule<Text>.of("y{at}"))
}

fn wide_rule() -> Rule<Text> { Rule.at_least(100, canceling_parts()) }

// Has the same mentions as `wide_rule`, joined two at a time.
fn deep_rule() -> Rule<Text> {
  parts = canceling_parts()
  var rule = Rule.at_least(12, parts[..24])
  for part in parts[24..] { rule = rule.not().or(part.not()).not() }
  rule
}

// Adds 100,000 calls that mention nothing new.
fn wrapped(take rule: Rule<Text>) -> Rule<Text> {
  for _ in 0..25_000 { rule = Rule.all([Rule.any([rule.not()]).not()]) }
  rule
}

// Adds 20,000 parts that have no labels, and change nothing.
fn padded(take rule: Rule<Text>) -> Rule<Text> {
  for _ in 0..5_000 { rule = rule.and(Rule.all([])).or(Rule<Text>.all([]).not()) }
  Rule.all(List.filled(10_000, Rule<Text>.all([])) + [rule])
}

// Puts the last of `wide_rule`'s mentions under 15,000 thresholds that no facts could change.
fn overruled_rule() -> Rule<Text> {
  var parts = canceling_parts()
  for _ in 0..5_000 {
    parts[199] = Rule.at_least(0, [parts[199]]).not().or(Rule.all([]))
  }

  for _ in 0..5_000 { parts[199] = parts[199].and(Rule.any([])) }
  Rule.at_least(100, parts)
}

// Grows at both ends, and mentions the labels in turn.
fn chain(length: Int, label_count: Int) -> Rule<Text> {
  var rule = Rule<Text>.all([])
  for step in 0..length {
    part = Rule<Text>.of("y{step % label_count}")
    rule = if step % 2 == 0 { rule.and(part) } else { part.and(rule) }
  }

  rule
}

fn first_ys(count: Int) -> Facts<Text> {
  var facts = Facts<Text>()
  for at in 0..count { facts.report("y{at}", :yes) }
  facts
}

fn is_judged_quickly(
  name: Str,
  facts: Facts<Text>,
  expected: Truth,
  build: fn() -> Rule<Text>,
) -> Bool {
  is_quick(name, limit, () => build().judge(facts).truth == expected)
}

// Any one of 1,000 labels will do, and the 12 repeated labels after them make no difference.
fn redundant_rule() -> Rule<Text> {
  ys = List.filled_by(1_012, at => Rule<Text>.of("y{at}"))
  Rule.any(ys[..1_000]).and(Rule.all(ys[1_000..].map(y => y.or(y.not()))))
}

// Every fact is yes, and a brief answer should keep `expected` of them.
fn is_quick_in_brief(name: Str, rule: Rule<Text>, expected: Size) -> Bool {
  facts = first_ys(rule.labels().size)
  is_quick("{name}, in brief", limit, () => {
    answer = rule.brief(facts)
    answer.truth == :yes and answer.reasons.size == expected
  })
}

// Each course needs its own pass, and the rules of the two before it.
fn last_course(course_count: Size) -> Rule<Text> {
  var before = Rule<Text>.of("c0"), last = Rule<Text>.of("c1")
  for at in 2..course_count {
    before = replace(edit last, Rule.all([Rule.of("c{at}"), last, before]))
  }

  last
}

fn is_counted_quickly(course_count: Size) -> Bool {
  is_quick("{course_count} courses, built and counted", limit, () => {
    copies = List.filled(course_count, last_course(course_count))
    copies.all(rule => rule.mention_count() == Int.max_value())
  })
}

fn main() -> u8 {
  results = [
    is_judged_quickly("wide, held up", first_ys(0), :unknown, wide_rule),
    is_judged_quickly("wide, settled", first_ys(88), :yes, wide_rule),
    is_judged_quickly("deep, held up", first_ys(0), :unknown, deep_rule),
    is_judged_quickly("deep, settled", first_ys(176), :yes, deep_rule),
    is_judged_quickly("wrapped", first_ys(0), :unknown, () => wrapped(wide_rule())),
    is_judged_quickly("padded", first_ys(0), :unknown, () => padded(wide_rule())),
    is_judged_quickly("overruled", first_ys(0), :unknown, overruled_rule),
    is_judged_quickly(
      "a chain with no repeats",
      first_ys(0),
      :unknown,
      () => chain(50_000, 50_000),
    ),
    is_judged_quickly(
      "a chain beyond the limit",
      first_ys(0),
      :unknown,
      () => chain(50_000, 25_000),
    ),
    is_quick_in_brief("a chain", chain(1_000, 1_000), 1_000),
    is_quick_in_brief("redundant", redundant_rule(), 1),
    is_counted_quickly(100),
    is_counted_quickly(100_000),
  ]

  if results.has(false) { 1 } else { 0 }
}
