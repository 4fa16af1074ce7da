// Times the diagnosis rule, which is (basic and listed) or (basic and veteran), and exits with 1 if
// a call takes over 3 seconds or is wrong. test/speed.sh runs it as an optimized build.
import truth { Facts, Rule, Shortcut, Truth }
import ./helpers/timing { is_quick }

const limit = 3s

fn labels_from_zero(prefix: Str, count: Size) -> List<Text> {
  List.filled_by(count, at => "{prefix}{at}")
}

fn listed(count: Size) -> Rule<Text> {
  Rule.any(labels_from_zero("d", count).map(label => Rule.of(label)))
}

fn plain_rule(count: Size) -> Rule<Text> {
  basic = Rule.all(labels_from_zero("b", 12).map(label => Rule.of(label)))
  basic.and(listed(count)).or(basic.and(Rule.of("veteran")))
}

// Veteran comes first, and the odd conditions are negated.
fn mixed_rule(count: Size) -> Rule<Text> {
  basic = Rule.all(List.filled_by(12, at => negated_if(at % 2 == 1, Rule<Text>.of("b{at}"))))
  basic.and(Rule.of("veteran")).or(basic.and(listed(count)))
}

fn negated_if(is_negated: Bool, rule: Rule<Text>) -> Rule<Text> {
  if is_negated { rule.not() } else { rule }
}

// The conditions that `is_yes` picks are yes, and every other fact is no.
fn applicant(is_yes: fn(Int) -> Bool) -> Facts<Text> {
  var facts = Facts<Text>()
  for at in 0..12 { facts.report("b{at}", Truth.of(is_yes(at))) }
  for label in labels_from_zero("d", 3_000) + ["veteran"] { facts.report(label, :no) }
  facts
}

// Condition number `at` refuses the case if it's `refusing(at)`.
fn refusals(refusing: fn(Int) -> Bool) -> List<Shortcut<Text>> {
  List.filled_by(12, at => Shortcut<Text> {
    label: "b{at}",
    truth: Truth.of(refusing(at)),
    outcome: :no,
  })
}

fn is_brief(rule: Rule<Text>, facts: Facts<Text>, expected: Truth, reasons: [Text]) -> Bool {
  answer = rule.brief(facts)
  answer.truth == expected and answer.settled_by() == reasons
}

fn main() -> u8 {
  veteran_last = labels_from_zero("d", 3_000) + ["veteran"]
  veteran_first: List<Text> = ["veteran"] + labels_from_zero("d", 3_000)
  meets_all = applicant(_ => true)
  meets_even = applicant(at => at % 2 == 0)
  results = [
    is_quick(
      "plain, in brief",
      limit,
      () => is_brief(plain_rule(3_000), meets_all, :no, veteran_last),
    ),
    is_quick(
      "mixed, in brief",
      limit,
      () => is_brief(mixed_rule(3_000), meets_even, :no, veteran_first),
    ),
    is_quick(
      "negated, in brief",
      limit,
      () => is_brief(mixed_rule(3_000).not(), meets_even, :yes, veteran_first),
    ),
    is_quick(
      "plain, shortcuts",
      limit,
      () => plain_rule(1_000).shortcuts(Facts()) == refusals(_ => false),
    ),
    is_quick(
      "mixed, shortcuts",
      limit,
      () => mixed_rule(1_000).shortcuts(Facts()) == refusals(at => at % 2 == 1),
    ),
  ]

  if results.has(false) { 1 } else { 0 }
}
