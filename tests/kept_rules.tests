// Examples of kept rules, as their users see them.
import truth { Facts, Rule }

fn is_so(label: Str) -> Rule<Text> { Rule<Text>.of(label) }

fn low_income_resident() -> Rule<Text> {
  married = is_so("married")
  is_so("resident").and(married.and(is_so("joint_low")).or(married.not().and(is_so("own_low"))))
}

test "a rule lists its labels once each, in order of first mention" {
  expect low_income_resident().labels() == ["resident", "married", "joint_low", "own_low"]
  expect Rule<Text>.all([]).labels() == []
  expect Rule.at_least(0, [is_so("b"), is_so("a"), is_so("b")]).labels() == ["b", "a"]
}

test "a rule can be used inside others, and stays as it was" {
  inner = is_so("a").or(is_so("b"))
  expect Rule.any([is_so("c"), inner, inner.not()]).labels() == ["c", "a", "b"]
  expect inner.and(is_so("d")).labels() == ["a", "b", "d"]
  expect inner.labels() == ["a", "b"]
}

test "one kept rule follows the facts as they're reported" {
  rule = low_income_resident()
  var facts = Facts<Text>()
  expect rule.judge(facts).explain()
    == "unknown (resident: unknown, married: unknown, joint_low: unknown, own_low: unknown)"

  facts.report("resident", :no)
  expect rule.judge(facts).explain() == "no (resident: no)"
}

test "a chain of 50,000 labels asks only about the last, whichever side it grew on" {
  length = 50_000
  grows_on_left = each(true, false)
  var rule = Rule.of(if grows_on_left { length - 1 } else { 0 }), facts = Facts<Int>()
  for step in 1..length {
    rule = if grows_on_left {
      Rule.of(length - 1 - step).and(rule)
    } else {
      rule.and(Rule.of(step))
    }
  }

  for label in 0..length - 1 { facts.report(label, :yes) }
  expect rule.labels() == List.filled_by(length, label => label)
  expect rule.judge(facts).explain() == "unknown (49999: unknown)"
}
