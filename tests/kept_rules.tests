// Examples of kept rules, as their users see them.
import truth { Rule }

fn is_so(label: Str) -> Rule<Text> { Rule<Text>.of(label) }

fn low_income_resident() -> Rule<Text> {
  married = is_so("married")
  is_so("resident").and(married.and(is_so("joint_low")).or(married.not().and(is_so("own_low"))))
}

test "a rule lists its labels once each, in order of first mention" {
  expect low_income_resident().labels() == ["resident", "married", "joint_low", "own_low"]
  expect Rule<Text>.all([]).labels() == []
  expect Rule.at_least(0, [is_so("b"), is_so("a"), is_so("b")]).labels() == ["b", "a"]
}

test "a rule can be used inside others, and stays as it was" {
  inner = is_so("a").or(is_so("b"))
  expect Rule.any([is_so("c"), inner, inner.not()]).labels() == ["c", "a", "b"]
  expect inner.and(is_so("d")).labels() == ["a", "b", "d"]
  expect inner.labels() == ["a", "b"]
}
