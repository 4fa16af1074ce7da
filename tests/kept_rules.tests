// Examples of kept rules, as their users see them.
import truth { Facts, Rule, Truth, fact }

fn is_so(label: Str) -> Rule<Text> { Rule<Text>.of(label) }

fn given(reports: [(Str, Truth)]) -> Facts<Text> {
  var facts = Facts<Text>()
  for (label, known) in reports { facts.report(label, known) }
  facts
}

fn label_range(prefix: Str, first: Int, last: Int) -> List<Text> {
  List.filled_by(last - first + 1, at => "{prefix}{first + at}")
}

fn shortcuts(rule: Rule<Text>, facts: Facts<Text>) -> List<Text> {
  rule.shortcuts(facts).map(found => "{found.label} {found.truth} -> {found.outcome}")
}

fn low_income_resident() -> Rule<Text> {
  married = is_so("married")
  is_so("resident").and(married.and(is_so("joint_low")).or(married.not().and(is_so("own_low"))))
}

test "a rule lists its labels once each, in order of first mention" {
  expect low_income_resident().labels() == ["resident", "married", "joint_low", "own_low"]
  expect Rule<Text>.all([]).labels() == []
  expect Rule.at_least(0, [is_so("b"), is_so("a"), is_so("b")]).labels() == ["b", "a"]
}

test "a rule can be used inside others, and stays as it was" {
  inner = is_so("a").or(is_so("b"))
  expect Rule.any([is_so("c"), inner, inner.not()]).labels() == ["c", "a", "b"]
  expect inner.and(is_so("d")).labels() == ["a", "b", "d"]
  expect inner.labels() == ["a", "b"]
}

test "one kept rule follows the facts as they're reported" {
  rule = low_income_resident()
  var facts = Facts<Text>()
  expect rule.judge(facts).explain()
    == "unknown (resident: unknown, married: unknown, joint_low: unknown, own_low: unknown)"
  expect shortcuts(rule, facts) == ["resident no -> no"]

  for label in ["resident", "joint_low", "own_low"] { facts.report(label, :yes) }
  expect rule.judge(facts).explain() == "yes (resident: yes, joint_low: yes, own_low: yes)"
  expect shortcuts(rule, facts) == []

  married = facts.get("married")
  is_low = married.and(facts.get("joint_low")).or(married.not().and(facts.get("own_low")))
  expect facts.get("resident").and(is_low).explain() == "unknown (married: unknown)"

  facts.report("married", :yes)
  facts.report("married", :no)
  expect rule.judge(facts).explain() == "yes (resident: yes, joint_low: yes, own_low: yes)"

  facts.resolve("own_low", :no)
  expect rule.judge(facts).explain() == "contradictory (married: contradictory)"
  expect shortcuts(rule, facts) == ["married yes -> yes", "married no -> no"]
}

test "a rule that no facts could change has reasons only when its parts settle it" {
  a = is_so("a")
  expect a.or(a.not()).judge(given([])).explain() == "yes"
  expect a.or(a.not()).judge(given([("a", :yes)])).explain() == "yes (a: yes)"
  expect a.and(a.not()).judge(given([("a", :contradictory)])).explain() == "no"
}

test "a fact that can't matter isn't asked about, and its dispute isn't reported" {
  all_of = [
    ["resident", "over65"][..],
    ["resident", "low", "kids"][..],
    ["resident", "low", "disabled"][..],
    ["veteran", "disabled"][..],
  ]

  facts = given([("low", :yes), ("disabled", :yes), ("kids", :contradictory)])
  rule = Rule.any(all_of.map(labels => Rule.all(labels.map(label => is_so(label)))))
  expect rule.judge(facts).explain() == "unknown (resident: unknown, veteran: unknown)"
  expect shortcuts(rule, facts) == ["resident yes -> yes", "veteran yes -> yes"]

  plain = truth.any(all_of.map(labels => truth.all(labels.map(label => facts.get(label)))))
  expect plain.truth == :contradictory
  expect plain.to_ask() == ["resident", "over65", "kids", "veteran"]
}

test "a disputed fact that can matter makes the answer contradictory" {
  rule = is_so("a").or(is_so("a").and(is_so("b")))
  expect rule.judge(given([("a", :contradictory)])).explain() == "contradictory (a: contradictory)"
}

test "a fact and its opposite cancel out in a threshold" {
  rule = Rule.at_least(2, [is_so("a"), is_so("a").not(), is_so("b")])
  expect rule.judge(given([])).explain() == "unknown (b: unknown)"
  expect shortcuts(rule, given([])) == ["b yes -> yes", "b no -> no"]
  expect rule.judge(given([("b", :no)])).explain() == "no (b: no)"
}

test "a fact can matter though the same others hold the rule up whichever way it goes" {
  rule = Rule.at_least(3, [is_so("a"), is_so("a"), is_so("a").not(), is_so("b"), is_so("c")])
  expect rule.judge(given([])).to_ask() == ["a", "b", "c"]
}

test "a held-up rule asks in the order of its open parts, and not of first mention" {
  rule = Rule.any([is_so("b").and(is_so("barred")), is_so("a"), is_so("b")])
  expect rule.judge(given([("barred", :no)])).to_ask() == ["a", "b"]
}

test "a threshold over 200 parts asks about none of the 12 facts that cancel out" {
  xs = label_range("x", 1, 12).map(label => is_so(label))
  ys = label_range("y", 1, 176).map(label => is_so(label))
  rule = Rule.at_least(100, xs + xs.map(x => x.not()) + ys)
  open = rule.judge(given([]))
  expect open.truth == :unknown and open.to_ask() == label_range("y", 1, 176)

  met = rule.judge(given(label_range("y", 1, 88).map(label => (label[..], Truth.yes))))
  expect met.truth == :yes and met.settled_by() == label_range("y", 1, 88)
}

test "a judged answer combines like any other, and gives way to one that its parts settle" {
  m = is_so("m")
  rule = Rule.any([m.and(is_so("j")), m.not().and(is_so("o")), is_so("u").and(is_so("k"))])
  var facts = given([("j", :yes), ("o", :yes), ("k", :yes)])
  expect rule.judge(facts).explain() == "yes (j: yes, o: yes)"
  expect rule.judge(facts).and(fact("z", :unknown)).explain() == "unknown (z: unknown)"

  facts.report("u", :yes)
  expect rule.judge(facts).explain() == "yes (u: yes, k: yes)"
}

fn each_or_its_opposite(count: Int) -> Rule<Text> {
  Rule.all(label_range("x", 1, count).map(label => is_so(label).or(is_so(label).not())))
}

test "a rule with 12 repeated labels is judged as a whole" {
  rule = each_or_its_opposite(12)
  expect rule.is_judged_whole() and rule.judge(given([])).explain() == "yes"
}

test "a rule with 13 repeated labels isn't, however few of them are open" {
  rule = each_or_its_opposite(13)
  expect not rule.is_judged_whole()

  known_count = each(0, 1, 12)
  facts = given(label_range("x", 1, known_count).map(label => (label[..], Truth.yes)))
  answer = rule.judge(facts)
  expect answer.truth == :unknown and answer.to_ask() == label_range("x", known_count + 1, 13)
  expect shortcuts(rule, facts)
    == if known_count == 12 { ["x13 yes -> yes", "x13 no -> yes"] } else { [] }
}

test "every mention counts toward the limit" {
  twelve = each_or_its_opposite(12)
  expect Rule.all([twelve, twelve, is_so("y")]).is_judged_whole()
  expect not twelve.and(Rule.at_least(0, [is_so("y"), is_so("y")])).is_judged_whole()

  once_each = Rule.all(label_range("x", 1, 13).map(label => is_so(label)))
  expect once_each.is_judged_whole() and not once_each.or(once_each).is_judged_whole()
}

test "a chain of 50,000 labels asks only about the last, whichever side it grew on" {
  length = 50_000
  grows_on_left = each(true, false)
  var rule = Rule.of(if grows_on_left { length - 1 } else { 0 }), facts = Facts<Int>()
  for step in 1..length {
    rule = if grows_on_left {
      Rule.of(length - 1 - step).and(rule)
    } else {
      rule.and(Rule.of(step))
    }
  }

  for label in 0..length - 1 { facts.report(label, :yes) }
  expect rule.labels() == List.filled_by(length, label => label)
  expect rule.judge(facts).explain() == "unknown (49999: unknown)"
  expect rule.shortcuts(facts).map(found => found.outcome) == [:yes, :no]
}

fn all_so(labels: [Str]) -> Rule<Text> { Rule.all(labels.map(label => is_so(label))) }

fn all_yes(rule: Rule<Text>) -> Facts<Text> {
  given(rule.labels().map(label => (label[..], Truth.yes)))
}

fn resident_or_veteran() -> Rule<Text> {
  Rule.any([
    all_so(["resident", "over65"]),
    all_so(["resident", "low", "kids"]),
    all_so(["resident", "low", "disabled"]),
    all_so(["veteran", "disabled"]),
  ])
}

test "a brief no leaves out the facts that made no difference, and changes nothing" {
  rule = resident_or_veteran()
  facts = given([("resident", :no), ("low", :no), ("kids", :no), ("veteran", :no)])
  expect rule.brief(facts).explain() == "no (resident: no, veteran: no)"
  expect rule.judge(facts).explain() == "no (resident: no, low: no, kids: no, veteran: no)"
}

test "a brief answer that's held up is the judged one" {
  rule = resident_or_veteran()
  var facts = given([("low", :yes), ("disabled", :yes), ("kids", :contradictory)])
  expect rule.brief(facts).explain() == "unknown (resident: unknown, veteran: unknown)"

  facts.report("veteran", :contradictory)
  expect rule.brief(facts).explain() == "contradictory (resident: unknown, veteran: contradictory)"
}

test "a brief answer keeps the judged order, and combines like any other" {
  rule = all_so(["resident", "kids", "low"]).or(is_so("low").and(is_so("resident")))
  facts = all_yes(rule)
  expect rule.judge(facts).explain() == "yes (resident: yes, kids: yes, low: yes)"
  expect rule.brief(facts).explain() == "yes (resident: yes, low: yes)"
  expect rule.brief(facts).and(fact("signed", :yes)).explain()
    == "yes (resident: yes, low: yes, signed: yes)"
}

test "a brief answer keeps the reasons that make a dispute irrelevant" {
  rule = low_income_resident()
  var facts = all_yes(rule)
  facts.resolve("married", :contradictory)
  expect rule.judge(facts).explain() == "yes (resident: yes, joint_low: yes, own_low: yes)"
  expect rule.brief(facts).explain() == "yes (resident: yes, joint_low: yes, own_low: yes)"
}

test "a fact that cancels out is a needless reason" {
  rule = Rule.at_least(2, [is_so("a"), is_so("a").not(), is_so("b")])
  facts = given([("a", :yes), ("b", :no)])
  expect rule.judge(facts).explain() == "no (a: yes, b: no)"
  expect rule.brief(facts).explain() == "no (b: no)"
}

test "a rule that no facts could change needs no reasons, unless it's beyond the limit" {
  within = each_or_its_opposite(12)
  expect within.brief(all_yes(within)).explain() == "yes"

  beyond = each_or_its_opposite(13)
  answer = beyond.brief(all_yes(beyond))
  expect answer.truth == :yes and answer.settled_by() == label_range("x", 1, 13)
}

test "a brief answer keeps 1,000 reasons if it needs them all" {
  labels = label_range("x", 1, 1_000)
  rule = Rule.all(labels.map(label => is_so(label)))
  answer = rule.brief(all_yes(rule))
  expect answer.truth == :yes and answer.settled_by() == labels
}

test "of reasons that can stand in for each other, a brief answer keeps the earliest" {
  either = is_so("a").or(is_so("b"))
  expect either.brief(all_yes(either)).explain() == "yes (a: yes)"

  two = Rule.at_least(2, [is_so("c"), is_so("b"), is_so("a")])
  expect two.not().brief(all_yes(two)).explain() == "no (c: yes, b: yes)"

  longer_first = all_so(["a", "b"]).or(is_so("c"))
  expect longer_first.brief(all_yes(longer_first)).explain() == "yes (a: yes, b: yes)"
}

test "but it keeps a repeated fact ahead of one that's mentioned once" {
  rule = all_so(["low", "resident"]).or(all_so(["over65", "resident"]))
  facts = given([("low", :no), ("resident", :no), ("over65", :no)])
  expect rule.brief(facts).explain() == "no (resident: no)"
}

test "a fact that isn't a reason doesn't make one needless" {
  m = is_so("m")
  rule = is_so("a").or(is_so("b").and(m.or(m.not())))
  expect rule.judge(given([("b", :yes)])).truth == :yes
  expect rule.brief(given([("a", :yes), ("b", :yes)])).explain() == "yes (a: yes)"
}

test "a rule with no labels has a brief answer" {
  expect all_so([]).brief(given([])).explain() == "yes"
  expect all_so([]).not().brief(given([])).explain() == "no"
}

test "a reason is given as it was reported, whichever way the rule goes" {
  rule = is_so("banned").not().and(is_so("adult"))
  facts = given([("banned", :yes), ("adult", :no)])
  expect rule.judge(facts).explain() == "no (banned: yes, adult: no)"
  expect rule.brief(facts).explain() == "no (banned: yes)"
  expect rule.not().judge(facts).explain() == "yes (banned: yes, adult: no)"
  expect rule.not().brief(facts).explain() == "yes (banned: yes)"
}

test "a no that every filling agrees on has its reasons in order of first mention" {
  married = is_so("married")
  rule = married.or(is_so("own_low")).and(married.not().or(is_so("joint_low")))
  facts = given([("joint_low", :no), ("own_low", :no)])
  expect rule.judge(facts).explain() == "no (own_low: no, joint_low: no)"
  expect rule.brief(facts).explain() == "no (own_low: no, joint_low: no)"
  expect shortcuts(rule, facts) == []
}

test "of two repeated facts that can stand in for each other, a brief answer keeps the first" {
  rule = is_so("a").or(is_so("b")).and(is_so("b").or(is_so("a")))
  expect rule.judge(all_yes(rule)).explain() == "yes (a: yes, b: yes)"
  expect rule.brief(all_yes(rule)).explain() == "yes (a: yes)"
}

test "a rule that a part with no labels refuses still gives the facts that agree" {
  rule = is_so("a").and(is_so("b")).and(Rule.any([]))
  expect rule.labels() == ["a", "b"] and rule.mention_count() == 2

  both_no = given([("a", :no), ("b", :no)])
  one_no = given([("a", :no)])
  expect rule.judge(both_no).explain() == "no (a: no, b: no)"
  expect rule.judge(one_no).explain() == "no (a: no)"
  for facts in [all_yes(rule), given([])] { expect rule.judge(facts).explain() == "no" }
  for facts in [both_no, one_no, all_yes(rule), given([])] {
    expect rule.brief(facts).explain() == "no"
  }
}

test "the least and greatest thresholds keep their mentions, and give no reasons" {
  parts = [is_so("b"), is_so("a")]
  facts = given([("a", :no), ("b", :no)])
  least = Rule.at_least(Int.min_value(), parts)
  greatest = Rule.at_least(Int.max_value(), parts)
  expect least.judge(facts).explain() == "yes" and greatest.judge(facts).explain() == "no"
  for rule in [least, greatest] {
    expect rule.labels() == ["b", "a"] and rule.mention_count() == 2
  }
}

test "stating a shared block just once keeps a rule within the limit" {
  conditions = label_range("b", 0, 11)
  basic = Rule.all(conditions.map(label => is_so(label)))
  joint = is_so("married").and(is_so("joint_low"))
  own = is_so("married").not().and(is_so("own_low"))
  reported: List<Text> = conditions + ["joint_low", "own_low"]
  facts = given(reported.map(label => (label[..], Truth.yes)))

  twice = basic.and(joint).or(basic.and(own))
  expect twice.mention_count() == 28 and not twice.is_judged_whole()
  expect twice.judge(facts).explain() == "unknown (married: unknown)"
  expect shortcuts(twice, facts) == ["married yes -> yes", "married no -> yes"]

  once = basic.and(joint.or(own))
  expect once.mention_count() == 16 and once.is_judged_whole()
  expect once.judge(facts).truth == :yes and once.judge(facts).settled_by() == reported
}

test "every mention is counted, even where no facts could change the rule" {
  a = is_so("a")
  expect all_so([]).mention_count() == 0
  expect a.not().not().mention_count() == 1
  expect a.or(a.not()).mention_count() == 2
  expect Rule.at_least(each(0, 4), [a, is_so("b"), a]).mention_count() == 3
}

// Each course after the first two needs its own pass, and the rules of the two before it.
fn last_course(count: Int) -> Rule<Text> {
  var rules: List<Rule<Text>> = [is_so("c0"), is_so("c1")]
  for at in 2..count {
    rules.push(Rule.all([is_so("c{at}"), rules[at - 1], rules[at - 2]]))
  }

  rules[count - 1]
}

test "a part that's used twice is counted twice, without being visited" {
  expect last_course(6).mention_count() == 15
  expect last_course(37).mention_count() == 48_315_633
  expect last_course(100).mention_count() == 9_223_372_036_854_775_807
  expect last_course(6).judge(all_yes(last_course(6))).explain()
    == "yes (c5: yes, c4: yes, c3: yes, c2: yes, c1: yes, c0: yes)"
}

test "a count is exact right up to its ceiling, and then stays there" {
  ceiling = 9_223_372_036_854_775_807
  var doubled = is_so("a"), almost = all_so([])
  for _ in 1..63 {
    doubled = doubled.and(doubled)
    almost = almost.or(doubled)
  }

  full = almost.and(is_so("b"))
  expect almost.mention_count() == ceiling - 1 and full.mention_count() == ceiling
  expect full.or(is_so("c")).not().mention_count() == ceiling
  expect Rule.at_least(each(0, 2, 4), [full, full, full]).mention_count() == ceiling
}
