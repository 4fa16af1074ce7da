expect Truth.of(true) == :yes and Truth.of(false) == :no and Truth.of(none) == :unknown
expect Truth.all.map(truth => truth.to_bool()) == [true, false, none, none]
expect Truth.all.filter(truth => truth.is_definite()) == [:yes, :no]

test "a fact is its own reason" {
  truth = each(Truth.all)
  answer = fact("adult", truth)
  expect answer.truth == truth
  expect answer.reasons.keys() == [Fact { label: "adult", truth }]
}

test "not swaps yes and no, and keeps the fact as it was given" {
  expect Truth.all.map(truth => fact(1, truth).not().truth) == [:no, :yes, :unknown, :contradictory]
  expect fact("banned", :no).not().reasons.keys() == [Fact { label: "banned", truth: :no }]
}

// Labels each truth with its position.
fn answers_of(truths: [Truth]) -> List<Answer<Int>> {
  List.filled_by(truths.size, at => fact(at, truths[at]))
}

test "a threshold that's met is settled by every part that's yes" {
  answer = at_least(2, answers_of([:yes, :no, :yes, :contradictory, :yes]))
  expect answer.truth == :yes and answer.settled_by() == [0, 2, 4] and answer.to_ask() == []
}

test "a threshold that's out of reach is settled by every part that's no" {
  answer = at_least(3, answers_of([:no, :yes, :unknown, :no]))
  expect answer.truth == :no and answer.settled_by() == [0, 3] and answer.to_ask() == []
}

test "a threshold that's held up tells missing facts from conflicting ones" {
  answer = at_least(2, answers_of([:unknown, :yes, :contradictory, :no, :unknown]))
  expect answer.truth == :contradictory and answer.settled_by() == []
  expect answer.to_ask() == [0, 2, 4] and answer.missing() == [0, 4] and answer.conflicting() == [2]
}

test "a threshold that no facts could change has no reasons" {
  parts = answers_of([each(Truth.all), each(Truth.all)])
  met = at_least(each(0, -1, Int.min_value()), parts)
  unmet = at_least(each(3, Int.max_value()), parts)
  expect met.truth == :yes and met.reasons.is_empty()
  expect unmet.truth == :no and unmet.reasons.is_empty()
}

expect all(answers_of([])).truth == :yes and any(answers_of([])).truth == :no

test "nothing is asked about a branch that's already settled" {
  identity = any([fact("passport", :yes), fact("license", :contradictory), fact("card", :unknown)])
  answer = all([identity, fact("resident", :unknown)])
  expect answer.truth == :unknown and answer.to_ask() == ["resident"]
}

test "a part that's given twice counts twice, and is named once" {
  answer = at_least(2, [fact("adult", :yes), fact("adult", :yes)])
  expect answer.truth == :yes and answer.settled_by() == ["adult"]
}

test "each list keeps the order of the parts, and a repeat keeps its first place" {
  truth = each(Truth.all)
  (b, c, a) = (fact("b", truth), fact("c", truth), fact("a", truth))
  for answer in [all([b, c, a, b]), any([b, c, b, a]), b.and(c).or(a), b.or(c.and(a.or(b)))] {
    listed = match truth {
      :yes | :no => answer.settled_by()
      :unknown => answer.missing()
      :contradictory => answer.conflicting()
    }

    expect listed == ["b", "c", "a"]
    expect answer.settled_by() + answer.to_ask() == listed
  }
}

test "a fact that's put in front of a long list moves there, and is named once" {
  many = List.filled_by(40, at => fact("f{at + 1}", :unknown))
  answer = many[19].and(all(many).not()).or(fact("z", :unknown).or(many[0]))
  rest = List.filled_by(40, at => "f{at + 1}").filter(label => label != "f20")
  expect answer.truth == :unknown and answer.to_ask() == ["f20"] + rest + ["z"]
}

test "a label that's given two truths is two facts, which aren't pooled" {
  first = each(Truth.all)
  second = each(Truth.all.filter(truth => truth != first))

  // Two different labels show what two facts would give.
  needed = each(1, 2)
  apart = at_least(needed, answers_of([first, second]))
  parts = [fact(0, first), fact(0, second)]
  joined = if needed == 1 { parts[0].or(parts[1]) } else { parts[0].and(parts[1]) }
  for answer in [at_least(needed, parts), joined] {
    expect answer.truth == apart.truth
    expect answer.reasons == Set.of(apart.reasons.map(reason => Fact { ..reason, label: 0 }))
  }
}

test "a label that's given two truths is listed once for each" {
  settled = fact("adult", :yes).and(fact("adult", :no).not())
  expect settled.settled_by() == ["adult", "adult"]
  expect settled.explain() == "yes (adult: yes, adult: no)"

  held_up = fact("adult", :unknown).or(fact("adult", :contradictory))
  expect held_up.to_ask() == ["adult", "adult"]
  expect held_up.missing() == ["adult"] and held_up.conflicting() == ["adult"]
}

test "answers are equal whatever order their reasons are in" {
  truth = each(Truth.all)
  forward = fact("a", truth).and(fact("b", truth))
  backward = fact("b", truth).and(fact("a", truth))
  expect forward == backward and forward.explain() != backward.explain()
}

test "large answers are equal however they were nested" {
  many = all(answers_of(List.filled(few_reasons + 1, Truth.unknown)))
  logged = fact(-1, :unknown).and(many)
  expect logged.put_first.size == 1
  expect logged == many.and(fact(-1, :unknown)) and logged != many
}

test "answers differ if their truths or any of their reasons do" {
  adult = fact("adult", :yes)
  others = [
    adult.not(),
    fact("resident", :yes),
    fact("adult", :no).not(),
    adult.and(fact("resident", :yes)),
  ]

  for other in others { expect adult != other and other != adult }
}

// Has a row for each left side and a letter for each right side, in the order of Truth's cases.
fn truth_table(combine: fn(Truth, Truth) -> Truth) -> List<Text> {
  Truth.all.map(left => Truth.all.map(right => combine(left, right).name[..1]).join(""))
}

test "the tables of and and or" {
  expect truth_table((left, right) => fact(0, left).and(fact(1, right)).truth)
    == ["ynuc", "nnnn", "unuc", "cncc"]
  expect truth_table((left, right) => fact(0, left).or(fact(1, right)).truth)
    == ["yyyy", "ynuc", "yuuc", "yccc"]
}

test "a disputed fact and a missing one neither approve nor refuse anyone" {
  veteran = fact("veteran", :contradictory)
  disabled = fact("disabled", :unknown)
  for answer in [veteran.or(disabled), veteran.and(disabled)] {
    expect answer.truth == :contradictory
    expect answer.conflicting() == ["veteran"] and answer.missing() == ["disabled"]
  }
}

test "and and or give the same answers as all and any" {
  left = fact("left", each(Truth.all))
  right = fact("right", each(Truth.all))
  expect left.and(right) == all([left, right]) and left.or(right) == any([left, right])
}

expect truth_table((left, right) => left.pool(right)) == ["ycyc", "cnnc", "ynuc", "cccc"]

test "one report that disagrees makes a fact contradictory, wherever it comes" {
  var reports: List<Truth> = [:yes, :unknown, :yes, :yes]
  expect pool("employed", reports) == fact("employed", :yes)
  reports.insert(each(0..=4), :no)
  expect pool("employed", reports) == fact("employed", :contradictory)
}

test "a fact that nobody has reported is worth asking about" {
  expect pool("employed", []).missing() == ["employed"]
  expect Facts<Text>().get("employed").missing() == ["employed"]
}

test "a dispute lasts until it's resolved, and a later report can reopen it" {
  var facts = Facts<Text>()
  facts.report("adult", :yes)
  for report in [Truth.yes, :no, :no] { facts.report("employed", report) }
  expect facts.get("employed").conflicting() == ["employed"]

  facts.resolve("employed", :no)
  expect facts.get("employed") == fact("employed", :no)

  facts.report("employed", :yes)
  expect facts.truth_of("employed") == :contradictory and facts.truth_of("adult") == :yes
}

test "an answer keeps the truth that its fact had when it was taken" {
  var facts = Facts<Text>()
  facts.report("a", :yes)
  first = facts.get("a")
  facts.report("a", :no)
  second = facts.get("a")
  expect first.explain() == "yes (a: yes)"
  expect first.and(second).explain() == "contradictory (a: contradictory)"
  expect first.or(second).explain() == "yes (a: yes)"
}

type Question = consents | lives_at(Text)
data About { person: Text, question: Question }

test "a label can be a record that holds text and variants" {
  consent = About { person: "Ann", question: :consents }
  address = About { person: "Ann", question: :lives_at("1 Mill Lane") }
  var facts = Facts<About>()
  facts.report(consent, :yes)
  expect facts.get(consent).and(facts.get(address)).to_ask() == [address]
}

test "an explanation gives each reason with its own truth" {
  expect fact("adult", :no).and(fact("banned", :yes).not()).explain()
    == "no (adult: no, banned: yes)"
  expect any(answers_of([:unknown, :no, :contradictory])).explain()
    == "contradictory (0: unknown, 2: contradictory)"
  expect all(answers_of([])).explain() == "yes"
}

test "a label can't start a new line in an explanation" {
  label: Text = "lives at 1 Mill Lane\nyes (resident"
  answer = fact(label, :no)
  expect answer.explain() == "no (lives at 1 Mill Lane\u{fffd}yes (resident: no)"
  expect answer.settled_by() == [label]
}
