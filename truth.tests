expect Truth.of(true) == :yes and Truth.of(false) == :no and Truth.of(none) == :unknown
expect Truth.all.map(truth => truth.to_bool()) == [true, false, none, none]
expect Truth.all.filter(truth => truth.is_definite()) == [:yes, :no]

test "a fact is its own reason" {
  truth = each(Truth.all)
  answer = fact("adult", truth)
  expect answer.truth == truth
  expect answer.reasons.keys() == [Fact { label: "adult", truth }]
}

test "not swaps yes and no, and keeps the fact as it was given" {
  expect Truth.all.map(truth => fact(1, truth).not().truth) == [:no, :yes, :unknown, :contradictory]
  expect fact("banned", :no).not().reasons.keys() == [Fact { label: "banned", truth: :no }]
}
