// The inductions over a Nesting that the laws in ../answers.stet rest on.
import ../../truth { Facts }
import ../terms/nestings { Nesting, agree, is_met, keeps_definite_facts, may_be_met, names }

pub proof fn met_may_be_met(nesting: Nesting, facts: Facts<Int>) {
  claim if is_met(nesting, facts) { may_be_met(nesting, facts) }

  if nesting is :negation(part) { met_may_be_met(part, facts) }
  if nesting is :both(left, right) | :either(left, right) {
    met_may_be_met(left, facts)
    met_may_be_met(right, facts)
  }

  if nesting is :at_least(_, parts) {
    prove every part in parts {
      if is_met(part, facts) { may_be_met(part, facts) }
    } by {
      met_may_be_met(part, facts)
    }
  }
}

// Whether a yes or a no from before is still the answer after.
pub spec fn stands(nesting: Nesting, before: Facts<Int>, after: Facts<Int>) -> Bool {
  (is_met(nesting, after) or not is_met(nesting, before))
    and (may_be_met(nesting, before) or not may_be_met(nesting, after))
}

pub spec fn is_held_up(nesting: Nesting, facts: Facts<Int>) -> Bool {
  may_be_met(nesting, facts) and not is_met(nesting, facts)
}

pub proof fn stands_on_reasons(nesting: Nesting, before: Facts<Int>, after: Facts<Int>) {
  require every label: Int {
    if names(nesting, before, label) { after.truth_of(label) == before.truth_of(label) }
  }

  claim stands(nesting, before, after)

  met_may_be_met(nesting, before)
  if nesting is :fact(label) { prove names(nesting, before, label) }
  if nesting is :negation(part) { stands_on_reasons(part, before, after) }
  if nesting is :both(left, right) | :either(left, right) {
    met_may_be_met(left, before)
    met_may_be_met(right, before)
    if agree(left, nesting, before) { stands_on_reasons(left, before, after) }
    if agree(right, nesting, before) { stands_on_reasons(right, before, after) }
  }

  if nesting is :at_least(needed, parts) and 0 < needed <= parts.size {
    prove every part in parts {
      if is_met(part, before) { may_be_met(part, before) }
    } by {
      met_may_be_met(part, before)
    }

    prove every part in parts {
      if agree(part, nesting, before) { stands(part, before, after) }
    } by {
      stands_on_reasons(part, before, after)
    }
  }
}

pub proof fn stands_on_definite_facts(nesting: Nesting, before: Facts<Int>, after: Facts<Int>) {
  require keeps_definite_facts(before, after)

  claim stands(nesting, before, after)

  if nesting is :negation(part) { stands_on_definite_facts(part, before, after) }
  if nesting is :both(left, right) | :either(left, right) {
    stands_on_definite_facts(left, before, after)
    stands_on_definite_facts(right, before, after)
  }

  if nesting is :at_least(_, parts) {
    prove every part in parts { stands(part, before, after) } by {
      stands_on_definite_facts(part, before, after)
    }
  }
}

pub proof fn settles(nesting: Nesting, before: Facts<Int>, after: Facts<Int>) {
  require keeps_definite_facts(before, after), is_held_up(nesting, before)
  require every label: Int {
    if names(nesting, before, label) { after.truth_of(label).is_definite() }
  }

  claim not is_held_up(nesting, after)

  if nesting is :fact(label) { prove names(nesting, before, label) }
  if nesting is :negation(part) { settles(part, before, after) }
  if nesting is :both(left, right) | :either(left, right) {
    stands_on_definite_facts(left, before, after)
    stands_on_definite_facts(right, before, after)
    if is_held_up(left, before) { settles(left, before, after) }
    if is_held_up(right, before) { settles(right, before, after) }
  }

  if nesting is :at_least(_, parts) {
    prove every part in parts { not is_held_up(part, after) } by {
      stands_on_definite_facts(part, before, after)
      if is_held_up(part, before) { settles(part, before, after) }
    }
  }
}

pub proof fn stays_held_up(nesting: Nesting, before: Facts<Int>, after: Facts<Int>) {
  require keeps_definite_facts(before, after), is_held_up(nesting, before)
  require every label: Int {
    if names(nesting, before, label) { not after.truth_of(label).is_definite() }
  }

  claim is_held_up(nesting, after)

  if nesting is :fact(label) { prove names(nesting, before, label) }
  if nesting is :negation(part) { stays_held_up(part, before, after) }
  if nesting is :both(left, right) | :either(left, right) {
    stands_on_definite_facts(left, before, after)
    stands_on_definite_facts(right, before, after)

    // Neither side can have become both a yes and a no.
    met_may_be_met(left, after)
    met_may_be_met(right, after)
    if is_held_up(left, before) { stays_held_up(left, before, after) }
    if is_held_up(right, before) { stays_held_up(right, before, after) }
  }

  if nesting is :at_least(_, parts) {
    prove every part in parts {
      is_met(part, after) == is_met(part, before)
        and may_be_met(part, after) == may_be_met(part, before)
    } by {
      stands_on_definite_facts(part, before, after)
      if is_held_up(part, before) { stays_held_up(part, before, after) }
    }
  }
}
