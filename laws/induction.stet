// The inductions over a rule that the laws in proved.stet rest on.
import ../truth { Facts }
import ./rules { Rule, agree, is_met, keeps_definite_facts, may_be_met, names }

pub proof fn met_may_be_met(rule: Rule, facts: Facts<Int>) {
  claim if is_met(rule, facts) { may_be_met(rule, facts) }

  if rule is :negation(part) { met_may_be_met(part, facts) }
  if rule is :both(left, right) | :either(left, right) {
    met_may_be_met(left, facts)
    met_may_be_met(right, facts)
  }

  if rule is :at_least(_, parts) {
    prove every part in parts {
      if is_met(part, facts) { may_be_met(part, facts) }
    } by {
      met_may_be_met(part, facts)
    }
  }
}

// Whether a yes or a no from before is still the answer after.
pub spec fn stands(rule: Rule, before: Facts<Int>, after: Facts<Int>) -> Bool {
  (is_met(rule, after) or not is_met(rule, before))
    and (may_be_met(rule, before) or not may_be_met(rule, after))
}

pub spec fn is_held_up(rule: Rule, facts: Facts<Int>) -> Bool {
  may_be_met(rule, facts) and not is_met(rule, facts)
}

pub proof fn stands_on_reasons(rule: Rule, before: Facts<Int>, after: Facts<Int>) {
  require every label: Int {
    if names(rule, before, label) { after.truth_of(label) == before.truth_of(label) }
  }

  claim stands(rule, before, after)

  met_may_be_met(rule, before)
  if rule is :fact(label) { prove names(rule, before, label) }
  if rule is :negation(part) { stands_on_reasons(part, before, after) }
  if rule is :both(left, right) | :either(left, right) {
    met_may_be_met(left, before)
    met_may_be_met(right, before)
    if agree(left, rule, before) { stands_on_reasons(left, before, after) }
    if agree(right, rule, before) { stands_on_reasons(right, before, after) }
  }

  if rule is :at_least(needed, parts) and 0 < needed <= parts.size {
    prove every part in parts {
      if is_met(part, before) { may_be_met(part, before) }
    } by {
      met_may_be_met(part, before)
    }

    prove every part in parts {
      if agree(part, rule, before) { stands(part, before, after) }
    } by {
      stands_on_reasons(part, before, after)
    }
  }
}

pub proof fn stands_on_definite_facts(rule: Rule, before: Facts<Int>, after: Facts<Int>) {
  require keeps_definite_facts(before, after)

  claim stands(rule, before, after)

  if rule is :negation(part) { stands_on_definite_facts(part, before, after) }
  if rule is :both(left, right) | :either(left, right) {
    stands_on_definite_facts(left, before, after)
    stands_on_definite_facts(right, before, after)
  }

  if rule is :at_least(_, parts) {
    prove every part in parts { stands(part, before, after) } by {
      stands_on_definite_facts(part, before, after)
    }
  }
}

pub proof fn settles(rule: Rule, before: Facts<Int>, after: Facts<Int>) {
  require keeps_definite_facts(before, after), is_held_up(rule, before)
  require every label: Int {
    if names(rule, before, label) { after.truth_of(label).is_definite() }
  }

  claim not is_held_up(rule, after)

  if rule is :fact(label) { prove names(rule, before, label) }
  if rule is :negation(part) { settles(part, before, after) }
  if rule is :both(left, right) | :either(left, right) {
    stands_on_definite_facts(left, before, after)
    stands_on_definite_facts(right, before, after)
    if is_held_up(left, before) { settles(left, before, after) }
    if is_held_up(right, before) { settles(right, before, after) }
  }

  if rule is :at_least(_, parts) {
    prove every part in parts { not is_held_up(part, after) } by {
      stands_on_definite_facts(part, before, after)
      if is_held_up(part, before) { settles(part, before, after) }
    }
  }
}

pub proof fn stays_held_up(rule: Rule, before: Facts<Int>, after: Facts<Int>) {
  require keeps_definite_facts(before, after), is_held_up(rule, before)
  require every label: Int {
    if names(rule, before, label) { not after.truth_of(label).is_definite() }
  }

  claim is_held_up(rule, after)

  if rule is :fact(label) { prove names(rule, before, label) }
  if rule is :negation(part) { stays_held_up(part, before, after) }
  if rule is :both(left, right) | :either(left, right) {
    stands_on_definite_facts(left, before, after)
    stands_on_definite_facts(right, before, after)

    // Neither side can have become both a yes and a no.
    met_may_be_met(left, after)
    met_may_be_met(right, after)
    if is_held_up(left, before) { stays_held_up(left, before, after) }
    if is_held_up(right, before) { stays_held_up(right, before, after) }
  }

  if rule is :at_least(_, parts) {
    prove every part in parts {
      is_met(part, after) == is_met(part, before)
        and may_be_met(part, after) == may_be_met(part, before)
    } by {
      stands_on_definite_facts(part, before, after)
      if is_held_up(part, before) { stays_held_up(part, before, after) }
    }
  }
}
