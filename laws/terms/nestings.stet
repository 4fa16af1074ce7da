// Stands for every way that a caller could nest the package's calls, so that a law can speak of
// all of them. It's only here for proofs and tests.
import ../../truth { Answer, Fact, Facts }

pub type Nesting =
  | fact(Int)
  | negation(Nesting)
  | both(Nesting, Nesting)
  | either(Nesting, Nesting)
  | at_least(Int, List<Nesting>)

// Answers a nesting by making the real calls. `all` and `any` are calls of `at_least`.
pub fn ask(nesting: Nesting, facts: Facts<Int>) -> Answer<Int> {
  claim (result.truth == :yes) == is_met(nesting, facts)
  claim (result.truth != :no) == may_be_met(nesting, facts)
  claim every reason: Fact<Int> {
    result.reasons.has(reason)
      == (names(nesting, facts, reason.label) and reason.truth == facts.truth_of(reason.label))
  }

  claim every label: Int {
    if names(nesting, facts, label) { result.cites(label, facts.truth_of(label)) }
  }

  match nesting {
    :fact(label) => facts.get(label)
    :negation(part) => ask(part, facts).not()
    :both(left, right) => ask(left, facts).and(ask(right, facts))
    :either(left, right) => ask(left, facts).or(ask(right, facts))
    :at_least(needed, parts) => truth.at_least(needed, parts.map(part => ask(part, facts)))
  }
}

// Whether the answer is yes.
pub spec fn is_met(nesting: Nesting, facts: Facts<Int>) -> Bool {
  match nesting {
    :fact(label) => facts.truth_of(label) == :yes
    :negation(part) => not may_be_met(part, facts)
    :both(left, right) => is_met(left, facts) and is_met(right, facts)
    :either(left, right) => is_met(left, facts) or is_met(right, facts)
    :at_least(needed, parts) => parts.count(part => is_met(part, facts)) >= needed
  }
}

// Whether the answer is anything but no.
pub spec fn may_be_met(nesting: Nesting, facts: Facts<Int>) -> Bool {
  match nesting {
    :fact(label) => facts.truth_of(label) != :no
    :negation(part) => not is_met(part, facts)
    :both(left, right) => may_be_met(left, facts) and may_be_met(right, facts)
    :either(left, right) => may_be_met(left, facts) or may_be_met(right, facts)
    :at_least(needed, parts) => parts.count(part => may_be_met(part, facts)) >= needed
  }
}

// Whether the answer gives this label as a reason.
pub spec fn names(nesting: Nesting, facts: Facts<Int>, label: Int) -> Bool {
  match nesting {
    :fact(own) => own == label
    :negation(part) => names(part, facts, label)
    :both(left, right) | :either(left, right) => (agree(left, nesting, facts)
        and names(left, facts, label))
      or (agree(right, nesting, facts) and names(right, facts, label))
    :at_least(needed, parts) => 0 < needed <= parts.size
      and any part in parts { agree(part, nesting, facts) and names(part, facts, label) }
  }
}

// Whether both answers are yes, both are no, or both are held up.
pub spec fn agree(part: Nesting, whole: Nesting, facts: Facts<Int>) -> Bool {
  is_met(part, facts) == is_met(whole, facts)
    and may_be_met(part, facts) == may_be_met(whole, facts)
}

// Whether only facts that were unknown or contradictory have changed.
pub spec fn keeps_definite_facts(before: Facts<Int>, after: Facts<Int>) -> Bool {
  every label: Int {
    if before.truth_of(label) is :yes | :no { after.truth_of(label) == before.truth_of(label) }
  }
}
