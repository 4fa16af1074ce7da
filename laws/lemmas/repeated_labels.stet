// Why it's enough to fill just the open labels that are repeated.
import ../../circuit { Circuit }
import ./filled_circuits { Filling, is_always, is_true }
import ./independent_parts
import ./plain_verdicts

// What's known once just the open repeated labels are filled.
pub spec fn scenario_of(circuit: Circuit, known: [Bool?], filling: Filling) -> [Bool?] {
  opaque

  claim result.size == known.size
  claim every label in 0..known.size {
    result[label]
      == if known[label] is none and circuit.times_mentioned(0, label) > 1 {
        some(filling.yeses.has(label))
      } else {
        known[label]
      }
  }

  range_list(0, known.size).map(label => {
    if circuit.times_mentioned(0, label) > 1 { filling.fill(known)[label] } else { known[label] }
  })
}

// Whether the label is known, and is cited in some scenario.
pub spec fn is_reason(circuit: Circuit, known: [Bool?], label: Int) -> Bool {
  0 <= label < known.size and known[label] is not none and any filling: Filling {
    circuit.cites(0, scenario_of(circuit, known, filling), label)
  }
}

// Whether a kept rule has to give this label as a reason, or ask about it.
pub spec fn names(circuit: Circuit, known: [Bool?], label: Int) -> Bool {
  if circuit.verdict(0, known) is not none or not filled_circuits.is_judged_whole(circuit) {
    return circuit.cites(0, known, label)
  }

  if filled_circuits.agreed(circuit, known) is not none { return is_reason(circuit, known, label) }
  filled_circuits.can_matter(circuit, 0, known, label)
}

// Fills the repeated labels as `first` does, and the rest as `second` does.
pub spec fn in_turn(circuit: Circuit, first: Filling, second: Filling) -> Filling {
  opaque

  claim every label in 0..circuit.label_count {
    result.yeses.has(label)
      == if circuit.times_mentioned(0, label) > 1 {
        first.yeses.has(label)
      } else {
        second.yeses.has(label)
      }
  }

  Filling {
    yeses: first.yeses.filter(label => circuit.times_mentioned(0, label) > 1)
      + second.yeses.filter(label => circuit.times_mentioned(0, label) <= 1),
  }
}

pub proof fn fills_in_turn(circuit: Circuit, known: [Bool?], first: Filling, second: Filling) {
  spec scenario = scenario_of(circuit, known, first)
  spec both = in_turn(circuit, first, second)

  require known.size == circuit.label_count

  claim is_true(circuit, 0, scenario, second) == is_true(circuit, 0, known, both)
}

pub proof fn are_enough_to_settle(circuit: Circuit, known: [Bool?], holds: Bool) {
  spec all_agree = every filling: Filling {
    circuit.verdict(0, scenario_of(circuit, known, filling)) == holds
  }

  require known.size == circuit.label_count

  claim is_always(circuit, known, holds) == all_agree

  if all_agree {
    prove every filling: Filling { is_true(circuit, 0, known, filling) == holds } by {
      filled_circuits.is_settled(circuit, 0, scenario_of(circuit, known, filling), filling)
    }
  }

  if is_always(circuit, known, holds) {
    prove every filling: Filling {
      circuit.verdict(0, scenario_of(circuit, known, filling)) == holds
    } by {
      scenario = scenario_of(circuit, known, filling)
      against = independent_parts.toward(circuit, 0, scenario, not holds)
      if circuit.verdict(0, scenario) is none {
        independent_parts.goes_either_way(circuit, 0, scenario, not holds)
      }

      filled_circuits.is_settled(circuit, 0, scenario, against)
      fills_in_turn(circuit, known, filling, against)
    }
  }
}

pub proof fn are_counted(circuit: Circuit, repeated: [Size], end: Size) {
  require repeated.all_distinct(label => label)
  require every label: Size {
    repeated.has(label) == (circuit.times_mentioned(0, label) > 1)
  }

  decreases end

  claim repeated.count(label => label < end)
    == range_list(0, end).count(label => circuit.times_mentioned(0, label) > 1)

  if end == 0 { return }
  are_counted(circuit, repeated, end - 1)
  prove repeated.count_of(end - 1) == Int(repeated.has(end - 1))
}

pub proof fn reasons_are_mentioned(circuit: Circuit, known: [Bool?]) {
  require known.size == circuit.label_count

  claim every label in 0..known.size {
    if is_reason(circuit, known, label) { circuit.times_mentioned(0, label) > 0 }
  } by {
    prove every filling: Filling {
      if circuit.cites(0, scenario_of(circuit, known, filling), label) {
        circuit.times_mentioned(0, label) > 0
      }
    } by {
      plain_verdicts.cited_agrees(circuit, 0, scenario_of(circuit, known, filling), label)
    }
  }
}
