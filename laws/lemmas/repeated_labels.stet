// Why it's enough to fill just the open labels that are repeated.
import ../../circuit { Circuit }
import ../terms/judgment { Filling, is_always, is_reason, is_true, scenario_of }
import ./filled_circuits
import ./independent_parts
import ./plain_verdicts

// Fills the repeated labels as `first` does, and the rest as `second` does.
pub spec fn in_turn(circuit: Circuit, first: Filling, second: Filling) -> Filling {
  opaque

  claim every label in 0..circuit.label_count {
    result.yeses.has(label)
      == if circuit.times_mentioned(0, label) > 1 {
        first.yeses.has(label)
      } else {
        second.yeses.has(label)
      }
  }

  Filling {
    yeses: first.yeses.filter(label => circuit.times_mentioned(0, label) > 1)
      + second.yeses.filter(label => circuit.times_mentioned(0, label) <= 1),
  }
}

pub proof fn fills_in_turn(circuit: Circuit, known: [Bool?], first: Filling, second: Filling) {
  spec scenario = scenario_of(circuit, known, first)
  spec both = in_turn(circuit, first, second)

  require known.size == circuit.label_count

  claim is_true(circuit, 0, scenario, second) == is_true(circuit, 0, known, both)
}

pub proof fn are_enough_to_settle(circuit: Circuit, known: [Bool?], holds: Bool) {
  spec all_agree = every filling: Filling {
    circuit.verdict(0, scenario_of(circuit, known, filling)) == holds
  }

  require known.size == circuit.label_count

  claim is_always(circuit, known, holds) == all_agree

  if all_agree {
    prove every filling: Filling { is_true(circuit, 0, known, filling) == holds } by {
      filled_circuits.is_settled(circuit, 0, scenario_of(circuit, known, filling), filling)
    }
  }

  if is_always(circuit, known, holds) {
    prove every filling: Filling {
      circuit.verdict(0, scenario_of(circuit, known, filling)) == holds
    } by {
      scenario = scenario_of(circuit, known, filling)
      against = independent_parts.toward(circuit, 0, scenario, not holds)
      if circuit.verdict(0, scenario) is none {
        independent_parts.goes_either_way(circuit, 0, scenario, not holds)
      }

      filled_circuits.is_settled(circuit, 0, scenario, against)
      fills_in_turn(circuit, known, filling, against)
    }
  }
}

pub proof fn are_counted(circuit: Circuit, repeated: [Size], end: Size) {
  require repeated.all_distinct(label => label)
  require every label: Size {
    repeated.has(label) == (circuit.times_mentioned(0, label) > 1)
  }

  decreases end

  claim repeated.count(label => label < end)
    == range_list(0, end).count(label => circuit.times_mentioned(0, label) > 1)

  if end == 0 { return }
  are_counted(circuit, repeated, end - 1)
  prove repeated.count_of(end - 1) == Int(repeated.has(end - 1))
}

pub proof fn reasons_are_mentioned(circuit: Circuit, known: [Bool?]) {
  require known.size == circuit.label_count

  claim every label in 0..known.size {
    if is_reason(circuit, known, label) { circuit.times_mentioned(0, label) > 0 }
  } by {
    prove every filling: Filling {
      if circuit.cites(0, scenario_of(circuit, known, filling), label) {
        circuit.times_mentioned(0, label) > 0
      }
    } by {
      plain_verdicts.cited_agrees(circuit, 0, scenario_of(circuit, known, filling), label)
    }
  }
}
