// What a kept rule's judged answer has to be: its verdict, and the labels that it names.
import ../../circuit { Circuit }

// Makes these labels yes if they're open, and every other open label no.
pub spec data Filling { yeses: List<Int> }

pub spec fn Filling.fill(self, known: [Bool?]) -> [Bool?] {
  opaque

  claim result.size == known.size
  claim every label in 0..known.size { result[label] == (known[label] else @yeses.has(label)) }

  range_list(0, known.size).map(label => some(known[label] else @yeses.has(label)))
}

// Whether the node is true under this filling.
pub spec fn is_true(circuit: Circuit, at: Int, known: [Bool?], filling: Filling) -> Bool {
  circuit.verdict(at, filling.fill(known)) == true
}

pub spec fn is_always(circuit: Circuit, known: [Bool?], holds: Bool) -> Bool {
  every filling: Filling { is_true(circuit, 0, known, filling) == holds }
}

// The yes or the no that every filling gives, if there is one.
pub spec fn agreed(circuit: Circuit, known: [Bool?]) -> Bool? {
  if is_always(circuit, known, true) { return true }
  if is_always(circuit, known, false) { false } else { none }
}

// Whether flipping this label alone flips the node, under some filling.
pub spec fn can_matter(circuit: Circuit, at: Int, known: [Bool?], label: Int) -> Bool {
  any one: Filling {
    any other: Filling {
      one.differs_only_at(other, label, known.size)
        and is_true(circuit, at, known, one) != is_true(circuit, at, known, other)
    }
  }
}

pub spec fn Filling.differs_only_at(self, other: Filling, label: Int, label_count: Int) -> Bool {
  every rest in 0..label_count { rest == label or @yeses.has(rest) == other.yeses.has(rest) }
}

pub spec fn is_judged_whole(circuit: Circuit) -> Bool { repeated_count(circuit) <= 12 }

pub spec fn repeated_count(circuit: Circuit) -> Int {
  range_list(0, circuit.label_count).count(label => circuit.times_mentioned(0, label) > 1)
}

// The verdict that a kept rule has to give.
pub spec fn judged(circuit: Circuit, known: [Bool?]) -> Bool? {
  if is_judged_whole(circuit) { agreed(circuit, known) } else { circuit.verdict(0, known) }
}

// What's known once just the open repeated labels are filled.
pub spec fn scenario_of(circuit: Circuit, known: [Bool?], filling: Filling) -> [Bool?] {
  opaque

  claim result.size == known.size
  claim every label in 0..known.size {
    result[label]
      == if known[label] is none and circuit.times_mentioned(0, label) > 1 {
        some(filling.yeses.has(label))
      } else {
        known[label]
      }
  }

  range_list(0, known.size).map(label => {
    if circuit.times_mentioned(0, label) > 1 { filling.fill(known)[label] } else { known[label] }
  })
}

// Whether the label is known, and is cited in some scenario.
pub spec fn is_reason(circuit: Circuit, known: [Bool?], label: Int) -> Bool {
  0 <= label < known.size and known[label] is not none and any filling: Filling {
    circuit.cites(0, scenario_of(circuit, known, filling), label)
  }
}

// Whether a kept rule has to give this label as a reason, or ask about it.
pub spec fn names(circuit: Circuit, known: [Bool?], label: Int) -> Bool {
  if circuit.verdict(0, known) is not none or not is_judged_whole(circuit) {
    return circuit.cites(0, known, label)
  }

  if agreed(circuit, known) is not none { return is_reason(circuit, known, label) }
  can_matter(circuit, 0, known, label)
}

// Whether `fuller` differs only on labels that `known` leaves open.
pub spec fn extends(known: [Bool?], fuller: [Bool?]) -> Bool {
  fuller.size == known.size
    and every label in 0..known.size { known[label] is none or fuller[label] == known[label] }
}
