// What it means to fill a circuit's open labels. The claims about judging a rule as a whole are
// written in these terms.
import ../../circuit { Circuit }
import ./plain_verdicts { is_node }

// Makes these labels yes if they're open, and every other open label no.
pub spec data Filling { yeses: List<Int> }

pub spec fn Filling.fill(self, known: [Bool?]) -> [Bool?] {
  opaque

  claim result.size == known.size
  claim every label in 0..known.size { result[label] == (known[label] else @yeses.has(label)) }

  range_list(0, known.size).map(label => some(known[label] else @yeses.has(label)))
}

// Whether the node is true under this filling.
pub spec fn is_true(circuit: Circuit, at: Int, known: [Bool?], filling: Filling) -> Bool {
  circuit.verdict(at, filling.fill(known)) == true
}

pub spec fn is_always(circuit: Circuit, known: [Bool?], holds: Bool) -> Bool {
  every filling: Filling { is_true(circuit, 0, known, filling) == holds }
}

// The yes or the no that every filling gives, if there is one.
pub spec fn agreed(circuit: Circuit, known: [Bool?]) -> Bool? {
  if is_always(circuit, known, true) { return true }
  if is_always(circuit, known, false) { false } else { none }
}

// Whether flipping this label alone flips the node, under some filling.
pub spec fn can_matter(circuit: Circuit, at: Int, known: [Bool?], label: Int) -> Bool {
  any one: Filling {
    any other: Filling {
      one.differs_only_at(other, label, known.size)
        and is_true(circuit, at, known, one) != is_true(circuit, at, known, other)
    }
  }
}

pub spec fn Filling.differs_only_at(self, other: Filling, label: Int, label_count: Int) -> Bool {
  every rest in 0..label_count { rest == label or @yeses.has(rest) == other.yeses.has(rest) }
}

pub spec fn is_judged_whole(circuit: Circuit) -> Bool { repeated_count(circuit) <= 12 }

pub spec fn repeated_count(circuit: Circuit) -> Int {
  range_list(0, circuit.label_count).count(label => circuit.times_mentioned(0, label) > 1)
}

// The verdict that a kept rule has to give.
pub spec fn judged(circuit: Circuit, known: [Bool?]) -> Bool? {
  if is_judged_whole(circuit) { agreed(circuit, known) } else { circuit.verdict(0, known) }
}

pub proof fn agree_with_a_verdict(circuit: Circuit, known: [Bool?]) {
  require known.size == circuit.label_count

  claim circuit.verdict(0, known) is none or agreed(circuit, known) == circuit.verdict(0, known)

  holds = circuit.verdict(0, known) else return
  is_settled(circuit, 0, known, Filling { yeses: [] })
  prove every filling: Filling { is_true(circuit, 0, known, filling) == holds }
}

pub proof fn is_settled(circuit: Circuit, at: Int, known: [Bool?], filling: Filling) {
  spec full = filling.fill(known)

  require is_node(circuit, at, known)

  claim circuit.verdict(at, full) is not none
  claim circuit.verdict(at, known) is none
    or circuit.verdict(at, full) == circuit.verdict(at, known)

  plain_verdicts.stands(circuit, at, known, full)
  if circuit.verdict(at, full) is none {
    plain_verdicts.held_up_cites(circuit, at, full)
    prove every label in 0..known.size {
      if circuit.cites(at, full, label) { full[label] is none }
    } by {
      plain_verdicts.cited_agrees(circuit, at, full, label)
    }
  }
}

// Under a filling, each kind of node means what it does in two-valued logic.
pub proof fn is_two_valued(circuit: Circuit, at: Int, known: [Bool?], filling: Filling) {
  require is_node(circuit, at, known)

  claim is_true(circuit, at, known, filling) == match circuit.nodes[at] {
    :mention(label) => known[label] else filling.yeses.has(label)
    :negation(part) => not is_true(circuit, part, known, filling)
    :at_least(needed, first, end) => circuit.tally(first, end, filling.fill(known), true) >= needed
  }

  if circuit.nodes[at] is :negation(part) { is_settled(circuit, part, known, filling) }
}

pub proof fn only_mentions_matter(
  circuit: Circuit,
  at: Int,
  known: [Bool?],
  one: Filling,
  other: Filling,
) {
  require is_node(circuit, at, known)
  require every label in 0..known.size {
    if known[label] is none and circuit.times_mentioned(at, label) > 0 {
      one.yeses.has(label) == other.yeses.has(label)
    }
  }

  claim circuit.verdict(at, one.fill(known)) == circuit.verdict(at, other.fill(known))

  prove every label in 0..known.size {
    if circuit.cites(at, known, label) { one.fill(known)[label] == other.fill(known)[label] }
  } by {
    plain_verdicts.cited_agrees(circuit, at, known, label)
  }

  plain_verdicts.only_cited_matter(circuit, at, known, one.fill(known), other.fill(known))
}
