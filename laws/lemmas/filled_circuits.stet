// Lemmas about a circuit whose open labels have all been filled.
import ../../circuit { Circuit }
import ../terms/judgment { Filling, agreed, can_matter, extends, is_true }
import ./plain_verdicts { is_node }

pub proof fn agree_with_a_verdict(circuit: Circuit, known: [Bool?]) {
  require known.size == circuit.label_count

  claim circuit.verdict(0, known) is none or agreed(circuit, known) == circuit.verdict(0, known)

  holds = circuit.verdict(0, known) else return
  is_settled(circuit, 0, known, Filling { yeses: [] })
  prove every filling: Filling { is_true(circuit, 0, known, filling) == holds }
}

pub proof fn is_settled(circuit: Circuit, at: Int, known: [Bool?], filling: Filling) {
  spec full = filling.fill(known)

  require is_node(circuit, at, known)

  claim circuit.verdict(at, full) is not none
  claim circuit.verdict(at, known) is none
    or circuit.verdict(at, full) == circuit.verdict(at, known)

  plain_verdicts.stands(circuit, at, known, full)
  if circuit.verdict(at, full) is none {
    plain_verdicts.held_up_cites(circuit, at, full)
    prove every label in 0..known.size {
      if circuit.cites(at, full, label) { full[label] is none }
    } by {
      plain_verdicts.cited_agrees(circuit, at, full, label)
    }
  }
}

// Under a filling, each kind of node means what it does in two-valued logic.
pub proof fn is_two_valued(circuit: Circuit, at: Int, known: [Bool?], filling: Filling) {
  require is_node(circuit, at, known)

  claim is_true(circuit, at, known, filling) == match circuit.nodes[at] {
    :mention(label) => known[label] else filling.yeses.has(label)
    :negation(part) => not is_true(circuit, part, known, filling)
    :at_least(needed, first, end) => circuit.tally(first, end, filling.fill(known), true) >= needed
  }

  if circuit.nodes[at] is :negation(part) { is_settled(circuit, part, known, filling) }
}

pub proof fn only_mentions_matter(
  circuit: Circuit,
  at: Int,
  known: [Bool?],
  one: Filling,
  other: Filling,
) {
  require is_node(circuit, at, known)
  require every label in 0..known.size {
    if known[label] is none and circuit.times_mentioned(at, label) > 0 {
      one.yeses.has(label) == other.yeses.has(label)
    }
  }

  claim circuit.verdict(at, one.fill(known)) == circuit.verdict(at, other.fill(known))

  prove every label in 0..known.size {
    if circuit.cites(at, known, label) { one.fill(known)[label] == other.fill(known)[label] }
  } by {
    plain_verdicts.cited_agrees(circuit, at, known, label)
  }

  plain_verdicts.only_cited_matter(circuit, at, known, one.fill(known), other.fill(known))
}

// Agrees with `known`, and otherwise with `filling`.
pub spec fn keeping(known: [Bool?], filling: Filling) -> Filling {
  opaque

  claim every label in 0..known.size {
    result.yeses.has(label) == (known[label] else filling.yeses.has(label))
  }

  Filling {
    yeses: range_list(0, known.size).filter(label => known[label] else filling.yeses.has(label)),
  }
}

pub proof fn keeping_fills_alike(
  circuit: Circuit,
  known: [Bool?],
  fuller: [Bool?],
  filling: Filling,
) {
  require known.size == circuit.label_count, extends(known, fuller)

  claim is_true(circuit, 0, fuller, filling) == is_true(circuit, 0, known, keeping(fuller, filling))
}

// Labels that can't matter alone can't matter together, since they can be flipped one at a time.
pub proof fn the_rest_cannot_matter(
  circuit: Circuit,
  known: [Bool?],
  one: Filling,
  other: Filling,
  end: Int,
) {
  require known.size == circuit.label_count, 0 <= end <= known.size
  require every label in 0..known.size {
    if label >= end or can_matter(circuit, 0, known, label) {
      one.yeses.has(label) == other.yeses.has(label)
    }
  }

  decreases end

  claim is_true(circuit, 0, known, one) == is_true(circuit, 0, known, other)

  if end == 0 { return }

  last = end - 1
  if one.yeses.has(last) == other.yeses.has(last) {
    the_rest_cannot_matter(circuit, known, one, other, last)
    return
  }

  nearer = Filling {
    yeses: one.yeses.filter(label => label != last) + other.yeses.filter(label => label == last),
  }

  prove one.differs_only_at(nearer, last, known.size) and not can_matter(circuit, 0, known, last)
  the_rest_cannot_matter(circuit, known, nearer, other, last)
}
