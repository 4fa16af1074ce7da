// What a circuit's verdicts and reasons mean, when each part is judged by itself.
import ../../circuit { Circuit }
import ../terms/judgment { extends }
import ./tallies

pub spec fn is_node(circuit: Circuit, at: Int, known: [Bool?]) -> Bool {
  0 <= at < circuit.nodes.size and known.size == circuit.label_count
}

pub proof fn stands(circuit: Circuit, at: Int, known: [Bool?], fuller: [Bool?]) {
  require is_node(circuit, at, known), extends(known, fuller)

  decreases circuit.nodes.size - at

  claim circuit.verdict(at, known) is none
    or circuit.verdict(at, fuller) == circuit.verdict(at, known)

  if circuit.nodes[at] is :negation(part) { stands(circuit, part, known, fuller) }
  if circuit.nodes[at] is :at_least(_, first, end) {
    prove every part in first..end {
      circuit.verdict(part, known) is none
        or circuit.verdict(part, fuller) == circuit.verdict(part, known)
    } by {
      stands(circuit, part, known, fuller)
    }

    tallies.are_bounded(circuit, first, end, fuller)
  }
}

// A yes or a no cites only known labels, and anything else only open ones.
pub proof fn cited_agrees(circuit: Circuit, at: Int, known: [Bool?], label: Int) {
  require is_node(circuit, at, known), circuit.cites(at, known, label)

  decreases circuit.nodes.size - at

  claim 0 <= label < known.size and circuit.times_mentioned(at, label) > 0
  claim (known[label] is none) == (circuit.verdict(at, known) is none)

  if circuit.nodes[at] is :negation(part) { cited_agrees(circuit, part, known, label) }
  if circuit.nodes[at] is :at_least(_, first, end) {
    prove every part in first..end {
      if circuit.cites(part, known, label) {
        0 <= label < known.size
          and circuit.times_mentioned(at, label) > 0
          and (known[label] is none) == (circuit.verdict(part, known) is none)
      }
    } by {
      cited_agrees(circuit, part, known, label)
    }
  }
}

pub proof fn held_up_cites(circuit: Circuit, at: Int, known: [Bool?]) {
  require is_node(circuit, at, known), circuit.verdict(at, known) is none

  decreases circuit.nodes.size - at

  claim any label in 0..known.size { circuit.cites(at, known, label) }

  if circuit.nodes[at] is :negation(part) { held_up_cites(circuit, part, known) }
  if circuit.nodes[at] is :at_least(_, first, end) {
    prove every part in first..end {
      if circuit.verdict(part, known) is none {
        any label in 0..known.size { circuit.cites(at, known, label) }
      }
    } by {
      held_up_cites(circuit, part, known)
    }
  }
}

pub proof fn stands_on_cited(circuit: Circuit, at: Int, known: [Bool?], other: [Bool?]) {
  require is_node(circuit, at, known), other.size == known.size
  require circuit.verdict(at, known) is not none
  require every label in 0..known.size {
    if circuit.cites(at, known, label) { other[label] == known[label] }
  }

  decreases circuit.nodes.size - at

  claim circuit.verdict(at, other) == circuit.verdict(at, known)

  if circuit.nodes[at] is :negation(part) { stands_on_cited(circuit, part, known, other) }
  if circuit.nodes[at] is :at_least(needed, first, end) {
    tallies.are_bounded(circuit, first, end, known)
    tallies.are_bounded(circuit, first, end, other)
    if 0 < needed <= end - first and circuit.verdict(at, known) is some(holds) {
      prove every part in first..end {
        if circuit.verdict(part, known) == holds { circuit.verdict(part, other) == holds }
      } by {
        stands_on_cited(circuit, part, known, other)
      }
    }
  }
}

// An open label that isn't cited makes no difference.
pub proof fn only_cited_matter(
  circuit: Circuit,
  at: Int,
  known: [Bool?],
  one: [Bool?],
  other: [Bool?],
) {
  require is_node(circuit, at, known), extends(known, one), extends(known, other)
  require circuit.verdict(at, known) is not none or every label in 0..known.size {
    if circuit.cites(at, known, label) { one[label] == other[label] }
  }

  decreases circuit.nodes.size - at

  claim circuit.verdict(at, one) == circuit.verdict(at, other)

  stands(circuit, at, known, one)
  if circuit.verdict(at, known) is not none { return }
  if circuit.nodes[at] is :negation(part) { only_cited_matter(circuit, part, known, one, other) }
  if circuit.nodes[at] is :at_least(_, first, end) {
    prove every part in first..end {
      circuit.verdict(part, one) == circuit.verdict(part, other)
    } by {
      only_cited_matter(circuit, part, known, one, other)
    }
  }
}

pub spec fn differ_only_at(labels: [Size], one: [Bool?], other: [Bool?]) -> Bool {
  other.size == one.size
    and every label in 0..one.size { one[label] == other[label] or labels.has(label) }
}

pub proof fn is_unaffected(
  circuit: Circuit,
  at: Int,
  labels: [Size],
  one: [Bool?],
  other: [Bool?],
) {
  require is_node(circuit, at, one), differ_only_at(labels, one, other)
  require not circuit.is_over(at, labels)

  decreases circuit.nodes.size - at

  claim circuit.verdict(at, one) == circuit.verdict(at, other) and circuit.is_alike(at, one, other)

  if circuit.nodes[at] is :negation(part) { is_unaffected(circuit, part, labels, one, other) }
  if circuit.nodes[at] is :at_least(_, first, end) {
    prove every part in first..end {
      circuit.verdict(part, one) == circuit.verdict(part, other)
        and circuit.is_alike(part, one, other)
    } by {
      is_unaffected(circuit, part, labels, one, other)
    }
  }
}
