// Lemmas about the sums over a threshold's parts, which are the nodes in `first..end`.
import ../circuit { Circuit }

pub proof fn are_bounded(circuit: Circuit, first: Int, end: Int, known: [Bool?]) {
  spec yeses = circuit.tally(first, end, known, true)
  spec noes = circuit.tally(first, end, known, false)

  require 0 <= first <= end <= circuit.nodes.size

  decreases end - first

  claim yeses >= 0 and noes >= 0 and yeses + noes <= end - first
  claim (yeses + noes < end - first)
    == any part in first..end { circuit.verdict(part, known) is none }

  if first < end { are_bounded(circuit, first + 1, end, known) }
}

pub proof fn grow(
  circuit: Circuit,
  first: Int,
  end: Int,
  one: [Bool?],
  other: [Bool?],
  holds: Bool,
) {
  require 0 <= first <= end <= circuit.nodes.size
  require every part in first..end {
    if circuit.verdict(part, one) == holds { circuit.verdict(part, other) == holds }
  }

  decreases end - first

  claim circuit.tally(first, end, one, holds) <= circuit.tally(first, end, other, holds)

  if first < end { grow(circuit, first + 1, end, one, other, holds) }
}

pub proof fn stay(circuit: Circuit, first: Int, end: Int, one: [Bool?], other: [Bool?]) {
  require 0 <= first <= end <= circuit.nodes.size
  require every part in first..end { circuit.verdict(part, one) == circuit.verdict(part, other) }

  claim circuit.tally(first, end, one, true) == circuit.tally(first, end, other, true)
  claim circuit.tally(first, end, one, false) == circuit.tally(first, end, other, false)

  grow(circuit, first, end, one, other, true)
  grow(circuit, first, end, other, one, true)
  grow(circuit, first, end, one, other, false)
  grow(circuit, first, end, other, one, false)
}

pub proof fn include(circuit: Circuit, first: Int, end: Int, part: Int, label: Int) {
  require 0 <= first <= part < end <= circuit.nodes.size

  decreases end - first

  claim circuit.mention_count(part, label) <= circuit.mentions_in(first, end, label)

  if first < part { include(circuit, first + 1, end, part, label) }
}

pub proof fn include_both(
  circuit: Circuit,
  first: Int,
  end: Int,
  one: Int,
  other: Int,
  label: Int,
) {
  require 0 <= first <= one < end <= circuit.nodes.size, first <= other < end, one != other

  decreases end - first

  claim circuit.mention_count(one, label) + circuit.mention_count(other, label)
    <= circuit.mentions_in(first, end, label)

  if first < min(one, other) {
    include_both(circuit, first + 1, end, one, other, label)
  } else {
    include(circuit, first + 1, end, max(one, other), label)
  }
}

pub proof fn differ_by_one_part(
  circuit: Circuit,
  first: Int,
  end: Int,
  part: Int,
  one: [Bool?],
  other: [Bool?],
) {
  require 0 <= first <= part < end <= circuit.nodes.size
  require every at in first..end {
    at == part or circuit.verdict(at, one) == circuit.verdict(at, other)
  }

  decreases end - first

  claim circuit.tally(first, end, one, true) - Int(circuit.verdict(part, one) == true)
    == circuit.tally(first, end, other, true) - Int(circuit.verdict(part, other) == true)

  if first < part {
    differ_by_one_part(circuit, first + 1, end, part, one, other)
  } else {
    stay(circuit, first + 1, end, one, other)
  }
}
