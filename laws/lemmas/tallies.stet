// Lemmas about the sums over a threshold's parts, which are the nodes in `first..end`.
import ../../circuit { Circuit }

pub proof fn are_bounded(circuit: Circuit, first: Int, end: Int, known: [Bool?]) {
  spec yeses = circuit.tally(first, end, known, true)
  spec noes = circuit.tally(first, end, known, false)

  require 0 <= first <= end <= circuit.nodes.size

  decreases end - first

  claim yeses >= 0 and noes >= 0 and yeses + noes <= end - first
  claim (yeses + noes < end - first)
    == any part in first..end { circuit.verdict(part, known) is none }

  if first < end { are_bounded(circuit, first + 1, end, known) }
}

pub proof fn differ_by_one_part(
  circuit: Circuit,
  first: Int,
  end: Int,
  part: Int,
  one: [Bool?],
  other: [Bool?],
) {
  require 0 <= first <= part < end <= circuit.nodes.size
  require every at in first..end {
    at == part or circuit.verdict(at, one) == circuit.verdict(at, other)
  }

  decreases end - first

  claim circuit.tally(first, end, one, true) - Int(circuit.verdict(part, one) == true)
    == circuit.tally(first, end, other, true) - Int(circuit.verdict(part, other) == true)

  if first < part {
    differ_by_one_part(circuit, first + 1, end, part, one, other)
  }
}
