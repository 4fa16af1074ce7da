// Where no open label is mentioned twice, each open part can be made yes or no, whatever the others
// do. This builds the fillings that show it.
import ../../circuit { Circuit }
import ../terms/judgment { Filling, is_true }
import ./filled_circuits
import ./plain_verdicts { is_node }
import ./tallies

// Whether the nodes in `first..end` mention no open label twice between them.
pub spec fn are_independent(circuit: Circuit, first: Int, end: Int, known: [Bool?]) -> Bool {
  0 <= first <= end <= circuit.nodes.size
    and known.size == circuit.label_count
    and every label in 0..known.size {
      known[label] is not none or circuit.times_mentioned_in(first, end, label) <= 1
    }
}

pub spec fn has_no_repeats(circuit: Circuit, at: Int, known: [Bool?]) -> Bool {
  is_node(circuit, at, known) and every label in 0..known.size {
    known[label] is not none or circuit.times_mentioned(at, label) <= 1
  }
}

pub proof fn part_has_no_repeats(
  circuit: Circuit,
  first: Int,
  end: Int,
  part: Int,
  known: [Bool?],
) {
  require are_independent(circuit, first, end, known), first <= part < end

  claim has_no_repeats(circuit, part, known)
}

// Fills the labels of `part` as `inner` does, and the rest as `outer` does.
pub spec fn spliced(circuit: Circuit, part: Int, inner: Filling, outer: Filling) -> Filling {
  opaque

  claim every label in 0..circuit.label_count {
    result.yeses.has(label)
      == if circuit.times_mentioned(part, label) > 0 {
        inner.yeses.has(label)
      } else {
        outer.yeses.has(label)
      }
  }

  Filling {
    yeses: inner.yeses.filter(label => circuit.times_mentioned(part, label) > 0)
      + outer.yeses.filter(label => circuit.times_mentioned(part, label) == 0),
  }
}

pub proof fn splicing_changes_one_part(
  circuit: Circuit,
  first: Int,
  end: Int,
  part: Int,
  known: [Bool?],
  inner: Filling,
  outer: Filling,
) {
  spec joined = spliced(circuit, part, inner, outer)

  require are_independent(circuit, first, end, known), first <= part < end

  claim is_true(circuit, part, known, joined) == is_true(circuit, part, known, inner)
  claim every other in first..end {
    other == part or is_true(circuit, other, known, joined) == is_true(circuit, other, known, outer)
  }

  claim circuit.tally(first, end, joined.fill(known), true)
      - Int(is_true(circuit, part, known, inner))
    == circuit.tally(first, end, outer.fill(known), true)
      - Int(is_true(circuit, part, known, outer))

  filled_circuits.only_mentions_matter(circuit, part, known, joined, inner)
  prove every other in first..end {
    if other != part {
      circuit.verdict(other, joined.fill(known)) == circuit.verdict(other, outer.fill(known))
    }
  } by {
    filled_circuits.only_mentions_matter(circuit, other, known, joined, outer)
  }

  tallies.differ_by_one_part(circuit, first, end, part, joined.fill(known), outer.fill(known))
}

// Makes a node that's held up come to `holds`.
pub spec fn toward(circuit: Circuit, at: Int, known: [Bool?], holds: Bool) -> Filling {
  decreases (circuit.nodes.size - at, 0)

  if not 0 <= at < circuit.nodes.size { return Filling { yeses: [] } }
  match circuit.nodes[at] {
    :mention(label) => Filling { yeses: if holds { [label] } else { [] } }
    :negation(part) => toward(circuit, part, known, not holds)
    :at_least(_, first, end) =>
      raising(circuit, first, end, known, if holds { end - first } else { 0 }, end)
  }
}

// Makes `count` of the open nodes in `first..end` yes, and the rest no. It passes over `skipped`.
pub spec fn raising(
  circuit: Circuit,
  first: Int,
  end: Int,
  known: [Bool?],
  count: Int,
  skipped: Int,
) -> Filling {
  decreases (circuit.nodes.size - first, 1)

  if not 0 <= first < end <= circuit.nodes.size { return Filling { yeses: [] } }
  is_raised = count > 0 and first != skipped and circuit.verdict(first, known) is none
  rest = raising(circuit, first + 1, end, known, count - Int(is_raised), skipped)
  spliced(circuit, first, toward(circuit, first, known, is_raised), rest)
}

pub proof fn goes_either_way(circuit: Circuit, at: Int, known: [Bool?], holds: Bool) {
  require has_no_repeats(circuit, at, known), circuit.verdict(at, known) is none

  decreases (circuit.nodes.size - at, 0)

  claim is_true(circuit, at, known, toward(circuit, at, known, holds)) == holds

  filled_circuits.is_two_valued(circuit, at, known, toward(circuit, at, known, holds))
  if circuit.nodes[at] is :negation(part) { goes_either_way(circuit, part, known, not holds) }
  if circuit.nodes[at] is :at_least(_, first, end) {
    tallies.are_bounded(circuit, first, end, known)
    raises(circuit, first, end, known, if holds { end - first } else { 0 }, end)
  }
}

pub proof fn raises(
  circuit: Circuit,
  first: Int,
  end: Int,
  known: [Bool?],
  count: Int,
  skipped: Int,
) {
  spec raised = raising(circuit, first, end, known, count, skipped)
  spec is_skipping = first <= skipped < end and circuit.verdict(skipped, known) is none
  spec most = end - first - circuit.tally(first, end, known, false) - Int(is_skipping)

  require are_independent(circuit, first, end, known), count >= 0

  decreases (circuit.nodes.size - first, 1)

  claim circuit.tally(first, end, raised.fill(known), true)
    == min(circuit.tally(first, end, known, true) + count, most)
  claim if is_skipping { not is_true(circuit, skipped, known, raised) }

  if first == end { return }
  is_raised = count > 0 and first != skipped and circuit.verdict(first, known) is none
  own = toward(circuit, first, known, is_raised)
  rest = raising(circuit, first + 1, end, known, count - Int(is_raised), skipped)
  raises(circuit, first + 1, end, known, count - Int(is_raised), skipped)
  if circuit.verdict(first, known) is none { goes_either_way(circuit, first, known, is_raised) }
  filled_circuits.is_settled(circuit, first, known, own)
  splicing_changes_one_part(circuit, first, end, first, known, own, rest)
  tallies.are_bounded(circuit, first + 1, end, known)
}

// Leaves a threshold one short without `part`, and fills that as `inner` does.
pub spec fn hinging(
  circuit: Circuit,
  at: Int,
  part: Int,
  known: [Bool?],
  inner: Filling,
) -> Filling {
  spliced(circuit, part, inner, one_short(circuit, at, part, known))
}

pub spec fn one_short(circuit: Circuit, at: Int, part: Int, known: [Bool?]) -> Filling {
  some(:at_least(needed, first, end)) = circuit.nodes.get(at) else return Filling { yeses: [] }
  raising(circuit, first, end, known, needed - 1 - circuit.tally(first, end, known, true), part)
}

// Whether `at` is a threshold that `part` is holding up.
pub spec fn waits_for(circuit: Circuit, at: Int, part: Int, known: [Bool?]) -> Bool {
  is_node(circuit, at, known)
    and circuit.nodes[at] is :at_least(_, first, end)
    and first <= part < end
    and circuit.verdict(at, known) is none
    and circuit.verdict(part, known) is none
}

pub proof fn hinges(circuit: Circuit, at: Int, part: Int, known: [Bool?], inner: Filling) {
  require has_no_repeats(circuit, at, known), waits_for(circuit, at, part, known)

  claim is_true(circuit, at, known, hinging(circuit, at, part, known, inner))
    == is_true(circuit, part, known, inner)

  :at_least(needed, first, end) = circuit.nodes[at] else return
  raises(circuit, first, end, known, needed - 1 - circuit.tally(first, end, known, true), part)
  splicing_changes_one_part(
    circuit,
    first,
    end,
    part,
    known,
    inner,
    one_short(circuit, at, part, known),
  )
}
