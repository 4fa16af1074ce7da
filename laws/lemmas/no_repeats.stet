// Where no open label is mentioned twice, `cites` and `is_alike` are exact.
import ../../circuit { Circuit }
import ../terms/judgment { Filling, can_matter, is_true }
import ./filled_circuits
import ./independent_parts { has_no_repeats, hinging, toward, waits_for }
import ./plain_verdicts { is_node }

pub proof fn cited_can_matter(circuit: Circuit, at: Int, known: [Bool?], label: Int) {
  require has_no_repeats(circuit, at, known)
  require circuit.verdict(at, known) is none, circuit.cites(at, known, label)

  decreases circuit.nodes.size - at

  claim can_matter(circuit, at, known, label)

  match circuit.nodes[at] {
    :mention(_) => {
      yes = Filling { yeses: [label] }
      no = Filling { yeses: [] }
      prove yes.differs_only_at(no, label, known.size)
      prove is_true(circuit, at, known, yes) != is_true(circuit, at, known, no)
    }
    :negation(part) => {
      cited_can_matter(circuit, part, known, label)
      prove every filling: Filling {
        is_true(circuit, part, known, filling) != is_true(circuit, at, known, filling)
      } by {
        filled_circuits.is_two_valued(circuit, at, known, filling)
      }
    }
    :at_least(_, first, end) => prove every part in first..end {
      if circuit.verdict(part, known) is none and circuit.cites(part, known, label) {
        can_matter(circuit, at, known, label)
      }
    } by {
      independent_parts.part_has_no_repeats(circuit, first, end, part, known)
      cited_can_matter(circuit, part, known, label)
      matters_to_the_whole(circuit, at, part, known, label)
    }
  }
}

proof fn matters_to_the_whole(circuit: Circuit, at: Int, part: Int, known: [Bool?], label: Int) {
  require has_no_repeats(circuit, at, known), waits_for(circuit, at, part, known)
  require can_matter(circuit, part, known, label)

  claim can_matter(circuit, at, known, label)

  prove every one: Filling {
    every other: Filling {
      if one.differs_only_at(other, label, known.size)
          and is_true(circuit, part, known, one) != is_true(circuit, part, known, other) {
        can_matter(circuit, at, known, label)
      }
    }
  } by {
    independent_parts.hinges(circuit, at, part, known, one)

    // So the whole flips as the part does.
    independent_parts.hinges(circuit, at, part, known, other)
    hinged = hinging(circuit, at, part, known, one)
    prove hinged.differs_only_at(hinging(circuit, at, part, known, other), label, known.size)
  }
}

pub proof fn what_matters_is_cited(circuit: Circuit, known: [Bool?], label: Int) {
  require known.size == circuit.label_count, can_matter(circuit, 0, known, label)

  claim circuit.verdict(0, known) is none and circuit.cites(0, known, label)

  if circuit.verdict(0, known) is none and circuit.cites(0, known, label) { return }
  prove every one: Filling {
    every other: Filling {
      if one.differs_only_at(other, label, known.size) {
        is_true(circuit, 0, known, one) == is_true(circuit, 0, known, other)
      }
    }
  } by {
    plain_verdicts.only_cited_matter(circuit, 0, known, one.fill(known), other.fill(known))
  }
}

// Whether the node comes to the same under both, however they're filled.
pub spec fn ends_the_same(circuit: Circuit, at: Int, one: [Bool?], other: [Bool?]) -> Bool {
  every filling: Filling {
    is_true(circuit, at, one, filling) == is_true(circuit, at, other, filling)
  }
}

pub proof fn alike_ends_the_same(
  circuit: Circuit,
  at: Int,
  one: [Bool?],
  other: [Bool?],
  filling: Filling,
) {
  require is_node(circuit, at, one), is_node(circuit, at, other), circuit.is_alike(at, one, other)

  decreases (circuit.nodes.size - at, 0)

  claim is_true(circuit, at, one, filling) == is_true(circuit, at, other, filling)

  filled_circuits.is_settled(circuit, at, one, filling)
  filled_circuits.is_settled(circuit, at, other, filling)
  if circuit.verdict(at, one) is not none { return }
  if circuit.nodes[at] is :negation(part) {
    alike_ends_the_same(circuit, part, one, other, filling)
  }

  if circuit.nodes[at] is :at_least(_, first, end) {
    gain_the_same(circuit, first, end, one, other, filling)
  }
}

proof fn gain_the_same(
  circuit: Circuit,
  first: Int,
  end: Int,
  one: [Bool?],
  other: [Bool?],
  filling: Filling,
) {
  require 0 <= first <= end <= circuit.nodes.size,
    one.size == circuit.label_count,
    other.size == one.size
  require every part in first..end {
    circuit.is_alike(part, one, other)
      or (circuit.verdict(part, one) is not none and circuit.verdict(part, other) is not none)
  }

  decreases (circuit.nodes.size - first, 1)

  claim circuit.tally(first, end, filling.fill(one), true) - circuit.tally(first, end, one, true)
    == circuit.tally(first, end, filling.fill(other), true) - circuit.tally(first, end, other, true)

  if first == end { return }
  gain_the_same(circuit, first + 1, end, one, other, filling)
  filled_circuits.is_settled(circuit, first, one, filling)
  filled_circuits.is_settled(circuit, first, other, filling)
  if circuit.is_alike(first, one, other) {
    alike_ends_the_same(circuit, first, one, other, filling)
  }
}

pub proof fn ending_the_same_is_alike(circuit: Circuit, at: Int, one: [Bool?], other: [Bool?]) {
  require has_no_repeats(circuit, at, one), has_no_repeats(circuit, at, other)
  require ends_the_same(circuit, at, one, other)

  decreases circuit.nodes.size - at

  claim circuit.is_alike(at, one, other)

  verdict_is_shared(circuit, at, one, other)
  verdict_is_shared(circuit, at, other, one)  // So both are settled, or both are held up.
  if circuit.verdict(at, one) is not none { return }
  if circuit.nodes[at] is :negation(part) {
    prove every filling: Filling {
      is_true(circuit, part, one, filling) == is_true(circuit, part, other, filling)
    } by {
      filled_circuits.is_two_valued(circuit, at, one, filling)
      filled_circuits.is_two_valued(circuit, at, other, filling)
    }

    ending_the_same_is_alike(circuit, part, one, other)
  }

  :at_least(_, first, end) = circuit.nodes[at] else return
  prove every part in first..end {
    if circuit.verdict(part, one) is none or circuit.verdict(part, other) is none {
      circuit.is_alike(part, one, other)
    }
  } by {
    independent_parts.part_has_no_repeats(circuit, first, end, part, other)

    // Start from whichever side leaves the part open.
    if circuit.verdict(part, one) is none {
      part_ends_the_same(circuit, at, part, one, other)
    } else {
      part_ends_the_same(circuit, at, part, other, one)
    }

    ending_the_same_is_alike(circuit, part, one, other)
  }

  as_many_are_met(circuit, at, one, other)
}

proof fn verdict_is_shared(circuit: Circuit, at: Int, one: [Bool?], other: [Bool?]) {
  require is_node(circuit, at, one), has_no_repeats(circuit, at, other)
  require ends_the_same(circuit, at, one, other)

  claim circuit.verdict(at, one) is none or circuit.verdict(at, other) == circuit.verdict(at, one)

  holds = circuit.verdict(at, one) else return
  against = toward(circuit, at, other, not holds)
  if circuit.verdict(at, other) is none {
    independent_parts.goes_either_way(circuit, at, other, not holds)
  }

  filled_circuits.is_settled(circuit, at, one, against)
  filled_circuits.is_settled(circuit, at, other, against)
}

// The threshold hinges on the part under `one`. It goes both ways then, so it has to hinge on the
// part under `other` too.
proof fn part_ends_the_same(circuit: Circuit, at: Int, part: Int, one: [Bool?], other: [Bool?]) {
  require has_no_repeats(circuit, at, one), has_no_repeats(circuit, at, other)
  require ends_the_same(circuit, at, one, other), waits_for(circuit, at, part, one)

  claim ends_the_same(circuit, part, one, other)

  :at_least(needed, first, end) = circuit.nodes[at] else return
  outer = independent_parts.one_short(circuit, at, part, one)
  rest =
    circuit.tally(first, end, outer.fill(other), true) - Int(is_true(circuit, part, other, outer))
  prove every inner: Filling {
    is_true(circuit, part, one, inner)
      == (rest + Int(is_true(circuit, part, other, inner)) >= needed)
  } by {
    hinged = hinging(circuit, at, part, one, inner)
    independent_parts.hinges(circuit, at, part, one, inner)
    independent_parts.splicing_changes_one_part(circuit, first, end, part, other, inner, outer)
    prove is_true(circuit, at, one, hinged) == is_true(circuit, at, other, hinged)
  }

  independent_parts.part_has_no_repeats(circuit, first, end, part, one)
  independent_parts.goes_either_way(circuit, part, one, true)
  independent_parts.goes_either_way(circuit, part, one, false)
}

// Otherwise a filling that just meets the threshold under one would fall short under the other.
proof fn as_many_are_met(circuit: Circuit, at: Int, one: [Bool?], other: [Bool?]) {
  require has_no_repeats(circuit, at, one), is_node(circuit, at, other)
  require ends_the_same(circuit, at, one, other), circuit.verdict(at, one) is none
  require circuit.nodes[at] is :at_least(_, first, end) and every part in first..end {
    circuit.is_alike(part, one, other)
      or (circuit.verdict(part, one) is not none and circuit.verdict(part, other) is not none)
  }

  claim circuit.nodes[at] is :at_least(_, first, end)
    and circuit.tally(first, end, one, true) == circuit.tally(first, end, other, true)

  :at_least(needed, first, end) = circuit.nodes[at] else return
  lacking = needed - circuit.tally(first, end, one, true)
  just_met = independent_parts.raising(circuit, first, end, one, lacking, end)
  independent_parts.raises(circuit, first, end, one, lacking, end)
  gain_the_same(circuit, first, end, one, other, just_met)
  prove is_true(circuit, at, one, just_met) and is_true(circuit, at, other, just_met)

  just_short = independent_parts.raising(circuit, first, end, one, lacking - 1, end)
  independent_parts.raises(circuit, first, end, one, lacking - 1, end)
  gain_the_same(circuit, first, end, one, other, just_short)
  prove not is_true(circuit, at, one, just_short) and not is_true(circuit, at, other, just_short)
}
