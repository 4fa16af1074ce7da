// Why trying every scenario finds every label that can matter, and no other.
import ../../circuit { Circuit }
import ../terms/judgment { Filling, can_matter, is_true, scenario_of }
import ./no_repeats
import ./repeated_labels { in_turn }

// Whether this scenario shows that the label matters.
pub spec fn shows(circuit: Circuit, known: [Bool?], scenario: [Bool?], label: Int) -> Bool {
  holds_up(circuit, scenario, label) or makes_a_difference(circuit, known, scenario, label)
}

pub spec fn holds_up(circuit: Circuit, scenario: [Bool?], label: Int) -> Bool {
  circuit.verdict(0, scenario) is none and circuit.cites(0, scenario, label)
}

pub spec fn makes_a_difference(
  circuit: Circuit,
  known: [Bool?],
  scenario: [Bool?],
  label: Int,
) -> Bool {
  0 <= label < min(known.size, scenario.size)
    and known[label] is none
    and scenario[label] == true
    and not circuit.is_alike(0, scenario, scenario.with_item_at(label, false))
}

pub proof fn finds_what_matters(circuit: Circuit, known: [Bool?], label: Int) {
  spec is_shown = any filling: Filling {
    shows(circuit, known, scenario_of(circuit, known, filling), label)
  }

  require known.size == circuit.label_count, 0 <= label < known.size

  claim can_matter(circuit, 0, known, label) == is_shown

  prove every filling: Filling {
    if shows(circuit, known, scenario_of(circuit, known, filling), label) {
      can_matter(circuit, 0, known, label)
    }
  } by {
    shown_can_matter(circuit, known, filling, label)
  }

  prove every one: Filling {
    every other: Filling {
      if one.differs_only_at(other, label, known.size)
          and is_true(circuit, 0, known, one) != is_true(circuit, 0, known, other) {
        is_shown
      }
    }
  } by {
    // It's shown by whichever of the two makes it yes.
    if one.yeses.has(label) {
      flip_is_shown(circuit, known, one, other, label)
    } else {
      flip_is_shown(circuit, known, other, one, label)
    }
  }
}

proof fn flip_is_shown(circuit: Circuit, known: [Bool?], one: Filling, other: Filling, label: Int) {
  spec scenario = scenario_of(circuit, known, one)

  require known.size == circuit.label_count, 0 <= label < known.size
  require one.differs_only_at(other, label, known.size),
    one.yeses.has(label) or not other.yeses.has(label)
  require is_true(circuit, 0, known, one) != is_true(circuit, 0, known, other)

  claim shows(circuit, known, scenario, label)

  flipped = scenario_of(circuit, known, other)
  if circuit.times_mentioned(0, label) <= 1 {
    no_repeats.what_matters_is_cited(circuit, scenario, label)
    return
  }

  if circuit.is_alike(0, scenario, flipped) {
    no_repeats.alike_ends_the_same(circuit, 0, scenario, flipped, one)
  }
}

proof fn shown_can_matter(circuit: Circuit, known: [Bool?], filling: Filling, label: Int) {
  spec scenario = scenario_of(circuit, known, filling)

  require known.size == circuit.label_count, shows(circuit, known, scenario, label)

  claim can_matter(circuit, 0, known, label)

  if holds_up(circuit, scenario, label) {
    no_repeats.cited_can_matter(circuit, 0, scenario, label)
    prove every one: Filling {
      every other: Filling {
        if one.differs_only_at(other, label, known.size)
            and is_true(circuit, 0, scenario, one) != is_true(circuit, 0, scenario, other) {
          can_matter(circuit, 0, known, label)
        }
      }
    } by {
      // Each of the two fillings of the rest completes a filling of the whole.
      repeated_labels.fills_in_turn(circuit, known, filling, other)
      repeated_labels.fills_in_turn(circuit, known, filling, one)
      prove in_turn(circuit, filling, one)
        .differs_only_at(in_turn(circuit, filling, other), label, known.size)
    }

    return
  }

  denying = Filling { yeses: filling.yeses.filter(other => other != label) }
  flipped = scenario_of(circuit, known, denying)
  prove flipped == scenario.with_item_at(label, false)
  if no_repeats.ends_the_same(circuit, 0, scenario, flipped) {
    no_repeats.ending_the_same_is_alike(circuit, 0, scenario, flipped)
  }

  prove every rest: Filling {
    if is_true(circuit, 0, scenario, rest) != is_true(circuit, 0, flipped, rest) {
      can_matter(circuit, 0, known, label)
    }
  } by {
    prove in_turn(circuit, filling, rest)
      .differs_only_at(in_turn(circuit, denying, rest), label, known.size)
  }
}
