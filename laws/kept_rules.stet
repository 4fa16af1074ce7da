// The laws that the package promises of a kept rule's judged answer, on both sides of the limit.
import ../circuit { Circuit }
import ./lemmas/filled_circuits { keeping, keeping_fills_alike, the_rest_cannot_matter }
import ./lemmas/plain_verdicts
import ./lemmas/repeated_labels
import ./terms/judgment {
  Filling, agreed, extends, is_judged_whole, is_true, judged, names, scenario_of,
}

pub proof fn filling_in_keeps_a_verdict(circuit: Circuit, known: [Bool?], fuller: [Bool?]) {
  require known.size == circuit.label_count, extends(known, fuller)

  claim judged(circuit, known) is none or judged(circuit, fuller) == judged(circuit, known)

  plain_verdicts.stands(circuit, 0, known, fuller)
  holds = agreed(circuit, known) else return
  prove every filling: Filling { is_true(circuit, 0, fuller, filling) == holds } by {
    keeping_fills_alike(circuit, known, fuller, filling)
  }
}

// The other labels may be open, or anything else.
pub proof fn reasons_are_enough(circuit: Circuit, known: [Bool?], other: [Bool?], holds: Bool) {
  require known.size == circuit.label_count,
    other.size == known.size,
    judged(circuit, known) == holds
  require every label in 0..known.size {
    if names(circuit, known, label) { other[label] == known[label] }
  }

  claim judged(circuit, other) == holds

  if circuit.verdict(0, known) is not none {
    plain_verdicts.stands_on_cited(circuit, 0, known, other)
    filled_circuits.agree_with_a_verdict(circuit, known)
    return
  }

  repeated_labels.are_enough_to_settle(circuit, known, holds)
  prove every filling: Filling { is_true(circuit, 0, other, filling) == holds } by {
    scenario = scenario_of(circuit, known, keeping(other, filling))
    prove every label in 0..known.size {
      if circuit.cites(0, scenario, label) { filling.fill(other)[label] == scenario[label] }
    } by {
      plain_verdicts.cited_agrees(circuit, 0, scenario, label)
    }

    plain_verdicts.stands_on_cited(circuit, 0, scenario, filling.fill(other))
  }
}

pub proof fn asking_settles_it(circuit: Circuit, known: [Bool?], fuller: [Bool?]) {
  require known.size == circuit.label_count, extends(known, fuller), judged(circuit, known) is none
  require every label in 0..known.size {
    if names(circuit, known, label) { fuller[label] is not none }
  }

  claim judged(circuit, fuller) is not none

  filled_circuits.agree_with_a_verdict(circuit, known)
  all_no = Filling { yeses: [] }
  if not is_judged_whole(circuit) {
    plain_verdicts.only_cited_matter(circuit, 0, known, fuller, all_no.fill(fuller))
    filled_circuits.is_settled(circuit, 0, fuller, all_no)
    return
  }

  prove every filling: Filling {
    is_true(circuit, 0, fuller, filling) == is_true(circuit, 0, fuller, all_no)
  } by {
    the_rest_cannot_matter(
      circuit,
      known,
      keeping(fuller, filling),
      keeping(fuller, all_no),
      known.size,
    )
  }
}

pub proof fn nothing_else_settles_it(circuit: Circuit, known: [Bool?], fuller: [Bool?]) {
  require known.size == circuit.label_count, extends(known, fuller), judged(circuit, known) is none
  require every label in 0..known.size {
    if names(circuit, known, label) { fuller[label] is none }
  }

  claim judged(circuit, fuller) is none

  filled_circuits.agree_with_a_verdict(circuit, known)
  if not is_judged_whole(circuit) {
    plain_verdicts.only_cited_matter(circuit, 0, known, known, fuller)
    return
  }

  prove every filling: Filling {
    is_true(circuit, 0, known, filling) == is_true(circuit, 0, fuller, filling)
  } by {
    keeping_fills_alike(circuit, known, fuller, filling)
    the_rest_cannot_matter(circuit, known, keeping(fuller, filling), filling, known.size)
  }
}

// A yes or a no names only known labels. Anything else names only open ones, and at least one.
pub proof fn names_agree(circuit: Circuit, known: [Bool?]) {
  require known.size == circuit.label_count

  claim every label in 0..known.size {
    if names(circuit, known, label) { (known[label] is none) == (judged(circuit, known) is none) }
  } by {
    if circuit.cites(0, known, label) { plain_verdicts.cited_agrees(circuit, 0, known, label) }
  }

  claim judged(circuit, known) is not none
    or any label in 0..known.size { names(circuit, known, label) }

  filled_circuits.agree_with_a_verdict(circuit, known)
  if judged(circuit, known) is none
      and every label in 0..known.size { not names(circuit, known, label) } {
    asking_settles_it(circuit, known, known)
  }
}
