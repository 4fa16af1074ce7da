// What it means for a yes or a no to need each of its reasons.
import ../../circuit { Circuit }
import ./judgment { judged }

// What's known of these labels, with every other left open.
pub spec fn only(known: [Bool?], labels: [Size]) -> [Bool?] {
  opaque

  claim result.size == known.size
  claim every label in 0..known.size {
    result[label] == if is_among(label, labels) { known[label] } else { none }
  }

  range_list(0, known.size).map(label => if is_among(label, labels) { known[label] } else { none })
}

// A list's `has` only takes a number that fits its items' type, and a proof's numbers needn't.
pub spec fn is_among(label: Int, labels: [Size]) -> Bool {
  any listed in labels { listed == label }
}

pub spec fn without(known: [Bool?], left_out: Int) -> [Bool?] {
  opaque

  claim result.size == known.size
  claim every label in 0..known.size {
    result[label] == if label == left_out { none } else { known[label] }
  }

  range_list(0, known.size).map(label => if label == left_out { none } else { known[label] })
}

// Whether these facts give the verdict, and wouldn't if any one were left out.
pub spec fn is_just_enough(circuit: Circuit, given: [Bool?], verdict: Bool?) -> Bool {
  judged(circuit, given) == verdict and every label in 0..given.size {
    given[label] is none or judged(circuit, without(given, label)) != verdict
  }
}
