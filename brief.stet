// Leaves the needless reasons out of a circuit's yes or no.
import ./circuit { Circuit }
import ./laws/kept_rules
import ./laws/lemmas/needed_reasons
import ./laws/terms/brevity { is_just_enough, only, without }
import ./laws/terms/judgment { judged, names }
import ./scenarios { Finding }

// Two reasons may each be needless only while the other is given, so they go one at a time.
pub fn shortened_finding(circuit: Circuit, known: [Bool?]) -> Finding {
  require known.size == circuit.label_count

  // For a user's release: callers' guards need this short claim, apart from the long ones.
  claim every label in result.labels { label < circuit.label_count }

  claim result.verdict == judged(circuit, known)
  claim every label in result.labels { names(circuit, known, label) }
  claim if result.verdict is none {
    every label in 0..known.size { result.labels.has(label) == names(circuit, known, label) }
  } else {
    is_just_enough(circuit, only(known, result.labels), result.verdict)
  }

  full = scenarios.judged_finding(circuit, known)
  verdict = full.verdict else return full

  // A fact that isn't a reason mustn't stand in for one that is.
  var kept = List<Bool?>.filled(known.size, none)
  for label in full.labels { kept[label] = known[label] }

  prove kept == only(known, full.labels)
  proof kept_rules.reasons_are_enough(circuit, known, kept, verdict)
  trials = in_trial_order(circuit, full.labels)
  for at, label in trials {
    invariant kept.size == known.size and judged(circuit, kept) == verdict
    invariant every other in 0..known.size {
      kept[other] is none or (full.labels.has(other) and kept[other] == known[other])
    }

    invariant every done in trials[..at] {
      kept[done] is none or judged(circuit, without(kept, done)) != verdict
    }

    spec before = kept
    proof needed_reasons.stays_needed(circuit, kept, label, verdict)
    kept[label] = none
    prove kept == without(before, label)
    if scenarios.judged_verdict(circuit, kept) != verdict { kept[label] = known[label] }
  }

  labels = full.labels.filter(label => kept[label] is not none)
  prove kept == only(known, labels)
  Finding { verdict, labels }
}

// Goes from last to first, so that the earlier of two reasons stays. But repeated labels wait until
// the end, since each one that's left out doubles the work of every later trial.
fn in_trial_order(circuit: Circuit, labels: [Size]) -> List<Size> {
  claim every label: Size { result.has(label) == labels.has(label) }

  repeated = Set.of(circuit.repeated_labels())
  labels.reversed().sorted_by(label => repeated.has(label))
}
