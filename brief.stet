// Leaves the needless reasons out of a circuit's yes or no.
import ./circuit { Circuit }
import ./fillings { Finding }

// Two reasons may each be needless only while the other is given, so they go one at a time.
pub fn judge(circuit: Circuit, known: [Bool?]) -> Finding {
  require known.size == circuit.label_count

  full = fillings.judge(circuit, known)
  if full.verdict is none { return full }

  // A fact that isn't a reason mustn't stand in for one that is.
  var kept = List<Bool?>.filled(known.size, none)
  for label in full.labels { kept[label] = known[label] }

  for label in in_trial_order(circuit, full.labels) {
    kept[label] = none
    if fillings.judged_verdict(circuit, kept) != full.verdict { kept[label] = known[label] }
  }

  Finding { verdict: full.verdict, labels: full.labels.filter(label => kept[label] is not none) }
}

// Goes from last to first, so that the earlier of two reasons stays. But repeated labels wait until
// the end, since each one that's left out doubles the work of every later trial.
fn in_trial_order(circuit: Circuit, labels: [Size]) -> List<Size> {
  repeated = Set.of(circuit.repeated_labels())
  labels.reversed().sorted_by(label => repeated.has(label))
}
