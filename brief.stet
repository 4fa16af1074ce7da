// Leaves the needless reasons out of a circuit's yes or no.
import ./circuit { Circuit }
import ./fillings { Finding }

// Two reasons may each be needless only while the other is given, so they're left out one at a
// time. The last goes first, so that the earlier of two such reasons stays.
pub fn judge(circuit: Circuit, known: [Bool?]) -> Finding {
  require known.size == circuit.label_count

  full = fillings.judge(circuit, known)
  if full.verdict is none { return full }

  // A fact that isn't a reason mustn't stand in for one that is.
  var kept = List<Bool?>.filled(known.size, none)
  for label in full.labels { kept[label] = known[label] }

  for label in reverse full.labels {
    kept[label] = none
    if fillings.judged_verdict(circuit, kept) != full.verdict { kept[label] = known[label] }
  }

  Finding { verdict: full.verdict, labels: full.labels.filter(label => kept[label] is not none) }
}
