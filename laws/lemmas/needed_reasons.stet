// Why a brief answer only has to try each reason once.
import ../../circuit { Circuit }
import ../kept_rules
import ../terms/brevity { without }
import ../terms/judgment { judged }

// Leaving out one fact never makes another needless, so it's enough to try each once.
pub proof fn stays_needed(circuit: Circuit, given: [Bool?], left_out: Int, holds: Bool) {
  spec fewer = without(given, left_out)

  require given.size == circuit.label_count

  claim every label in 0..given.size {
    if judged(circuit, without(given, label)) != holds {
      judged(circuit, without(fewer, label)) != holds
    }
  } by {
    kept_rules.filling_in_keeps_a_verdict(circuit, without(fewer, label), without(given, label))
  }
}
