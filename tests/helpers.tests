// Helpers that several test files share. They only build inputs, and work out no expected answer.
import truth { Facts, Truth }

// Labels each truth with its position.
pub fn facts_of(truths: [Truth]) -> Facts<Int> {
  var facts = Facts<Int>()
  for label, known in truths { facts.report(label, known) }
  facts
}

// Turns a generated number into a threshold, which goes one outside the useful range at each end.
pub fn threshold(pick: u8, part_count: Size) -> Int { Int(pick) % (part_count + 2) }
