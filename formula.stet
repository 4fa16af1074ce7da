// The tree that a Rule keeps. It can be deeper than the stack, so no code recurses over it.

// Parts are Frozen, so that using a formula inside another doesn't copy it.
pub type Formula<Label: Key + Copy + Owned> =
  | mention(Label)
  | negation(Frozen<Formula<Label>>)
  | at_least(Int, Frozen<List<Formula<Label>>>)

// Returns the label of every mention, from left to right.
pub fn Formula.mentions(self) -> List<Label> {
  var labels = List<Label>()
  var pending: List<Formula<Label>> = [self]
  while pending.pop() is some(formula) {
    match formula {
      :mention(label) => labels.push(label)
      :negation(part) => pending.push(part.value)
      :at_least(_, parts) => pending.append(parts.reversed())
    }
  }

  labels
}

// Returns the labels that are mentioned more than once.
pub fn Formula.repeated_labels(self) -> Set<Label> {
  var seen = Set<Label>(), repeated = Set<Label>()
  for label in @mentions() {
    if not seen.add(label) { repeated.add(label) }
  }

  repeated
}
