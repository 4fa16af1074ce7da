// The tree that a Rule keeps. Judging visits its nodes thousands of times, so `not` and `threshold`
// leave out those that would change no answer. A formula then has only a few for each mention.

// Parts are Frozen, so that using a formula inside another doesn't copy it. A formula can be deeper
// than the stack, so no code recurses over one.
pub type Formula<Label: Key + Copy + Owned> =
  | mention(Label)
  | negation(Frozen<Formula<Label>>)
  | at_least(Int, Frozen<List<Formula<Label>>>)

pub fn Formula.not(self) -> Formula<Label> {
  if self is :negation(part) { return part.value }
  if @constant() is some(holds) { return Formula.regardless(not holds, []) }
  :negation(Frozen.of(self))
}

pub fn Formula.threshold(needed: Int, take parts: List<Formula<Label>>) -> Formula<Label> {
  is_in_range = 0 < needed <= parts.size
  already_met = parts.count(part => part.constant() == true)
  parts.retain(part => part.constant() is none)
  if not is_in_range { return Formula.regardless(needed <= 0, parts) }

  still_needed = needed - already_met
  if not 0 < still_needed <= parts.size { return Formula.overruled(still_needed <= 0, parts) }
  if parts is [only] { only } else { :at_least(still_needed, Frozen.of(parts)) }
}

// Always comes to `holds`, with no reasons. The parts are only kept for their mentions.
fn Formula.regardless(holds: Bool, parts: [Formula<Label>]) -> Formula<Label> {
  :at_least(if holds { 0 } else { parts.size + 1 }, Frozen.of(parts.map(part => part.unwrapped())))
}

// Always comes to `holds`, with the reasons of the parts that agree.
fn Formula.overruled(holds: Bool, take parts: List<Formula<Label>>) -> Formula<Label> {
  if parts is [only] and only.foregone() == holds { return only }
  if parts.all(part => part.foregone() == not holds) { return Formula.regardless(holds, parts) }

  parts.push(Formula.regardless(holds, []))
  :at_least(if holds { 1 } else { parts.size }, Frozen.of(parts))
}

// Returns what the formula comes to, if it has no labels.
fn Formula.constant(self) -> Bool? {
  if self is :at_least(needed, parts) and parts.is_empty() { needed <= 0 } else { none }
}

// Returns what the formula comes to, if it's from `regardless` or `overruled`, or negates one.
fn Formula.foregone(self) -> Bool? {
  if self is :negation(part) { not try part.foregone_threshold() } else { @foregone_threshold() }
}

fn Formula.foregone_threshold(self) -> Bool? {
  :at_least(needed, parts) = self else return none
  if 0 < needed <= parts.size { parts[parts.size - 1].constant() } else { needed <= 0 }
}

// Returns the innermost part that has all of the mentions.
fn Formula.unwrapped(self) -> Formula<Label> {
  var inner = self
  while inner.only_labeled_part() is some(part) { inner = part }
  inner
}

fn Formula.only_labeled_part(self) -> Formula<Label>? {
  if self is :negation(part) { return part.value }
  :at_least(_, parts) = self else return none
  match parts.value {
    [only] => only
    [only, last] if last.constant() is not none => only
    else => none
  }
}
