// The tree that a Rule keeps.
//
// Judging visits its nodes thousands of times, so `not` and `threshold` fold away those that would
// change no answer, which leaves only a few for each mention. A fold always keeps what the formula
// comes to, its reasons, and its mentions in their order.

// Parts are Frozen, so that using a formula inside another doesn't copy it. A formula can be deeper
// than the stack, so no code recurses over one.
//
// These are all the shapes that folding leaves. No part is a constant, so every part has a mention.
pub type Formula<Label: Key + Copy + Owned> =
  | mention(Label)

  // Its part isn't a negation.
  | negation(Frozen<Formula<Label>>)

  // It has two parts or more, and needs from one to all of them.
  | at_least(Int, Frozen<List<Formula<Label>>>)

  // Always comes to this, and has no mentions, such as `all` of nothing.
  | constant(Bool)

  // Always comes to this, with no reasons, such as at least 0 of a and b. It has one part or more,
  // which are only there for their mentions.
  | fixed_without_reasons(Bool, Frozen<List<Formula<Label>>>)

  // Always comes to this, with the reasons of the parts that agree, such as a or b or a constant
  // yes. It has one part or more.
  | fixed_with_reasons(Bool, Frozen<List<Formula<Label>>>)

// Negating leaves reasons and mentions alone, so two negations cancel out.
pub fn Formula.not(self) -> Formula<Label> {
  match self {
    :negation(part) => part.value
    :constant(holds) => :constant(not holds)
    else => :negation(Frozen.of(self))
  }
}

pub fn Formula.threshold(needed: Int, take parts: List<Formula<Label>>) -> Formula<Label> {
  is_in_range = 0 < needed <= parts.size

  // A constant has no reasons or mentions to lose, so it's just counted.
  already_met = parts.count(part => part is :constant(true))
  parts.retain(part => part is not :constant(_))

  // A threshold that was written out of range has no reasons.
  if not is_in_range { return fold_without_reasons(needed <= 0, parts) }

  // One that its constants decide still has the reasons of the other parts that agree.
  still_needed = needed - already_met
  if not 0 < still_needed <= parts.size { return fold_with_reasons(still_needed <= 0, parts) }

  // One of one comes to what its part does, for the same reasons.
  if parts is [only] { only } else { :at_least(still_needed, Frozen.of(parts)) }
}

fn fold_without_reasons<Label: Key + Copy + Owned>(
  holds: Bool,
  parts: [Formula<Label>],
) -> Formula<Label> {
  if parts.is_empty() { return :constant(holds) }
  :fixed_without_reasons(holds, Frozen.of(parts.map(part => part.just_for_mentions())))
}

fn fold_with_reasons<Label: Key + Copy + Owned>(
  holds: Bool,
  take parts: List<Formula<Label>>,
) -> Formula<Label> {
  // A lone part that always agrees passes on all of its reasons, so it can stand for the whole.
  if parts is [only] and only.fixed_verdict() == holds { return only }

  // Parts that never agree pass on no reasons.
  if parts.all(part => part.fixed_verdict() == not holds) {
    return fold_without_reasons(holds, parts)
  }

  :fixed_with_reasons(holds, Frozen.of(parts))
}

// Returns what the formula always comes to, if its shape says so.
fn Formula.fixed_verdict(self) -> Bool? {
  match self {
    :constant(holds) | :fixed_without_reasons(holds, _) | :fixed_with_reasons(holds, _) => holds
    :negation(part) => match part.value {
      :fixed_without_reasons(holds, _) | :fixed_with_reasons(holds, _) => not holds
      else => none
    }
    :mention(_) | :at_least(_, _) => none
  }
}

// Returns the innermost formula that has the same mentions. Its verdict and reasons may differ.
fn Formula.just_for_mentions(self) -> Formula<Label> {
  var inner = self
  while inner.only_part() is some(part) { inner = part }
  inner
}

fn Formula.only_part(self) -> Formula<Label>? {
  match self {
    :negation(part) => part.value
    :fixed_without_reasons(_, parts) | :fixed_with_reasons(_, parts) => if parts.value is [only] {
      only
    } else {
      none
    }
    :mention(_) | :at_least(_, _) | :constant(_) => none
  }
}
