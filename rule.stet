// Rules that are kept, and judged as a whole.
part of truth

// A rule over labels, which holds no facts. Copying one doesn't copy its parts.
pub type Rule<Label: Key + Copy + Owned> { formula: Formula<Label> }

// Returns the rule that one fact is yes.
pub fn Rule.of(take label: Label) -> Rule<Label> { Rule { formula: :mention(label) } }

pub fn Rule.not(self) -> Rule<Label> { Rule { formula: :negation(Frozen.of(@formula)) } }

pub fn Rule.and(self, other: Rule<Label>) -> Rule<Label> { Rule.all([self, other]) }

pub fn Rule.or(self, other: Rule<Label>) -> Rule<Label> { Rule.any([self, other]) }

pub fn Rule.all(parts: [Rule<Label>]) -> Rule<Label> { Rule.at_least(parts.size, parts) }

pub fn Rule.any(parts: [Rule<Label>]) -> Rule<Label> { Rule.at_least(1, parts) }

pub fn Rule.at_least(needed: Int, parts: [Rule<Label>]) -> Rule<Label> {
  Rule { formula: :at_least(needed, Frozen.of(parts.map(part => part.formula))) }
}

// Returns each label once, in order of first mention.
pub fn Rule.labels(self) -> List<Label> { Set.of(@formula.mentions()).into_list() }

// Returns the answer that the rule gives on the facts reported so far.
pub fn Rule.judge(self, facts: Facts<Label>) -> Answer<Label> {
  layout = Layout.of(@formula)
  known = layout.labels.map(label => facts.truth_of(label).to_bool())
  verdicts = layout.verdicts(known)
  facts.answer(verdicts[0], layout.cited(verdicts).map(number => layout.labels.key_at(number)))
}

// Returns an answer whose reasons are the facts with these labels. With no verdict, it's held up.
fn Facts.answer(self, verdict: Bool?, labels: [Label]) -> Answer<Label> {
  reasons = Set.of(labels.map(label => Fact { label, truth: @truth_of(label) }))
  is_disputed = reasons.any(reason => reason.truth == :contradictory)
  Answer { truth: if is_disputed { :contradictory } else { Truth.of(verdict) }, reasons }
}
