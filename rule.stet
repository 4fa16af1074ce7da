// Rules that are kept, and judged as a whole.
part of truth

// A rule over labels, which holds no facts. Copying one doesn't copy its parts.
pub type Rule<Label: Key + Copy + Owned> { formula: Formula<Label>, mentions: MentionCount }

type MentionCount = Int where it >= 0

// Returns the rule that one fact is yes.
pub fn Rule.of(take label: Label) -> Rule<Label> {
  claim result.mention_count() == 1

  Rule { formula: :mention(label), mentions: 1 }
}

pub fn Rule.not(self) -> Rule<Label> {
  claim result.mention_count() == @mention_count()

  Rule { formula: @formula.not(), mentions: @mentions }
}

pub fn Rule.and(self, other: Rule<Label>) -> Rule<Label> {
  claim result.has_mentions(@mention_count() + other.mention_count())

  Rule.all([self, other])
}

pub fn Rule.or(self, other: Rule<Label>) -> Rule<Label> {
  claim result.has_mentions(@mention_count() + other.mention_count())

  Rule.any([self, other])
}

pub fn Rule.all(parts: [Rule<Label>]) -> Rule<Label> {
  claim result.has_mentions(parts.sum(part => part.mention_count()))

  Rule.at_least(parts.size, parts)
}

pub fn Rule.any(parts: [Rule<Label>]) -> Rule<Label> {
  claim result.has_mentions(parts.sum(part => part.mention_count()))

  Rule.at_least(1, parts)
}

pub fn Rule.at_least(needed: Int, parts: [Rule<Label>]) -> Rule<Label> {
  claim result.has_mentions(parts.sum(part => part.mention_count()))

  var mentions: MentionCount = 0
  for part in parts { mentions = mentions.saturating_add(part.mentions) }

  Rule { formula: Formula.threshold(needed, parts.map(part => part.formula)), mentions }
}

// Returns how many mentions the rule has, or the largest Int if it has more. A part that's used
// twice counts twice. This takes constant time, so it can tell whether a rule is too large to
// judge.
pub fn Rule.mention_count(self) -> Int { @mentions }

// Returns each label once, in order of first mention.
pub fn Rule.labels(self) -> List<Label> {
  layout = Layout.of(@formula)
  layout.labels_of(layout.circuit.labels())
}

// Whether at most 12 labels are mentioned more than once. If not, each part is judged by itself.
pub fn Rule.is_judged_whole(self) -> Bool { scenarios.is_within_limit(Layout.of(@formula).circuit) }

// Returns the answer that the rule gives on the facts reported so far. If it's judged as a whole,
// that's yes or no exactly when every way of filling in the open facts agrees, and otherwise it
// asks about just those that can matter.
pub fn Rule.judge(self, facts: Facts<Label>) -> Answer<Label> {
  facts.answer_to(Layout.of(@formula), :full)
}

// Returns the judged answer without its needless reasons. Those that remain give the same yes or no
// alone, and wouldn't if any one were left out. An answer that's held up keeps all of its facts.
pub fn Rule.brief(self, facts: Facts<Label>) -> Answer<Label> {
  facts.answer_to(Layout.of(@formula), :brief)
}

// Resolving the fact `label` to `truth` would settle a rule as `outcome`. Both are yes or no.
pub data Shortcut<Label: Key + Copy + Owned> { label: Label, truth: Truth, outcome: Truth }

// Returns each way that resolving a single open fact would make the judged answer definite. They're
// in the order of the facts asked about, with yes before no. A settled rule has none.
pub fn Rule.shortcuts(self, facts: Facts<Label>) -> List<Shortcut<Label>> {
  layout = Layout.of(@formula)
  known = facts.known_of(layout.labels)
  finding = scenarios.judged_finding(layout.circuit, known)
  var shortcuts = List<Shortcut<Label>>()
  if finding.verdict is not none { return shortcuts }

  for number in finding.labels {
    for holds in [true, false] {
      var supposed = copy known
      supposed[number] = holds
      outcome = scenarios.judged_verdict(layout.circuit, supposed) else continue
      label = layout.labels[number]
      shortcuts.push(Shortcut { label, truth: Truth.of(holds), outcome: Truth.of(outcome) })
    }
  }

  shortcuts
}

// Whether the rule's count is right for this many mentions.
pub spec fn Rule.has_mentions(self, total: Int) -> Bool {
  @mention_count() == min(total, 9_223_372_036_854_775_807)
}
