// Rules that are kept, and judged as a whole.
part of truth

// A rule over labels, which holds no facts. Copying one doesn't copy its parts.
pub type Rule<Label: Key + Copy + Owned> { formula: Formula<Label>, mentions: MentionCount }

type MentionCount = Int where it >= 0

// Returns the rule that one fact is yes.
pub fn Rule.of(take label: Label) -> Rule<Label> {
  claim result.mention_count() == 1

  Rule { formula: :mention(label), mentions: 1 }
}

pub fn Rule.not(self) -> Rule<Label> {
  claim result.mention_count() == @mention_count()

  Rule { formula: @formula.not(), mentions: @mentions }
}

pub fn Rule.and(self, other: Rule<Label>) -> Rule<Label> {
  claim result.has_mentions(@mention_count() + other.mention_count())

  Rule.all([self, other])
}

pub fn Rule.or(self, other: Rule<Label>) -> Rule<Label> {
  claim result.has_mentions(@mention_count() + other.mention_count())

  Rule.any([self, other])
}

pub fn Rule.all(parts: [Rule<Label>]) -> Rule<Label> {
  claim result.has_mentions(parts.sum(part => part.mention_count()))

  Rule.at_least(parts.size, parts)
}

pub fn Rule.any(parts: [Rule<Label>]) -> Rule<Label> {
  claim result.has_mentions(parts.sum(part => part.mention_count()))

  Rule.at_least(1, parts)
}

pub fn Rule.at_least(needed: Int, parts: [Rule<Label>]) -> Rule<Label> {
  claim result.has_mentions(parts.sum(part => part.mention_count()))

  var mentions: MentionCount = 0
  for part in parts { mentions = mentions.saturating_add(part.mentions) }

  Rule { formula: Formula.threshold(needed, parts.map(part => part.formula)), mentions }
}

// Returns how many mentions the rule has, or the largest Int if it has more. A part that's used
// twice counts twice. This takes constant time, so it can tell whether a rule is too large to
// judge.
pub fn Rule.mention_count(self) -> Int { @mentions }

// Returns each label once, in order of first mention.
pub fn Rule.labels(self) -> List<Label> {
  layout = Layout.of(@formula)
  layout.labels_of(layout.circuit.labels())
}

// Whether at most 12 labels are mentioned more than once. If not, each part is judged by itself.
pub fn Rule.is_judged_whole(self) -> Bool { scenarios.is_within_limit(Layout.of(@formula).circuit) }

// Returns the answer that the rule gives on the facts reported so far. If it's judged as a whole,
// that's yes or no exactly when every way of filling in the open facts agrees, and otherwise it
// asks about just those that can matter.
pub fn Rule.judge(self, facts: Facts<Label>) -> Answer<Label> { facts.judge(Layout.of(@formula)) }

// Returns the judged answer without its needless reasons. Those that remain give the same yes or no
// alone, and wouldn't if any one were left out. An answer that's held up keeps all of its facts.
pub fn Rule.brief(self, facts: Facts<Label>) -> Answer<Label> { facts.brief(Layout.of(@formula)) }

// Resolving the fact `label` to `truth` would settle a rule as `outcome`. Both are yes or no.
pub data Shortcut<Label: Key + Copy + Owned> { label: Label, truth: Truth, outcome: Truth }

// Returns each way that resolving a single open fact would make the judged answer definite. They're
// in the order of the facts asked about, with yes before no. A settled rule has none.
pub fn Rule.shortcuts(self, facts: Facts<Label>) -> List<Shortcut<Label>> {
  layout = Layout.of(@formula)
  known = facts.known_of(layout.labels)
  finding = scenarios.judged_finding(layout.circuit, known)
  var shortcuts = List<Shortcut<Label>>()
  if finding.verdict is not none { return shortcuts }

  for number in finding.labels {
    for holds in [true, false] {
      var supposed = copy known
      supposed[number] = holds
      outcome = scenarios.judged_verdict(layout.circuit, supposed) else continue
      label = layout.labels[number]
      shortcuts.push(Shortcut { label, truth: Truth.of(holds), outcome: Truth.of(outcome) })
    }
  }

  shortcuts
}

fn Facts.judge(self, layout: Layout<Label>) -> Answer<Label> {
  spec known = layout.labels.map(label => @truth_of(label).to_bool())

  claim result.truth.to_bool() == judgment.judged(layout.circuit, known)
  claim every reason: Fact<Label> {
    result.reasons.has(reason) == @is_judged_reason(layout, reason)
  }

  proof kept_rules.names_agree(layout.circuit, known)
  finding = scenarios.judged_finding(layout.circuit, @known_of(layout.labels))
  @answer(finding.verdict, layout.labels_of(finding.labels))
}

fn Facts.brief(self, layout: Layout<Label>) -> Answer<Label> {
  spec known = layout.labels.map(label => @truth_of(label).to_bool())

  claim result.truth.to_bool() == judgment.judged(layout.circuit, known)
  claim every reason in result.reasons { @is_judged_reason(layout, reason) }
  claim if result.truth is :unknown | :contradictory {
    every reason: Fact<Label> {
      result.reasons.has(reason) == @is_judged_reason(layout, reason)
    }
  }

  claim if result.truth is :yes | :no {
    brevity.is_just_enough(layout.circuit, result.known_of(layout.labels), result.truth.to_bool())
  }

  proof kept_rules.names_agree(layout.circuit, known)
  finding = brief.shortened_finding(layout.circuit, @known_of(layout.labels))
  answer = @answer(finding.verdict, layout.labels_of(finding.labels))
  prove answer.known_of(layout.labels) == brevity.only(known, finding.labels)
  answer
}

fn Facts.known_of(self, labels: [Label]) -> List<Bool?> {
  claim result.size == labels.size

  labels.map(label => @truth_of(label).to_bool())
}

// Returns an answer whose reasons are the facts with these labels. They're all definite if there's
// a verdict, and otherwise they're all open, so `and` passes every one of them on.
fn Facts.answer(self, verdict: Bool?, labels: [Label]) -> Answer<Label> {
  spec are_fitting = (verdict is not none or not labels.is_empty())
    and every label in labels { @truth_of(label).is_definite() == (verdict is not none) }

  claim if are_fitting { result.truth.to_bool() == verdict }
  claim if are_fitting {
    every reason: Fact<Label> {
      result.reasons.has(reason)
        == (labels.has(reason.label) and reason.truth == @truth_of(reason.label))
    }
  }

  var joined = Answer<Label>.without_reasons(true)
  for at, label in labels {
    invariant if are_fitting {
      joined.truth != :no and (joined.truth == :yes) == (at == 0 or verdict is not none)
    }

    invariant if are_fitting {
      every reason: Fact<Label> {
        joined.reasons.has(reason)
          == (labels[..at].has(reason.label) and reason.truth == @truth_of(reason.label))
      }
    }

    joined = joined.and(@as_reported(label))
  }

  if verdict == false { joined.not() } else { joined }
}

// Returns an answer that has this fact as its reason, and is yes if the fact is definite.
fn Facts.as_reported(self, label: Label) -> Answer<Label> {
  if @truth_of(label) == :no { @get(label).not() } else { @get(label) }
}

// Whether the rule's count is right for this many mentions.
pub spec fn Rule.has_mentions(self, total: Int) -> Bool {
  @mention_count() == min(total, 9_223_372_036_854_775_807)
}

// Whether the judged answer has to give this reason.
spec fn Facts.is_judged_reason(self, layout: Layout<Label>, reason: Fact<Label>) -> Bool {
  known = layout.labels.map(label => @truth_of(label).to_bool())
  reason.truth == @truth_of(reason.label) and any number, label in layout.labels {
    label == reason.label and judgment.names(layout.circuit, known, number)
  }
}

// What's known of each label from the answer's reasons alone.
spec fn Answer.known_of(self, labels: [Label]) -> [Bool?] {
  labels.map(label => {
    if @cites(label, :yes) { some(true) } else if @cites(label, :no) { some(false) } else { none }
  })
}
