// The reports that have come in so far.
part of truth

// What's been reported so far, pooled by label. Every fact starts as unknown. Answers that are
// built from one Facts agree on the truth of each label, unless it was changed between them.
pub type Facts<Label: Key + Copy + Owned> { truths: Map<Label, Truth> }

pub fn Facts.new() -> Facts<Label> {
  claim every label: Label { result.truth_of(label) == :unknown }

  Facts { truths: Map() }
}

// Pools a report with the earlier ones of the same fact.
pub fn Facts.report(edit self, label: Label, truth: Truth) {
  claim @truth_of(label) == (old self).truth_of(label).pool(truth)
  claim every other: Label {
    other == label or @truth_of(other) == (old self).truth_of(other)
  }

  @truths[label] = @truth_of(label).pool(truth)
}

// Replaces all the earlier reports of a fact, as when a dispute has been looked into.
pub fn Facts.resolve(edit self, label: Label, truth: Truth) {
  claim @truth_of(label) == truth
  claim every other: Label {
    other == label or @truth_of(other) == (old self).truth_of(other)
  }

  @truths[label] = truth
}

// Returns the answer that a fact gives now. Later reports don't change that answer.
pub fn Facts.get(self, label: Label) -> Answer<Label> { fact(label, @truth_of(label)) }

pub fn Facts.truth_of(self, label: Label) -> Truth { @truths.get(label) else :unknown }
