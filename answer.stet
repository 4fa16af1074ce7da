// An answer, and the calls that start one from a fact or read it.
part of truth

pub data Fact<Label: Key + Copy + Owned> { label: Label, truth: Truth }

// A truth, with the facts that settled it or that are holding it up.
pub type Answer<Label: Key + Copy + Owned> {
  pub readonly truth: Truth,
  pub readonly reasons: Set<Fact<Label>>,
  put_first: List<Fact<Label>> = [],  // Only reason_order.stet uses this, and explains it.
}
  claim every reason in @put_first { @reasons.has(reason) }
  claim @put_first.size <= 2 * @reasons.size

  // A yes or a no rests only on definite facts, and no definite fact holds an answer up.
  claim every reason in @reasons { reason.truth.is_definite() == @truth.is_definite() }

  // An answer that's held up names a fact to ask about, and a conflict is never passed off as a
  // gap.
  claim @truth.is_definite() or any reason in @reasons { reason.truth == @truth }
  claim if @truth == :unknown {
    every reason in @reasons { reason.truth == :unknown }
  }

// Two answers are equal if they have the same truth, and the same reasons in any order.
Answer<Label> is Equal {
  fn equals(self, other: Self) -> Bool { @truth == other.truth and @reasons == other.reasons }
}

// Returns the answer that one fact gives.
pub fn fact<Label: Key + Copy + Owned>(label: Label, truth: Truth) -> Answer<Label> {
  claim result.truth == truth
  claim every reason: Fact<Label> {
    result.reasons.has(reason) == (reason == Fact { label, truth })
  }

  Answer { truth, reasons: Set.of([Fact { label, truth }]) }
}

// For a user's release: this builds the Answer, so that callers with long proofs don't.
fn Answer.without_reasons(holds: Bool) -> Answer<Label> {
  Answer { truth: Truth.of(holds), reasons: Set() }
}

// Makes a yes or a no come to `holds`, for the same reasons. An answer that's held up stays so.
// For a user's release: this builds the Answer, so that a caller with a long proof doesn't.
fn Answer.coming_to(take self, holds: Bool) -> Answer<Label> {
  Answer { ..self, truth: if @truth.is_definite() { Truth.of(holds) } else { @truth } }
}

// Returns the answer that separate reports of one fact give together. With none, it's unknown.
pub fn pool<Label: Key + Copy + Owned>(label: Label, reports: [Truth]) -> Answer<Label> {
  claim result.truth.affirms() == any report in reports { report.affirms() }
  claim result.truth.denies() == any report in reports { report.denies() }
  claim result == fact(label, result.truth)

  var truth = Truth.unknown
  for report in reports { truth = truth.pool(report) }
  fact(label, truth)
}

// Returns the labels of the facts that settled a yes or a no. It's empty for any other answer.
pub fn Answer.settled_by(self) -> List<Label> {
  claim every label: Label {
    result.has(label) == (@cites(label, :yes) or @cites(label, :no))
  }

  claim result == @listed_labels(truth => truth is :yes | :no)

  @labels_where(truth => truth.is_definite())
}

// Returns the labels that are still worth asking about, whether missing or conflicting.
pub fn Answer.to_ask(self) -> List<Label> {
  claim result.is_empty() == @truth.is_definite()
  claim every label: Label {
    result.has(label) == (@cites(label, :unknown) or @cites(label, :contradictory))
  }

  claim result == @listed_labels(truth => truth is :unknown | :contradictory)

  @labels_where(truth => not truth.is_definite())
}

// Returns the labels of the unknown facts that are holding the answer up.
pub fn Answer.missing(self) -> List<Label> {
  claim every label: Label { result.has(label) == @cites(label, :unknown) }
  claim result == @listed_labels(truth => truth is :unknown)

  @labels_where(truth => truth == :unknown)
}

// Returns the labels of the contradictory facts that are holding the answer up.
pub fn Answer.conflicting(self) -> List<Label> {
  claim every label: Label { result.has(label) == @cites(label, :contradictory) }
  claim result == @listed_labels(truth => truth is :contradictory)

  @labels_where(truth => truth == :contradictory)
}

fn Answer.labels_where(self, is_wanted: fn(Truth) -> Bool) -> List<Label> {
  claim result == @listed_labels(is_wanted)

  var labels = List<Label>()
  for at, reason in take @reasons_in_order() {
    invariant labels
      == @listing()[..at].filter(done => is_wanted(done.truth)).map(done => done.label)

    if is_wanted(reason.truth) { labels.push(reason.label) }
  }

  labels
}

// Describes the answer in a line, such as "no (adult: no, banned: yes)". A label may hold
// outside text, so a line break or another control character in one is shown as U+FFFD.
pub fn Answer.explain<Label: Key + Copy + Owned + Shown>(self) -> Text {
  if @reasons.is_empty() { return @truth.name }
  reasons = @reasons_in_order().map(reason => "{reason.label}: {reason.truth}")
  printf.replace_control_chars("{@truth} ({reasons.join(", ")})")
}

// The claims above are written in terms of these definitions.

// Whether the answer gives this fact as a reason.
pub spec fn Answer.cites(self, label: Label, truth: Truth) -> Bool {
  @reasons.has(Fact { label, truth })
}

// The labels in the listing whose truths are wanted, in the same order.
pub spec fn Answer.listed_labels(self, is_wanted: fn(Truth) -> Bool) -> [Label] {
  @listing().filter(reason => is_wanted(reason.truth)).map(reason => reason.label)
}
