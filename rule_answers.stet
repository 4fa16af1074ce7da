// The plumbing behind a Rule's answers. A circuit is judged on numbered labels, so this takes the
// facts to it, and turns what it finds into an Answer.
part of truth

type Detail = full | brief

fn Facts.answer_to(self, layout: Layout<Label>, detail: Detail) -> Answer<Label> {
  spec known = @knowledge(layout.labels)

  claim result.truth.to_bool() == judgment.judged(layout.circuit, known)
  claim every reason in result.reasons { @is_judged_reason(layout, reason) }
  claim if detail == :full or result.truth is :unknown | :contradictory {
    every reason: Fact<Label> {
      result.reasons.has(reason) == @is_judged_reason(layout, reason)
    }
  }

  claim if detail == :brief and result.truth is :yes | :no {
    brevity.is_just_enough(layout.circuit, result.knowledge(layout.labels), result.truth.to_bool())
  }

  proof kept_rules.names_agree(layout.circuit, known)
  finding = match detail {
    :full => scenarios.judged_finding(layout.circuit, @known_of(layout.labels))
    :brief => brief.shortened_finding(layout.circuit, @known_of(layout.labels))
  }

  answer = @answer_citing(layout.labels_of(finding.labels), finding.verdict)
  prove if detail == :brief {
    answer.knowledge(layout.labels) == brevity.only(known, finding.labels)
  }

  answer
}

// Returns whether each label's fact is yes or no, and none if it's open.
fn Facts.known_of(self, labels: [Label]) -> List<Bool?> {
  // For a user's release: callers' guards need this short claim.
  claim result.size == labels.size

  labels.map(label => @truth_of(label).to_bool())
}

// Returns an answer with this verdict, whose reasons are the facts with these labels. They're all
// definite if there's a verdict, and otherwise they're all open.
fn Facts.answer_citing(self, labels: [Label], verdict: Bool?) -> Answer<Label> {
  // For a user's release: this is a condition of the claims, and not a `proved require`.
  spec are_fitting = (verdict is not none or not labels.is_empty())
    and every label in labels { @truth_of(label).is_definite() == (verdict is not none) }

  claim if are_fitting { result.truth.to_bool() == verdict }
  claim if are_fitting {
    every reason: Fact<Label> {
      result.reasons.has(reason)
        == (labels.has(reason.label) and reason.truth == @truth_of(reason.label))
    }
  }

  // Each fact makes a part that comes to the verdict, so `and` passes on all of their reasons. With
  // no verdict it starts from yes, which gives way to the first part.
  holds = verdict else true
  var whole = Answer<Label>.without_reasons(holds)
  for at, label in labels {
    invariant if are_fitting {
      whole.truth.to_bool() == if at == 0 { some(holds) } else { verdict }
    }

    invariant if are_fitting {
      every reason: Fact<Label> {
        whole.reasons.has(reason)
          == (labels[..at].has(reason.label) and reason.truth == @truth_of(reason.label))
      }
    }

    whole = whole.and(@get(label).coming_to(holds))
  }

  whole
}

// The claims above are written in terms of these definitions.

// What's known of each label. It's apart from `known_of`, so that a slip there can't change both.
spec fn Facts.knowledge(self, labels: [Label]) -> [Bool?] {
  labels.map(label => @truth_of(label).to_bool())
}

// What's known of each label from the answer's reasons alone.
spec fn Answer.knowledge(self, labels: [Label]) -> [Bool?] {
  labels.map(label => {
    if @cites(label, :yes) { some(true) } else if @cites(label, :no) { some(false) } else { none }
  })
}

// Whether the judged answer has to give this reason.
spec fn Facts.is_judged_reason(self, layout: Layout<Label>, reason: Fact<Label>) -> Bool {
  known = @knowledge(layout.labels)
  reason.truth == @truth_of(reason.label) and any number, label in layout.labels {
    label == reason.label and judgment.names(layout.circuit, known, number)
  }
}
