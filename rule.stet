// Rules that are kept, and judged as a whole.
part of truth

// A rule over labels, which holds no facts. Copying one doesn't copy its parts.
pub type Rule<Label: Key + Copy + Owned> { formula: Formula<Label> }

// Returns the rule that one fact is yes.
pub fn Rule.of(take label: Label) -> Rule<Label> { Rule { formula: :mention(label) } }

// Judging visits a formula's nodes thousands of times, so this and `at_least` leave out those that
// would change nothing.
pub fn Rule.not(self) -> Rule<Label> {
  if @formula is :negation(part) { return Rule { formula: part.value } }
  Rule { formula: :negation(Frozen.of(@formula)) }
}

pub fn Rule.and(self, other: Rule<Label>) -> Rule<Label> { Rule.all([self, other]) }

pub fn Rule.or(self, other: Rule<Label>) -> Rule<Label> { Rule.any([self, other]) }

pub fn Rule.all(parts: [Rule<Label>]) -> Rule<Label> { Rule.at_least(parts.size, parts) }

pub fn Rule.any(parts: [Rule<Label>]) -> Rule<Label> { Rule.at_least(1, parts) }

pub fn Rule.at_least(needed: Int, parts: [Rule<Label>]) -> Rule<Label> {
  if needed == 1 and parts is [only] { return only }
  Rule { formula: :at_least(needed, Frozen.of(parts.map(part => part.formula))) }
}

// Returns each label once, in order of first mention.
pub fn Rule.labels(self) -> List<Label> { Set.of(@formula.mentions()).into_list() }

// Whether at most 12 labels are mentioned more than once. If not, each part is judged by itself.
pub fn Rule.is_judged_whole(self) -> Bool { @formula.repeated_labels().size <= max_repeated_labels }

// Returns the answer that the rule gives on the facts reported so far. If it's judged as a whole,
// that's yes or no exactly when every way of filling in the open facts agrees, and otherwise it
// asks about just those that can matter.
pub fn Rule.judge(self, facts: Facts<Label>) -> Answer<Label> {
  layout = Layout.of(@formula)
  known = layout.labels.map(label => facts.truth_of(label).to_bool())
  verdicts = layout.verdicts(known)
  cited = layout.cited(verdicts).map(number => layout.label(number))
  if verdicts[0] is not none or not @is_judged_whole() { return facts.answer(verdicts[0], cited) }

  ways = Fillings.of(layout, known, @formula.repeated_labels())
  if ways.agreed(layout) is some(verdict) {
    reasons = ways.reasons(layout)
    return facts.answer(verdict, @formula.mentions().filter(label => reasons.has(label)))
  }

  worth_asking = ways.worth_asking(layout)
  facts.answer(none, cited.filter(label => worth_asking.has(label)))
}

// Resolving the fact `label` to `truth` would settle a rule as `outcome`. Both are yes or no.
pub data Shortcut<Label: Key + Copy + Owned> { label: Label, truth: Truth, outcome: Truth }

// Returns each way that resolving a single open fact would make the judged answer definite. They're
// in the order of the facts asked about, with yes before no. A settled rule has none.
pub fn Rule.shortcuts(self, facts: Facts<Label>) -> List<Shortcut<Label>> {
  layout = Layout.of(@formula)
  known = layout.labels.map(label => facts.truth_of(label).to_bool())
  repeated = @formula.repeated_labels()
  var shortcuts = List<Shortcut<Label>>()
  for label in @judge(facts).to_ask() {
    for holds in [true, false] {
      var supposed = copy known
      supposed[layout.number(label)] = holds
      if judged_verdict(layout, supposed, repeated) is some(outcome) {
        shortcuts.push(Shortcut { label, truth: Truth.of(holds), outcome: Truth.of(outcome) })
      }
    }
  }

  shortcuts
}

// Returns the yes or the no that `judge` would give, without the work of finding its reasons.
fn judged_verdict<Label: Key + Copy + Owned>(
  layout: Layout<Label>,
  known: [Bool?],
  repeated: Set<Label>,
) -> Bool? {
  verdict = layout.verdicts(known)[0]
  if verdict is not none or repeated.size > max_repeated_labels { return verdict }
  Fillings.of(layout, known, repeated).agreed(layout)
}

// Returns an answer whose reasons are the facts with these labels. With no verdict, it's held up.
fn Facts.answer(self, verdict: Bool?, labels: [Label]) -> Answer<Label> {
  reasons = Set.of(labels.map(label => Fact { label, truth: @truth_of(label) }))
  is_disputed = reasons.any(reason => reason.truth == :contradictory)
  Answer { truth: if is_disputed { :contradictory } else { Truth.of(verdict) }, reasons }
}
