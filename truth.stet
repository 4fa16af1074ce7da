// Truth that may be unknown or contradictory, and that carries its reasons.

pub module

part rule

import printf
import ./brief
import ./fillings
import ./formula { Formula }
import ./laws/judging
import ./laws/needing
import ./laws/order { followed_by }
import ./laws/outcomes
import ./laws/repeats
import ./layout { Layout }

// A user's release checks the generic code again for their own Label, and test/any_label.sh tries
// that. It has to prove each guard without long claims, each `proved require`, and every step of a
// function that builds a type with claims. So generic code keeps all of those short.

// The claims only speak of calls that return, so a panic wouldn't break them.
must not panic

// What's known of a fact. It's :unknown if nobody has said, and :contradictory if sources disagree.
pub type Truth = yes | no | unknown | contradictory

// Converts a Bool, or an optional one, where none means unknown.
pub fn Truth.of(value: Bool?) -> Truth {
  claim result.to_bool() == value and result != :contradictory

  match value {
    some(true) => :yes
    some(false) => :no
    none => :unknown
  }
}

// Returns none unless the truth is definite.
pub fn Truth.to_bool(self) -> Bool? {
  claim (result == true) == (self == :yes) and (result == false) == (self == :no)

  match self {
    :yes => true
    :no => false
    :unknown | :contradictory => none
  }
}

pub fn Truth.is_definite(self) -> Bool {
  claim result == (@affirms() != @denies())

  self is :yes | :no
}

// Combines two reports of one fact. A report of :unknown adds nothing, and no majority outvotes a
// report that disagrees.
pub fn Truth.pool(self, other: Truth) -> Truth {
  claim result.affirms() == (@affirms() or other.affirms())
  claim result.denies() == (@denies() or other.denies())

  if self == :unknown { return other }
  if other == :unknown or other == self { self } else { :contradictory }
}

fn Truth.opposite(self) -> Truth {
  claim result.affirms() == @denies() and result.denies() == @affirms()

  match self {
    :yes => :no
    :no => :yes
    :unknown | :contradictory => self
  }
}

pub data Fact<Label: Key + Copy + Owned> { label: Label, truth: Truth }

// A truth, with the facts that settled it or that are holding it up.
pub type Answer<Label: Key + Copy + Owned> {
  pub readonly truth: Truth,
  pub readonly reasons: Set<Fact<Label>>,

  // A Set only grows at its end, so this logs the reasons that have been put in front of the rest.
  // The last entry is listed first.
  put_first: List<Fact<Label>> = [],
}
  claim every reason in @put_first { @reasons.has(reason) }
  claim @put_first.size <= 2 * @reasons.size

  // A yes or a no rests only on definite facts, and no definite fact holds an answer up.
  claim every reason in @reasons { reason.truth.is_definite() == @truth.is_definite() }

  // An answer that's held up names a fact to ask about, and a conflict is never passed off as a
  // gap.
  claim @truth.is_definite() or any reason in @reasons { reason.truth == @truth }
  claim if @truth == :unknown {
    every reason in @reasons { reason.truth == :unknown }
  }

// Two answers are equal if they have the same truth, and the same reasons in any order.
Answer<Label> is Equal {
  fn equals(self, other: Self) -> Bool { @truth == other.truth and @reasons == other.reasons }
}

// Returns the answer that one fact gives.
pub fn fact<Label: Key + Copy + Owned>(label: Label, truth: Truth) -> Answer<Label> {
  claim result.truth == truth
  claim every reason: Fact<Label> {
    result.reasons.has(reason) == (reason == Fact { label, truth })
  }

  Answer { truth, reasons: Set.of([Fact { label, truth }]) }
}

// Its callers don't build the answer themselves, so a user's release needn't prove their steps.
fn Answer.without_reasons(holds: Bool) -> Answer<Label> {
  Answer { truth: Truth.of(holds), reasons: Set() }
}

// Returns the answer that separate reports of one fact give together. With none, it's unknown.
pub fn pool<Label: Key + Copy + Owned>(label: Label, reports: [Truth]) -> Answer<Label> {
  claim result.truth.affirms() == any report in reports { report.affirms() }
  claim result.truth.denies() == any report in reports { report.denies() }
  claim result == fact(label, result.truth)

  var truth = Truth.unknown
  for report in reports { truth = truth.pool(report) }
  fact(label, truth)
}

// Swaps yes and no. The reasons stay as they were given.
pub fn Answer.not(take self) -> Answer<Label> {
  claim result.truth == (old @truth).opposite() and identical(result.reasons, old @reasons)
  claim result.listing() == (old self).listing()

  Answer { truth: @truth.opposite(), reasons: @reasons, put_first: @put_first }
}

// The same as `all` of the two. It adds to the larger side's reasons in place, so that a long chain
// takes linear time however it's nested.
pub fn Answer.and(take self, take other: Answer<Label>) -> Answer<Label> {
  claim result.truth == both(old @truth, old other.truth)
  claim every reason: Fact<Label> {
    result.reasons.has(reason)
      == ((old self).gives(reason, result.truth) or (old other).gives(reason, result.truth))
  }

  claim result.listing()
    == followed_by((old self).passed_on(result.truth), (old other).passed_on(result.truth))

  proof order.distinct_items_are_kept(other.listing())
  proof order.putting_first(other.put_first, other.reasons.keys(), @listing())
  proof order.putting_last(@put_first, @reasons.keys(), other.listing())
  @joined(other)
}

// This is apart from `and`, so that a user's release needn't prove the claims there.
fn Answer.joined(take self, take other: Answer<Label>) -> Answer<Label> {
  truth = both(@truth, other.truth)
  if not @truth.accounts_for(truth) { return other }
  if not other.truth.accounts_for(truth) { return self }

  if other.is_worth_reusing(@reasons.size) {
    var reasons = other.reasons, put_first = other.put_first
    @add_reasons_to(edit reasons)
    put_first.append(@reasons_in_order().reversed())
    return Answer { truth, reasons, put_first }
  }

  var reasons = @reasons
  other.add_reasons_to(edit reasons)
  Answer { truth, reasons, put_first: @put_first }
}

// Copying this many reasons costs about as much as keeping a log.
const few_reasons = 32

// Whether to put `added` reasons in front of this answer's, and not copy them. Repeats can make a
// log outgrow its Set, and then one copy drops it.
fn Answer.is_worth_reusing(self, added: Size) -> Bool {
  @reasons.size > max(added, few_reasons) and @put_first.size + added <= 2 * @reasons.size
}

// Adds the reasons that `listed` lacks, in order.
fn Answer.add_reasons_to(self, edit listed: Set<Fact<Label>>) {
  claim every reason: Fact<Label> {
    listed.has(reason) == ((old listed).has(reason) or @reasons.has(reason))
  }

  claim listed.keys() == followed_by((old listed).keys(), @listing())
  claim listed.size >= (old listed).size

  proof order.keys_are_members(listed)
  proof order.keys_are_members(@reasons)
  proof order.adding_in_turn(listed.keys(), @put_first, @reasons.keys())

  // Pruning only tries our own labels. A user's need the steps here and below that have comments.
  prove every reason in @put_first { @reasons.keys().has(reason) }
  proof order.members_are_kept(listed.keys(), @put_first, @reasons.keys())
  add_in_reverse(edit listed, @put_first)
  add_in_order(edit listed, @reasons)
  proof order.keys_are_members(listed)  // Now with the new keys.
}

fn add_in_reverse<Label: Key + Copy + Owned>(edit listed: Set<Fact<Label>>, more: [Fact<Label>]) {
  claim listed.keys() == followed_by((old listed).keys(), more.reversed())

  for at in 0..more.size {
    invariant listed.keys() == followed_by((old listed).keys(), more.reversed()[..at])

    proof order.one_more((old listed).keys(), more.reversed(), at)  // What add_last does.
    add_last(edit listed, more[more.size - 1 - at])
  }
}

// The same as Set.add_all, whose claims don't give the order of the keys that it adds.
fn add_in_order<Label: Key + Copy + Owned>(edit listed: Set<Fact<Label>>, more: Set<Fact<Label>>) {
  claim listed.keys() == followed_by((old listed).keys(), more.keys())
  claim every reason: Fact<Label> {
    listed.has(reason) == ((old listed).has(reason) or more.has(reason))
  } by {
    // Only some labels need these, such as ().
    order.keys_are_members(old listed)
    order.keys_are_members(more)  // What's added.
    order.keys_are_members(listed)
  }

  for at in 0..more.size {
    // Stating this spares each user's release a search for it.
    invariant listed.keys() == followed_by((old listed).keys(), more.keys()[..at])

    proof order.one_more((old listed).keys(), more.keys(), at)  // What add_last does.
    add_last(edit listed, more.key_at(at))
  }
}

// The same as Set.add, with a claim that spares the loops above a long search.
fn add_last<Label: Key + Copy + Owned>(edit listed: Set<Fact<Label>>, reason: Fact<Label>) {
  spec before = (old listed).keys()

  claim listed.keys() == if before.has(reason) { before } else { before + [reason] }

  listed.add(reason)
}

// The same as `any` of the two.
pub fn Answer.or(take self, take other: Answer<Label>) -> Answer<Label> {
  claim result == any([old self, old other])
  claim result.listing()
    == followed_by((old self).passed_on(result.truth), (old other).passed_on(result.truth))

  @not().and(other.not()).not()
}

// Belnap's logic makes unknown and contradictory come to no. Here a fact that's in dispute can't
// settle anything, so they come to contradictory.
table both(left: Truth, right: Truth) -> Truth {
  :no            | _              => :no
  _              | :no            => :no
  :contradictory | _              => :contradictory
  _              | :contradictory => :contradictory
  :yes           | :yes           => :yes
  _              | _              => :unknown
}

// Yes if at least `needed` of the parts are yes, and no if too many are no for that ever to happen.
// Otherwise it's held up by the parts that aren't definite, and is contradictory if one of them is.
pub fn at_least<Label: Key + Copy + Owned>(
  needed: Int,
  take parts: List<Answer<Label>>,
) -> Answer<Label> {
  claim (result.truth == :yes) == (parts.count(part => part.truth == :yes) >= needed)
  claim (result.truth == :no) == (parts.count(part => part.truth != :no) < needed)
  claim result.truth.is_definite()
    or (result.truth == :contradictory) == any part in parts { part.truth == :contradictory }

  claim every reason: Fact<Label> {
    result.reasons.has(reason)
      == (0 < needed <= parts.size and any part in parts {
        part.truth.accounts_for(result.truth) and part.reasons.has(reason)
      })
  }

  claim if 0 < needed <= parts.size {
    result.listing() == followed_by([], all_passed_on(parts, result.truth))
  }

  truth = threshold_truth(needed, parts)

  // Outside this range the parts make no difference, so they aren't reasons.
  if 0 < needed <= parts.size {
    join_agreeing(parts, truth)
  } else {
    Answer<Label>.without_reasons(needed <= 0)
  }
}

// Yes if every part is yes, as when there are none, and no if some part is no.
pub fn all<Label: Key + Copy + Owned>(take parts: List<Answer<Label>>) -> Answer<Label> {
  claim (result.truth == :yes) == every part in parts { part.truth == :yes }
  claim (result.truth == :no) == any part in parts { part.truth == :no }
  claim result.listing() == followed_by([], all_passed_on(parts, result.truth))

  at_least(parts.size, parts)
}

// Yes if some part is yes, and no if every part is no, as when there are none.
pub fn any<Label: Key + Copy + Owned>(take parts: List<Answer<Label>>) -> Answer<Label> {
  claim (result.truth == :yes) == any part in parts { part.truth == :yes }
  claim (result.truth == :no) == every part in parts { part.truth == :no }
  claim result.listing() == followed_by([], all_passed_on(parts, result.truth))

  at_least(1, parts)
}

fn threshold_truth<Label: Key + Copy + Owned>(needed: Int, parts: [Answer<Label>]) -> Truth {
  if parts.count(part => part.truth == :yes) >= needed { return :yes }
  if parts.count(part => part.truth != :no) < needed { return :no }
  if parts.any(part => part.truth == :contradictory) { :contradictory } else { :unknown }
}

// Joins the parts that account for `whole`. `and` drops none of those, and its truth comes to
// `whole`, since they're all yes, all no or all held up.
fn join_agreeing<Label: Key + Copy + Owned>(
  take parts: List<Answer<Label>>,
  whole: Truth,
) -> Answer<Label> {
  spec hides_no_dispute = whole != :unknown
    or every part in old parts { part.truth != :contradictory }

  claim if hides_no_dispute and any part in parts { part.truth == whole } { result.truth == whole }

  claim every reason: Fact<Label> {
    result.reasons.has(reason) == any part in parts { part.gives(reason, whole) }
  }

  claim result.listing() == followed_by([], all_passed_on(parts, whole))

  var joined = Answer<Label>.without_reasons(true)
  for at, part in take parts {
    spec done = (old parts)[..at]

    invariant joined.truth.accounts_for(whole)
      or (joined.truth == :yes and joined.reasons.is_empty())
    invariant if hides_no_dispute and any earlier in done { earlier.truth == whole } {
      joined.truth == whole
    }

    invariant if hides_no_dispute and whole == :unknown { joined.truth != :contradictory }
    invariant every reason: Fact<Label> {
      joined.reasons.has(reason) == any earlier in done { earlier.gives(reason, whole) }
    }

    invariant joined.listing() == followed_by([], all_passed_on(done, whole))

    proof order.in_two_steps([], all_passed_on(done, whole), part.passed_on(whole))
    if part.truth.accounts_for(whole) { joined = joined.and(part) }
  }

  joined
}

// Whether a part with this truth passes its reasons on to a whole that came out as `whole`.
fn Truth.accounts_for(self, whole: Truth) -> Bool {
  claim result == (@to_bool() == whole.to_bool())

  if whole.is_definite() { self == whole } else { not @is_definite() }
}

// Returns the reasons in the order of the parts that passed them on, which `reasons` may not keep.
pub fn Answer.reasons_in_order(self) -> List<Fact<Label>> {
  claim every reason: Fact<Label> { result.has(reason) == @reasons.has(reason) }
  claim result.size == @reasons.size
  claim result == @listing() and result.all_distinct(reason => reason)

  proof order.distinct_items_are_kept(@reasons.keys())
  proof order.adding_in_turn([], @put_first, @reasons.keys())
  if @put_first.is_empty() { return @reasons.keys() }
  var listed = Set<Fact<Label>>()
  @add_reasons_to(edit listed)
  listed.into_list()
}

// Returns the labels of the facts that settled a yes or a no. It's empty for any other answer.
pub fn Answer.settled_by(self) -> List<Label> {
  claim every label: Label {
    result.has(label) == (@cites(label, :yes) or @cites(label, :no))
  }

  claim result == @listed_labels(truth => truth is :yes | :no)

  @labels_where(truth => truth.is_definite())
}

// Returns the labels that are still worth asking about, whether missing or conflicting.
pub fn Answer.to_ask(self) -> List<Label> {
  claim result.is_empty() == @truth.is_definite()
  claim every label: Label {
    result.has(label) == (@cites(label, :unknown) or @cites(label, :contradictory))
  }

  claim result == @listed_labels(truth => truth is :unknown | :contradictory)

  @labels_where(truth => not truth.is_definite())
}

// Returns the labels of the unknown facts that are holding the answer up.
pub fn Answer.missing(self) -> List<Label> {
  claim every label: Label { result.has(label) == @cites(label, :unknown) }
  claim result == @listed_labels(truth => truth is :unknown)

  @labels_where(truth => truth == :unknown)
}

// Returns the labels of the contradictory facts that are holding the answer up.
pub fn Answer.conflicting(self) -> List<Label> {
  claim every label: Label { result.has(label) == @cites(label, :contradictory) }
  claim result == @listed_labels(truth => truth is :contradictory)

  @labels_where(truth => truth == :contradictory)
}

fn Answer.labels_where(self, is_wanted: fn(Truth) -> Bool) -> List<Label> {
  claim result == @listed_labels(is_wanted)

  var labels = List<Label>()
  for at, reason in take @reasons_in_order() {
    invariant labels
      == @listing()[..at].filter(done => is_wanted(done.truth)).map(done => done.label)

    if is_wanted(reason.truth) { labels.push(reason.label) }
  }

  labels
}

// Describes the answer in a line, such as "no (adult: no, banned: yes)". A label may hold
// outside text, so a line break or another control character in one is shown as U+FFFD.
pub fn Answer.explain<Label: Key + Copy + Owned + Shown>(self) -> Text {
  if @reasons.is_empty() { return @truth.name }
  reasons = @reasons_in_order().map(reason => "{reason.label}: {reason.truth}")
  printf.replace_control_chars("{@truth} ({reasons.join(", ")})")
}

// What's been reported so far, pooled by label. Every fact starts as unknown. Answers that are
// built from one Facts agree on the truth of each label, unless it was changed between them.
pub type Facts<Label: Key + Copy + Owned> { truths: Map<Label, Truth> }

pub fn Facts.new() -> Facts<Label> {
  claim every label: Label { result.truth_of(label) == :unknown }

  Facts { truths: Map() }
}

// Pools a report with the earlier ones of the same fact.
pub fn Facts.report(edit self, label: Label, truth: Truth) {
  claim @truth_of(label) == (old self).truth_of(label).pool(truth)
  claim every other: Label {
    other == label or @truth_of(other) == (old self).truth_of(other)
  }

  @truths[label] = @truth_of(label).pool(truth)
}

// Replaces all the earlier reports of a fact, as when a dispute has been looked into.
pub fn Facts.resolve(edit self, label: Label, truth: Truth) {
  claim @truth_of(label) == truth
  claim every other: Label {
    other == label or @truth_of(other) == (old self).truth_of(other)
  }

  @truths[label] = truth
}

// Returns the answer that a fact gives now. Later reports don't change that answer.
pub fn Facts.get(self, label: Label) -> Answer<Label> { fact(label, @truth_of(label)) }

pub fn Facts.truth_of(self, label: Label) -> Truth { @truths.get(label) else :unknown }

// The claims above are written in terms of these definitions.

// Whether some source has said yes.
pub spec fn Truth.affirms(self) -> Bool { self is :yes | :contradictory }

// Whether some source has said no.
pub spec fn Truth.denies(self) -> Bool { self is :no | :contradictory }

// Whether the answer gives this fact as a reason.
pub spec fn Answer.cites(self, label: Label, truth: Truth) -> Bool {
  @reasons.has(Fact { label, truth })
}

// The reasons, in the order that they're listed.
pub spec fn Answer.listing(self) -> [Fact<Label>] {
  opaque

  order.log_then_keys(@put_first, @reasons.keys())
}

// Whether this part gives the reason to a whole that came out as `whole`.
pub spec fn Answer.gives(self, reason: Fact<Label>, whole: Truth) -> Bool {
  @truth.to_bool() == whole.to_bool() and @reasons.has(reason)
}

// What this part adds to the listing of a whole that came out as `whole`.
pub spec fn Answer.passed_on(self, whole: Truth) -> [Fact<Label>] {
  if @truth.to_bool() == whole.to_bool() { @listing() } else { [] }
}

pub spec fn all_passed_on<Label: Key + Copy + Owned>(
  parts: [Answer<Label>],
  whole: Truth,
) -> [Fact<Label>] {
  opaque

  parts.flat_map(part => part.passed_on(whole))
}

// The labels in the listing whose truths are wanted, in the same order.
pub spec fn Answer.listed_labels(self, is_wanted: fn(Truth) -> Bool) -> [Label] {
  @listing().filter(reason => is_wanted(reason.truth)).map(reason => reason.label)
}
