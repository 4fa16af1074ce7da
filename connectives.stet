// The connectives, quantifiers and thresholds, which combine answers.
part of truth

// Swaps yes and no. The reasons stay as they were given.
pub fn Answer.not(take self) -> Answer<Label> {
  claim result.truth == (old @truth).opposite() and identical(result.reasons, old @reasons)
  claim result.listing() == (old self).listing()

  Answer { ..self, truth: @truth.opposite() }
}

// The same as `all` of the two. A long chain takes linear time however it's nested.
pub fn Answer.and(take self, take other: Answer<Label>) -> Answer<Label> {
  claim result.truth == both(old @truth, old other.truth)
  claim every reason: Fact<Label> {
    result.reasons.has(reason)
      == ((old self).gives(reason, result.truth) or (old other).gives(reason, result.truth))
  }

  claim result.listing()
    == followed_by((old self).passed_on(result.truth), (old other).passed_on(result.truth))

  proof merging_keeps_the_order(self, other)
  if @truth.accounts_for(other.truth) { return @merged_with(other) }

  // The sides disagree, so only one passes its reasons on.
  if @truth == both(@truth, other.truth) { self } else { other }
}

// The same as `any` of the two.
pub fn Answer.or(take self, take other: Answer<Label>) -> Answer<Label> {
  claim result == any([old self, old other])
  claim result.listing()
    == followed_by((old self).passed_on(result.truth), (old other).passed_on(result.truth))

  @not().and(other.not()).not()
}

// Yes if at least `needed` of the parts are yes, and no if too many are no for that ever to happen.
// Otherwise it's held up by the parts that aren't definite, and is contradictory if one of them is.
pub fn at_least<Label: Key + Copy + Owned>(
  needed: Int,
  take parts: List<Answer<Label>>,
) -> Answer<Label> {
  claim (result.truth == :yes) == (parts.count(part => part.truth == :yes) >= needed)
  claim (result.truth == :no) == (parts.count(part => part.truth != :no) < needed)
  claim result.truth.is_definite()
    or (result.truth == :contradictory) == any part in parts { part.truth == :contradictory }

  claim every reason: Fact<Label> {
    result.reasons.has(reason)
      == (0 < needed <= parts.size and any part in parts {
        part.truth.accounts_for(result.truth) and part.reasons.has(reason)
      })
  }

  claim if 0 < needed <= parts.size {
    result.listing() == followed_by([], all_passed_on(parts, result.truth))
  }

  truth = threshold_truth(needed, parts)

  // Outside this range the parts make no difference, so they aren't reasons.
  if 0 < needed <= parts.size {
    join_agreeing(parts, truth)
  } else {
    Answer<Label>.without_reasons(needed <= 0)
  }
}

// Yes if every part is yes, as when there are none, and no if some part is no.
pub fn all<Label: Key + Copy + Owned>(take parts: List<Answer<Label>>) -> Answer<Label> {
  claim (result.truth == :yes) == every part in parts { part.truth == :yes }
  claim (result.truth == :no) == any part in parts { part.truth == :no }
  claim result.listing() == followed_by([], all_passed_on(parts, result.truth))

  at_least(parts.size, parts)
}

// Yes if some part is yes, and no if every part is no, as when there are none.
pub fn any<Label: Key + Copy + Owned>(take parts: List<Answer<Label>>) -> Answer<Label> {
  claim (result.truth == :yes) == any part in parts { part.truth == :yes }
  claim (result.truth == :no) == every part in parts { part.truth == :no }
  claim result.listing() == followed_by([], all_passed_on(parts, result.truth))

  at_least(1, parts)
}

// Belnap's logic makes unknown and contradictory come to no. Here a fact that's in dispute can't
// settle anything, so they come to contradictory.
table both(left: Truth, right: Truth) -> Truth {
  :no            | _              => :no
  _              | :no            => :no
  :contradictory | _              => :contradictory
  _              | :contradictory => :contradictory
  :yes           | :yes           => :yes
  _              | _              => :unknown
}

fn threshold_truth<Label: Key + Copy + Owned>(needed: Int, parts: [Answer<Label>]) -> Truth {
  if parts.count(part => part.truth == :yes) >= needed { return :yes }
  if parts.count(part => part.truth != :no) < needed { return :no }
  if parts.any(part => part.truth == :contradictory) { :contradictory } else { :unknown }
}

// Joins the parts that account for `whole`. `and` drops none of those, and its truth comes to
// `whole`, since they're all yes, all no or all held up.
fn join_agreeing<Label: Key + Copy + Owned>(
  take parts: List<Answer<Label>>,
  whole: Truth,
) -> Answer<Label> {
  // For a user's release: this is a condition of the claims, and not a `proved require`.
  spec hides_no_dispute = whole != :unknown
    or every part in old parts { part.truth != :contradictory }

  claim if hides_no_dispute and any part in parts { part.truth == whole } { result.truth == whole }

  claim every reason: Fact<Label> {
    result.reasons.has(reason) == any part in parts { part.gives(reason, whole) }
  }

  claim result.listing() == followed_by([], all_passed_on(parts, whole))

  var joined = Answer<Label>.without_reasons(true)
  for at, part in take parts {
    spec done = (old parts)[..at]

    invariant joined.truth.accounts_for(whole)
      or (joined.truth == :yes and joined.reasons.is_empty())
    invariant if hides_no_dispute and any earlier in done { earlier.truth == whole } {
      joined.truth == whole
    }

    invariant if hides_no_dispute and whole == :unknown { joined.truth != :contradictory }
    invariant every reason: Fact<Label> {
      joined.reasons.has(reason) == any earlier in done { earlier.gives(reason, whole) }
    }

    invariant joined.listing() == followed_by([], all_passed_on(done, whole))

    // Without this step, the last invariant takes a long search.
    prove all_passed_on((old parts)[..at + 1], whole)
      == all_passed_on(done, whole) + part.passed_on(whole)
    proof listing_order.in_two_steps([], all_passed_on(done, whole), part.passed_on(whole))
    if part.truth.accounts_for(whole) { joined = joined.and(part) }
  }

  joined
}

// Whether a part with this truth passes its reasons on to a whole that came out as `whole`.
fn Truth.accounts_for(self, whole: Truth) -> Bool {
  claim result == (@to_bool() == whole.to_bool())

  if whole.is_definite() { self == whole } else { not @is_definite() }
}

// The claims above are written in terms of these definitions.

// Whether this part gives the reason to a whole that came out as `whole`.
pub spec fn Answer.gives(self, reason: Fact<Label>, whole: Truth) -> Bool {
  @truth.to_bool() == whole.to_bool() and @reasons.has(reason)
}

// What this part adds to the listing of a whole that came out as `whole`.
pub spec fn Answer.passed_on(self, whole: Truth) -> [Fact<Label>] {
  if @truth.to_bool() == whole.to_bool() { @listing() } else { [] }
}

pub spec fn all_passed_on<Label: Key + Copy + Owned>(
  parts: [Answer<Label>],
  whole: Truth,
) -> [Fact<Label>] {
  opaque

  parts.flat_map(part => part.passed_on(whole))
}
