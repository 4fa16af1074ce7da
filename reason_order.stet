// Keeps an answer's reasons in the order of the parts that passed them on.
//
// To merge two answers, the smaller one's reasons are added to the larger one's Set. That's what
// keeps a long chain of calls linear. But a Set only grows at its end, which is the wrong place
// when the smaller answer is on the left. So those reasons are also pushed onto a log, `put_first`,
// last one first. An answer's order is then its log read backward, followed by the rest of its Set.
//
// If x is put in front of a large answer whose reasons are a, b, …, and then a in front of that:
//
//   reasons     put_first   order
//   a b …                   a b …
//   a b … x     x           x a b …
//   a b … x     x a         a x b …
//
// If the right answer is small too, or its log has grown too long, it's copied onto the left one
// instead. Other code gets the order from `reasons_in_order`, and other claims from `listing`.
part of truth

// Returns the reasons in the order of the parts that passed them on, which `reasons` may not keep.
pub fn Answer.reasons_in_order(self) -> List<Fact<Label>> {
  claim every reason: Fact<Label> { result.has(reason) == @reasons.has(reason) }
  claim result.size == @reasons.size
  claim result == @listing() and result.all_distinct(reason => reason)

  proof listing_order.distinct_items_are_kept(@reasons.keys())
  proof listing_order.adding_in_turn([], @put_first, @reasons.keys())
  if @put_first.is_empty() { return @reasons.keys() }
  var listed = Set<Fact<Label>>()
  @add_reasons_to(edit listed)
  listed.into_list()
}

// Returns an answer with this one's reasons and then the other's. Both are yes, both are no, or
// both are held up.
// For a user's release: this builds the Answer, so that `and`, whose proof is long, doesn't.
fn Answer.merged_with(take self, take other: Answer<Label>) -> Answer<Label> {
  require @truth.accounts_for(other.truth)

  truth = both(@truth, other.truth)
  if other.is_worth_reusing(@reasons.size) {
    var reasons = other.reasons, put_first = other.put_first
    @add_reasons_to(edit reasons)
    put_first.append(@reasons_in_order().reversed())
    return Answer { truth, reasons, put_first }
  }

  var reasons = @reasons
  other.add_reasons_to(edit reasons)
  Answer { truth, reasons, put_first: @put_first }
}

// Copying this many reasons costs about as much as keeping a log.
const few_reasons = 32

// Whether to put `added` reasons in front of this answer's, and not copy them. Repeats can make a
// log outgrow its Set, and then one copy drops it.
fn Answer.is_worth_reusing(self, added: Size) -> Bool {
  @reasons.size > max(added, few_reasons) and @put_first.size + added <= 2 * @reasons.size
}

// Adds the reasons that `listed` lacks, in order.
fn Answer.add_reasons_to(self, edit listed: Set<Fact<Label>>) {
  claim every reason: Fact<Label> {
    listed.has(reason) == ((old listed).has(reason) or @reasons.has(reason))
  }

  claim listed.keys() == followed_by((old listed).keys(), @listing())
  claim listed.size >= (old listed).size

  // For a user's release (this comment stops pruning):
  // what's known of the old Set's members also holds of its keys.
  proof listing_order.keys_are_members(listed)

  proof listing_order.keys_are_members(@reasons)
  proof listing_order.adding_in_turn(listed.keys(), @put_first, @reasons.keys())

  // For a user's release (this comment stops pruning):
  // this restates Answer's claim in terms of keys, for the lemma below.
  prove every reason in @put_first { @reasons.keys().has(reason) }
  proof listing_order.members_are_kept(listed.keys(), @put_first, @reasons.keys())
  add_in_reverse(edit listed, @put_first)
  add_in_order(edit listed, @reasons)

  // For a user's release (this comment stops pruning):
  // what's known of the new keys also holds of the Set's members.
  proof listing_order.keys_are_members(listed)
}

// Adds the reasons that `listed` lacks, from last to first.
fn add_in_reverse<Label: Key + Copy + Owned>(edit listed: Set<Fact<Label>>, more: [Fact<Label>]) {
  claim listed.keys() == followed_by((old listed).keys(), more.reversed())

  for at in 0..more.size {
    // For a user's release (this comment stops pruning):
    // stating this invariant spares a search for it.
    invariant listed.keys() == followed_by((old listed).keys(), more.reversed()[..at])

    // For a user's release (this comment stops pruning):
    // this shows that `add_last` keeps the invariant.
    proof listing_order.one_more((old listed).keys(), more.reversed(), at)
    add_last(edit listed, more[more.size - 1 - at])
  }
}

// The same as Set.add_all, whose claims don't give the order of the keys that it adds.
fn add_in_order<Label: Key + Copy + Owned>(edit listed: Set<Fact<Label>>, more: Set<Fact<Label>>) {
  claim listed.keys() == followed_by((old listed).keys(), more.keys())
  claim every reason: Fact<Label> {
    listed.has(reason) == ((old listed).has(reason) or more.has(reason))
  } by {
    // For a user's release (this comment stops pruning):
    // this ties the old Set to its keys, as a label such as () needs.
    listing_order.keys_are_members(old listed)

    // For a user's release (this comment stops pruning):
    // this ties the Set that's added to its keys.
    listing_order.keys_are_members(more)

    // For a user's release (this comment stops pruning):
    // this ties the new Set to its keys.
    listing_order.keys_are_members(listed)
  }

  for at in 0..more.size {
    // For a user's release (this comment stops pruning):
    // stating this invariant spares a search for it.
    invariant listed.keys() == followed_by((old listed).keys(), more.keys()[..at])

    // For a user's release (this comment stops pruning):
    // this shows that `add_last` keeps the invariant.
    proof listing_order.one_more((old listed).keys(), more.keys(), at)
    add_last(edit listed, more.key_at(at))
  }
}

// For a user's release: this is Set.add, with a claim that spares the loops above a long search.
fn add_last<Label: Key + Copy + Owned>(edit listed: Set<Fact<Label>>, reason: Fact<Label>) {
  spec before = (old listed).keys()

  claim listed.keys() == if before.has(reason) { before } else { before + [reason] }

  listed.add(reason)
}

// The reasons, in the order that they're listed.
pub spec fn Answer.listing(self) -> [Fact<Label>] {
  opaque

  order.log_then_keys(@put_first, @reasons.keys())
}

// Whichever Set `merged_with` adds to, the left side's reasons are listed before the right side's.
proof fn merging_keeps_the_order<Label: Key + Copy + Owned>(
  left: Answer<Label>,
  right: Answer<Label>,
) {
  spec in_order = followed_by(left.listing(), right.listing())

  claim followed_by([], right.listing()) == right.listing()
  claim in_order
    == order.log_then_keys(left.put_first, followed_by(left.reasons.keys(), right.listing()))
  claim in_order == order.log_then_keys(
    right.put_first + left.listing().reversed(),
    followed_by(right.reasons.keys(), left.listing()),
  )

  listing_order.distinct_items_are_kept(right.listing())

  // The left side's reasons are added to the right side's Set, and logged.
  listing_order.putting_first(right.put_first, right.reasons.keys(), left.listing())

  // Or the right side's are added to the left side's Set.
  listing_order.putting_last(left.put_first, left.reasons.keys(), right.listing())
}
