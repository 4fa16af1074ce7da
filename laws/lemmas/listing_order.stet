// Why the log in reason_order.stet keeps reasons in the order of the parts.
import ../terms/order { followed_by, log_then_keys }

pub proof fn one_more<T: Equal + Exact>(listed: [T], more: [T], at: Int) {
  spec before = followed_by(listed, more[..at])

  require 0 <= at < more.size

  claim followed_by(listed, more[..at + 1])
    == if before.has(more[at]) { before } else { before + [more[at]] }
}

pub proof fn keys_are_members<T: Key + Copy>(set: Set<T>) {
  claim every item: T { set.has(item) == set.keys().has(item) } by {
    // For a user's release (this comment stops pruning):
    // without this step, it's a long search if the label has () in it.
    if set.position(item) is some(at) { prove set.keys()[at] == item }
  }
}

pub proof fn in_two_steps<T: Equal + Exact>(listed: [T], first: [T], second: [T]) {
  claim followed_by(listed, first + second) == followed_by(followed_by(listed, first), second)

  if not second.is_empty() { in_two_steps(listed, first, second[..second.size - 1]) }
}

proof fn regroup<T: Equal + Exact>(listed: [T], first: [T], second: [T]) {
  claim followed_by(listed, followed_by(first, second))
    == followed_by(followed_by(listed, first), second)

  if not second.is_empty() { regroup(listed, first, second[..second.size - 1]) }
}

proof fn repeats_add_nothing<T: Equal + Exact>(listed: [T], more: [T]) {
  require every item in more { listed.has(item) }

  claim followed_by(listed, more) == listed

  if not more.is_empty() { repeats_add_nothing(listed, more[..more.size - 1]) }
}

pub proof fn distinct_items_are_kept<T: Equal + Exact>(items: [T]) {
  require items.all_distinct(item => item)

  claim followed_by([], items) == items

  if not items.is_empty() { distinct_items_are_kept(items[..items.size - 1]) }
}

// To add an answer's reasons in order, it's enough to add its log and then its keys.
pub proof fn adding_in_turn<T: Equal + Exact>(listed: [T], log: [T], keys: [T]) {
  claim followed_by(followed_by(listed, log.reversed()), keys)
    == followed_by(listed, log_then_keys(log, keys))

  regroup(listed, [], log.reversed())
}

// The log only changes the order.
pub proof fn members_are_kept<T: Key + Copy>(listed: [T], log: [T], keys: [T]) {
  require every item in log { keys.has(item) }

  claim every item: T {
    followed_by(followed_by(listed, log.reversed()), keys).has(item)
      == (listed.has(item) or keys.has(item))
  }
}

// What's added to the keys is listed last.
pub proof fn putting_last<T: Equal + Exact>(log: [T], keys: [T], more: [T]) {
  claim log_then_keys(log, followed_by(keys, more)) == followed_by(log_then_keys(log, keys), more)
}

// What's added to the log as well is listed first.
pub proof fn putting_first<T: Equal + Exact>(log: [T], keys: [T], more: [T]) {
  require more.all_distinct(item => item)

  claim log_then_keys(log + more.reversed(), followed_by(keys, more))
    == followed_by(more, log_then_keys(log, keys))

  spec front = followed_by(more, log.reversed())
  prove (log + more.reversed()).reversed() == more + log.reversed()
  in_two_steps([], more, log.reversed())
  distinct_items_are_kept(more)
  regroup(front, keys, more)
  repeats_add_nothing(followed_by(front, keys), more)
  adding_in_turn(more, log, keys)
}
