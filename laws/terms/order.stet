// What "in the order of the parts" means.

// `listed`, followed by each item of `more` that it doesn't have yet.
pub spec fn followed_by<T: Equal + Exact>(listed: [T], more: [T]) -> [T] {
  opaque

  claim result.size >= listed.size
  claim every item in result { listed.has(item) or more.has(item) }
  claim every item in listed { result.has(item) }
  claim every item in more { result.has(item) }
  claim if listed.all_distinct(item => item) { result.all_distinct(item => item) }

  last = more.last() else return listed
  before = followed_by(listed, more[..more.size - 1])
  if before.has(last) { before } else { before + [last] }
}

// The order of an answer's reasons, given its log and its Set's keys.
pub spec fn log_then_keys<T: Equal + Exact>(log: [T], keys: [T]) -> [T] {
  followed_by(followed_by([], log.reversed()), keys)
}
