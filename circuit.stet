// A rule laid out in a list, so that it can be worked out many times, quickly and in loops.
//
// Labels go by number here. `known` has what's known of each label, and `verdicts` of each node. In
// both, none means that it's open.

pub type Node =
  | mention(Size)              // A label's number.
  | negation(Size)             // The position of its part.
  | at_least(Int, Size, Size)  // How many are needed, and the range of its parts' positions.

// The whole rule is the first node, and every node comes before its parts.
pub type Circuit { pub readonly nodes: List<Node>, pub readonly label_count: Size }
  claim not @nodes.is_empty()
  claim every at, node in @nodes { node.fits(at, @nodes.size, @label_count) }

pub spec fn Node.fits(self, at: Int, node_count: Int, label_count: Int) -> Bool {
  match self {
    :mention(label) => label < label_count
    :negation(part) => at < part < node_count
    :at_least(_, first, end) => at < first <= end <= node_count
  }
}

pub fn Circuit.new(take nodes: List<Node>, label_count: Size) -> Circuit {
  proved require not nodes.is_empty()
  proved require every at, node in nodes { node.fits(at, nodes.size, label_count) }

  Circuit { nodes, label_count }
}

// Returns the label of every mention, from left to right.
pub fn Circuit.mentions(self) -> List<Size> {
  claim every label in result { label < @label_count }

  var found = List<Size>()
  var pending: List<Size> = [0]
  while pending.pop() is some(at) {
    invariant every waiting in pending { waiting < @nodes.size }

    match @nodes[at] {
      :mention(label) => found.push(label)
      :negation(part) => pending.push(part)
      :at_least(_, first, end) => for part in reverse first..end { pending.push(part) }
    }
  }

  found
}

// Returns the labels that are mentioned more than once.
pub fn Circuit.repeated_labels(self) -> List<Size> {
  claim every label in result { label < @label_count }

  var is_seen = List.filled(@label_count, false), repeated = Set<Size>()
  for label in @mentions() {
    if is_seen[label] { repeated.add(label) }
    is_seen[label] = true
  }

  repeated.into_list()
}

// Works out each node from its own parts alone, as the calls on answers do.
pub fn Circuit.verdicts(self, known: [Bool?]) -> List<Bool?> {
  require known.size == @label_count

  claim result.size == @nodes.size

  var verdicts = List<Bool?>.filled(@nodes.size, none)
  for at, node in reverse @nodes {
    verdicts[at] = match node {
      :mention(label) => known[label]
      :negation(part) => verdicts[part].map(holds => not holds)
      :at_least(needed, first, end) => threshold_verdict(needed, verdicts[first..end])
    }
  }

  verdicts
}

fn threshold_verdict(needed: Int, parts: [Bool?]) -> Bool? {
  if parts.count(part => part == true) >= needed { return true }
  if parts.count(part => part != false) < needed { false } else { none }
}

// Returns the label of each mention that's passed on to the whole as a reason, from left to right.
pub fn Circuit.cited(self, verdicts: [Bool?]) -> List<Size> {
  require verdicts.size == @nodes.size

  claim every label in result { label < @label_count }

  var cited = List<Size>()
  var pending: List<Size> = [0]
  while pending.pop() is some(at) {
    invariant every waiting in pending { waiting < @nodes.size }

    match @nodes[at] {
      :mention(label) => cited.push(label)
      :negation(part) => pending.push(part)
      :at_least(needed, first, end) => if 0 < needed <= end - first {
        for part in reverse first..end {
          if verdicts[part] == verdicts[at] { pending.push(part) }
        }
      }
    }
  }

  cited
}

// Whether two sets of verdicts come to the same, however the labels that they leave open are
// filled. They have to leave the same labels open, and none that's mentioned twice. Then each open
// part can go either way whatever the others do, so any difference in what's left to decide can
// show.
pub fn Circuit.leaves_the_same(self, one: [Bool?], other: [Bool?]) -> Bool {
  require one.size == @nodes.size, other.size == @nodes.size

  var is_same = List.filled(@nodes.size, false)
  for at, node in reverse @nodes {
    is_same[at] = if one[at] is not none or other[at] is not none {
      one[at] == other[at]
    } else {
      match node {
        :mention(_) => true
        :negation(part) => is_same[part]
        :at_least(_, first, end) =>
          parts_leave_the_same(one[first..end], other[first..end], is_same[first..end])
      }
    }
  }

  is_same[0]
}

// It doesn't matter which of a threshold's settled parts are yes, but only how many.
fn parts_leave_the_same(one: [Bool?], other: [Bool?], is_same: [Bool]) -> Bool {
  require other.size == one.size, is_same.size == one.size

  for at in 0..one.size {
    if not is_same[at] and (one[at] is none or other[at] is none) { return false }
  }

  one.count(part => part == true) == other.count(part => part == true)
}
