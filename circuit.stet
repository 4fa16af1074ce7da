// A rule laid out in a list, so that it can be worked out many times, quickly and in loops.
//
// Labels go by number here. `known` has what's known of each, and none if it's open. Likewise a
// verdict is none if it's held up.

pub type Node =
  | mention(Size)              // A label's number.
  | negation(Size)             // The position of its part.
  | at_least(Int, Size, Size)  // How many are needed, and the range of its parts' positions.

// The whole rule is the first node, and every node comes before its parts.
pub type Circuit { pub readonly nodes: List<Node>, pub readonly label_count: Size }
  claim not @nodes.is_empty()
  claim every at, node in @nodes { node.fits(at, @nodes.size, @label_count) }

pub spec fn Node.fits(self, at: Int, node_count: Int, label_count: Int) -> Bool {
  match self {
    :mention(label) => label < label_count
    :negation(part) => at < part < node_count
    :at_least(_, first, end) => at < first <= end <= node_count
  }
}

pub fn Circuit.new(take nodes: List<Node>, label_count: Size) -> Circuit {
  proved require not nodes.is_empty()
  proved require every at, node in nodes { node.fits(at, nodes.size, label_count) }

  Circuit { nodes, label_count }
}

// Counts a walk's steps, and takes no memory.
// For a user's release: the walks below end because this list can't grow forever.
type Visits = List<()>

// Returns the label of every mention, from left to right.
pub fn Circuit.mentions(self) -> List<Size> {
  claim every label in result { label < @label_count }
  claim every label: Size { result.count_of(label) == @times_mentioned(0, label) }
  claim every label: Size { result.has(label) == (@times_mentioned(0, label) > 0) }

  var found = List<Size>()
  var pending: List<Size> = [0], visits = Visits()
  while pending.pop() is some(at) {
    decreases Size.largest() - visits.size

    // For a user's release (this comment stops pruning):
    // `must not panic` needs this to prove the index of a node.
    invariant every waiting in pending { waiting < @nodes.size }
    invariant every label: Size {
      found.count_of(label) + pending.sum(waiting => @times_mentioned(waiting, label))
        == @times_mentioned(0, label)
    }

    visits.push(())
    match @nodes[at] {
      :mention(label) => found.push(label)
      :negation(part) => pending.push(part)
      :at_least(_, first, end) => for part in reverse first..end {
        // For a user's release (this comment stops pruning):
        // `must not panic` needs this to prove the index of a node.
        invariant every waiting in pending { waiting < @nodes.size }
        invariant every label: Size {
          found.count_of(label) + pending.sum(waiting => @times_mentioned(waiting, label))
            == @times_mentioned(0, label)
              - @times_mentioned(at, label)
              + @times_mentioned_in(part, end, label)
        }

        pending.push(part)
      }
    }
  }

  found
}

// Returns each of these labels once, in order of first appearance.
pub fn Circuit.without_repeats(self, labels: [Size]) -> List<Size> {
  proved require every label in labels { label < @label_count }

  claim every label in result { label < @label_count }
  claim every label: Size { result.has(label) == labels.has(label) }

  var is_seen = List.filled(@label_count, false), found = List<Size>()
  for label in labels {
    if not is_seen[label] { found.push(label) }
    is_seen[label] = true
  }

  found
}

// Returns each label once, in order of first mention.
pub fn Circuit.labels(self) -> List<Size> {
  claim every label in result { label < @label_count }
  claim every label: Size { result.has(label) == (@times_mentioned(0, label) > 0) }

  @without_repeats(@mentions())
}

// Returns the labels that are mentioned more than once.
pub fn Circuit.repeated_labels(self) -> List<Size> {
  claim every label in result { label < @label_count }
  claim every label: Size { result.has(label) == (@times_mentioned(0, label) > 1) }
  claim result.all_distinct(label => label)

  mentions = @mentions()
  var is_seen = List.filled(@label_count, false), repeated = Set<Size>()
  for at, label in mentions {
    invariant every other in 0..@label_count {
      is_seen[other] == (mentions[..at].count_of(other) > 0)
    }

    invariant every other: Size { repeated.has(other) == (mentions[..at].count_of(other) > 1) }

    if is_seen[label] { repeated.add(label) }
    is_seen[label] = true
  }

  repeated.into_list()
}

// Returns the position of each node that has one of these labels under it, from last to first.
pub fn Circuit.nodes_over(self, labels: [Size]) -> List<Size> {
  claim every at in result { at < @nodes.size }
  claim every at in 0..@nodes.size { result.has(at) == @is_over(at, labels) }
  claim is_descending(result)

  var is_found = List.filled(@nodes.size, false), found = List<Size>()
  for at, node in reverse @nodes {
    invariant every done in found { at <= done < @nodes.size }
    invariant every done in at..@nodes.size { is_found[done] == @is_over(done, labels) }

    is_found[at] = match node {
      :mention(label) => labels.has(label)
      :negation(part) => is_found[part]
      :at_least(_, first, end) => is_found[first..end].has(true)
    }

    if is_found[at] { found.push(at) }
  }

  found
}

// Returns what the whole comes to when each part is judged by itself, as the calls on answers do.
pub fn Circuit.plain_verdict(self, known: [Bool?]) -> Bool? {
  require known.size == @label_count

  claim result == @verdict(0, known)

  @verdicts(known)[0]
}

// Returns what each node comes to.
pub fn Circuit.verdicts(self, known: [Bool?]) -> List<Bool?> {
  require known.size == @label_count

  claim result.size == @nodes.size
  claim every at, verdict in result { verdict == @verdict(at, known) }

  var verdicts = List<Bool?>.filled(@nodes.size, none)
  for at in reverse 0..@nodes.size { verdicts[at] = @verdict_by_parts(at, known, verdicts) }

  verdicts
}

// Returns what a node comes to, given the verdicts of the nodes after it.
pub inline fn Circuit.verdict_by_parts(self, at: Size, known: [Bool?], verdicts: [Bool?]) -> Bool? {
  require at < @nodes.size, known.size == @label_count, verdicts.size == @nodes.size

  claim if every part in at + 1..@nodes.size { verdicts[part] == @verdict(part, known) } {
    result == @verdict(at, known)
  } by {
    if @nodes[at] is :at_least(_, first, end) {
      counts_are_tallies(self, first, end, known, verdicts[first..end])
    }
  }

  match @nodes[at] {
    :mention(label) => known[label]
    :negation(part) => verdicts[part].map(holds => not holds)
    :at_least(needed, first, end) => threshold_verdict(needed, verdicts[first..end])
  }
}

fn threshold_verdict(needed: Int, parts: [Bool?]) -> Bool? {
  // Most thresholds are an `or` or an `and`, and those are quicker without counting.
  if parts is [one, other] and needed is 1 | 2 {
    return if one == (needed == 1) or other == (needed == 2) { one } else { other }
  }

  if parts.count(part => part == true) >= needed { return true }
  if parts.count(part => part != false) < needed { false } else { none }
}

// Returns the label of each mention that's passed on to the whole as a reason, from left to right.
pub fn Circuit.cited(self, known: [Bool?]) -> List<Size> {
  require known.size == @label_count

  claim every label in result { label < @label_count }
  claim every label: Size { result.has(label) == @cites(0, known, label) }

  verdicts = @verdicts(known)
  var cited = List<Size>()
  var pending: List<Size> = [0], visits = Visits()
  while pending.pop() is some(at) {
    decreases Size.largest() - visits.size

    // For a user's release (this comment stops pruning):
    // `must not panic` needs this to prove the index of a node.
    invariant every waiting in pending { waiting < @nodes.size }
    invariant every label: Size {
      @cites(0, known, label)
        == (cited.has(label) or any waiting in pending { @cites(waiting, known, label) })
    }

    visits.push(())
    match @nodes[at] {
      :mention(label) => cited.push(label)
      :negation(part) => pending.push(part)
      :at_least(needed, first, end) => if 0 < needed <= end - first {
        spec others = pending
        for part in reverse first..end {
          invariant every waiting: Size {
            pending.has(waiting)
              == (others.has(waiting)
                or (part <= waiting < end and verdicts[waiting] == verdicts[at]))
          }

          if verdicts[part] == verdicts[at] { pending.push(part) }
        }
      }
    }
  }

  cited
}

// Whether a node comes to the same under two sets of verdicts, given whether the nodes after it do.
pub inline fn Circuit.is_same_by_parts(
  self,
  at: Size,
  left: [Bool?],
  right: [Bool?],
  is_same: [Bool],
) -> Bool {
  require at < @nodes.size, left.size == @nodes.size
  require right.size == left.size, is_same.size == left.size

  if left[at] is not none or right[at] is not none { return left[at] == right[at] }
  match @nodes[at] {
    :mention(_) => true
    :negation(part) => is_same[part]
    :at_least(_, first, end) =>
      parts_leave_the_same(left[first..end], right[first..end], is_same[first..end])
  }
}

// It doesn't matter which of a threshold's settled parts are yes, but only how many.
fn parts_leave_the_same(one: [Bool?], other: [Bool?], is_same: [Bool]) -> Bool {
  require other.size == one.size, is_same.size == one.size

  claim result
    == (one.count(part => part == true) == other.count(part => part == true)
      and every at in 0..one.size {
        is_same[at] or (one[at] is not none and other[at] is not none)
      })

  for at in 0..one.size {
    if not is_same[at] and (one[at] is none or other[at] is none) { return false }
  }

  one.count(part => part == true) == other.count(part => part == true)
}

// The claims above are written in terms of these definitions, which are each about the node `at`.

pub spec fn Circuit.times_mentioned(self, at: Int, label: Int) -> Int {
  decreases (@nodes.size - at, 0)

  claim result >= 0

  if not 0 <= at < @nodes.size { return 0 }
  match @nodes[at] {
    :mention(own) => Int(own == label)
    :negation(part) => @times_mentioned(part, label)
    :at_least(_, first, end) => @times_mentioned_in(first, end, label)
  }
}

pub spec fn Circuit.times_mentioned_in(self, first: Int, end: Int, label: Int) -> Int {
  decreases (@nodes.size - first, 1)

  claim result >= 0

  if not 0 <= first < end <= @nodes.size { return 0 }
  @times_mentioned(first, label) + @times_mentioned_in(first + 1, end, label)
}

// Whether the node mentions one of these labels.
pub spec fn Circuit.is_over(self, at: Int, labels: [Size]) -> Bool {
  decreases @nodes.size - at

  if not 0 <= at < @nodes.size { return false }
  match @nodes[at] {
    :mention(label) => labels.has(label)
    :negation(part) => @is_over(part, labels)
    :at_least(_, first, end) => any part in first..end { @is_over(part, labels) }
  }
}

pub spec fn is_descending(positions: [Size]) -> Bool {
  every later in 0..positions.size {
    every earlier in 0..later { positions[earlier] > positions[later] }
  }
}

// What the node comes to when each part is judged by itself.
pub spec fn Circuit.verdict(self, at: Int, known: [Bool?]) -> Bool? {
  decreases (@nodes.size - at, 0)

  if not 0 <= at < @nodes.size { return none }
  match @nodes[at] {
    :mention(label) => if label < known.size { known[label] } else { none }
    :negation(part) => if @verdict(part, known) is some(holds) { not holds } else { none }
    :at_least(needed, first, end) => {
      if @tally(first, end, known, true) >= needed { return true }
      if end - first - @tally(first, end, known, false) < needed { false } else { none }
    }
  }
}

// How many of the nodes in `first..end` have this verdict.
pub spec fn Circuit.tally(self, first: Int, end: Int, known: [Bool?], holds: Bool) -> Int {
  decreases (@nodes.size - first, 1)

  if not 0 <= first < end <= @nodes.size { return 0 }
  Int(@verdict(first, known) == holds) + @tally(first + 1, end, known, holds)
}

// Whether the node gives this label as a reason.
pub spec fn Circuit.cites(self, at: Int, known: [Bool?], label: Int) -> Bool {
  decreases @nodes.size - at

  if not 0 <= at < @nodes.size { return false }
  match @nodes[at] {
    :mention(own) => own == label
    :negation(part) => @cites(part, known, label)
    :at_least(needed, first, end) => 0 < needed <= end - first and any part in first..end {
      @verdict(part, known) == @verdict(at, known) and @cites(part, known, label)
    }
  }
}

// Whether the node has the same verdict under both, and if it's open, the same left to decide.
pub spec fn Circuit.is_alike(self, at: Int, one: [Bool?], other: [Bool?]) -> Bool {
  decreases @nodes.size - at

  if not 0 <= at < @nodes.size { return true }
  if @verdict(at, one) is not none or @verdict(at, other) is not none {
    return @verdict(at, one) == @verdict(at, other)
  }

  match @nodes[at] {
    :mention(_) => true
    :negation(part) => @is_alike(part, one, other)
    :at_least(_, first, end) => @tally(first, end, one, true) == @tally(first, end, other, true)
      and every part in first..end {
        @is_alike(part, one, other)
          or (@verdict(part, one) is not none and @verdict(part, other) is not none)
      }
  }
}

pub proof fn counts_are_tallies(
  circuit: Circuit,
  first: Int,
  end: Int,
  known: [Bool?],
  parts: [Bool?],
) {
  require 0 <= first <= end <= circuit.nodes.size, parts.size == end - first
  require every at, part in parts { part == circuit.verdict(first + at, known) }

  decreases parts.size

  claim parts.count(part => part == true) == circuit.tally(first, end, known, true)
  claim parts.count(part => part != false) == parts.size - circuit.tally(first, end, known, false)

  if first < end {
    counts_are_tallies(circuit, first + 1, end, known, parts[1..])
  }
}
