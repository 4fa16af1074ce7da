// A formula laid out in a list, so that it can be worked out many times, quickly and in loops.
//
// Labels go by number here. `known` has what's known of each label, and `verdicts` of each node.
// In both, none means that it's open.
import ./formula { Formula }

type Node =
  | mention(Size)              // A label's number.
  | negation(Size)             // The position of its part.
  | at_least(Int, Size, Size)  // How many are needed, and the range of its parts' positions.

// The whole formula is the first node, and every node comes before its parts.
pub type Layout<Label: Key + Copy + Owned> { pub readonly labels: Set<Label>, nodes: List<Node> }

pub fn Layout.of(whole: Formula<Label>) -> Layout<Label> {
  var labels = Set<Label>(), nodes = List<Node>()
  var formulas: List<Formula<Label>> = [whole]
  while nodes.size < formulas.size {
    formula = copy formulas[nodes.size]
    match formula {
      :mention(label) => {
        labels.add(label)
        nodes.push(:mention(labels.position(label) else panic("the label was just added")))
      }
      :negation(part) => {
        nodes.push(:negation(formulas.size))
        formulas.push(part.value)
      }
      :at_least(needed, parts) => {
        nodes.push(:at_least(needed, formulas.size, formulas.size + parts.size))
        formulas.extend(parts.value)
      }
    }
  }

  Layout { labels, nodes }
}

pub fn Layout.label(self, number: Size) -> Label { @labels.key_at(number) }

pub fn Layout.number(self, label: Label) -> Size {
  @labels.position(label) else panic("the formula mentions the label")
}

pub fn Layout.labels_where(self, is_wanted: [Bool]) -> Set<Label> {
  var wanted = Set<Label>()
  for number in 0..@labels.size {
    if is_wanted[number] { wanted.add(@label(number)) }
  }

  wanted
}

// Works out each node from its own parts alone, as the calls on answers do.
pub fn Layout.verdicts(self, known: [Bool?]) -> List<Bool?> {
  var verdicts = List<Bool?>.filled(@nodes.size, none)
  for at, node in reverse @nodes {
    verdicts[at] = match node {
      :mention(label) => known[label]
      :negation(part) => verdicts[part].map(holds => not holds)
      :at_least(needed, first, end) => threshold_verdict(needed, verdicts[first..end])
    }
  }

  verdicts
}

fn threshold_verdict(needed: Int, parts: [Bool?]) -> Bool? {
  if parts.count(part => part == true) >= needed { return true }
  if parts.count(part => part != false) < needed { false } else { none }
}

// Returns the label of each mention that's passed on to the whole as a reason, from left to right.
pub fn Layout.cited(self, verdicts: [Bool?]) -> List<Size> {
  var cited = List<Size>()
  var pending: List<Size> = [0]
  while pending.pop() is some(at) {
    match @nodes[at] {
      :mention(label) => cited.push(label)
      :negation(part) => pending.push(part)
      :at_least(needed, first, end) => if 0 < needed <= end - first {
        for part in reverse first..end {
          if verdicts[part] == verdicts[at] { pending.push(part) }
        }
      }
    }
  }

  cited
}

// Whether two sets of verdicts come to the same, however the labels that they leave open are
// filled. They have to leave the same labels open, and none that's mentioned twice. Then each open
// part can go either way whatever the others do, so any difference in what's left to decide can
// show.
pub fn Layout.leaves_the_same(self, one: [Bool?], other: [Bool?]) -> Bool {
  var is_same = List.filled(@nodes.size, false)
  for at, node in reverse @nodes {
    is_same[at] = if one[at] is not none or other[at] is not none {
      one[at] == other[at]
    } else {
      match node {
        :mention(_) => true
        :negation(part) => is_same[part]
        :at_least(_, first, end) =>
          parts_leave_the_same(one[first..end], other[first..end], is_same[first..end])
      }
    }
  }

  is_same[0]
}

// It doesn't matter which of a threshold's settled parts are yes, but only how many.
fn parts_leave_the_same(one: [Bool?], other: [Bool?], is_same: [Bool]) -> Bool {
  for at in 0..one.size {
    if not is_same[at] and (one[at] is none or other[at] is none) { return false }
  }

  one.count(part => part == true) == other.count(part => part == true)
}
