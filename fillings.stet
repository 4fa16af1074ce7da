// Judges a formula as a whole, by trying every way to fill its open repeated labels. That leaves no
// open label that's mentioned twice, and then it's exact to judge each part by itself.
import ./layout { Layout }

// Each repeated label doubles the work.
pub const max_repeated_labels = 12

// Filling number n makes `labels[at]` yes if n has bit `at`, and no otherwise.
pub type Fillings { known: List<Bool?>, labels: List<Size> }

pub fn Fillings.of<Label: Key + Copy + Owned>(
  layout: Layout<Label>,
  take known: List<Bool?>,
  repeated: Set<Label>,
) -> Fillings {
  var labels = List<Size>()
  for label, verdict in known {
    if verdict is none and repeated.has(layout.label(label)) { labels.push(label) }
  }

  Fillings { known, labels }
}

fn Fillings.count(self) -> Int { 1 << @labels.size }

// Returns what's known of each label under one filling.
fn Fillings.filled(self, number: Int) -> List<Bool?> {
  var filled = @known
  for at, label in @labels { filled[label] = (number >> at) & 1 == 1 }
  filled
}

// Returns the yes or the no that every filling gives, if there is one.
pub fn Fillings.agreed<Label: Key + Copy + Owned>(self, layout: Layout<Label>) -> Bool? {
  first = try layout.verdicts(@filled(0))[0]
  for number in 1..@count() {
    if layout.verdicts(@filled(number))[0] != first { return none }
  }

  first
}

// Returns the known labels that are cited under some filling.
pub fn Fillings.reasons<Label: Key + Copy + Owned>(self, layout: Layout<Label>) -> Set<Label> {
  var is_reason = List.filled(@known.size, false)
  for number in 0..@count() {
    for label in layout.cited(layout.verdicts(@filled(number))) {
      if @known[label] is not none { is_reason[label] = true }
    }
  }

  layout.labels_where(is_reason)
}

// Returns the open labels that can matter: under some filling of the rest, they flip the result.
pub fn Fillings.worth_asking<Label: Key + Copy + Owned>(self, layout: Layout<Label>) -> Set<Label> {
  var can_matter = List.filled(@known.size, false)
  for number in 0..@count() {
    filled = @filled(number)
    verdicts = layout.verdicts(filled)

    // A label that's mentioned once can matter if it holds up what this filling leaves.
    if verdicts[0] is none {
      for label in layout.cited(verdicts) { can_matter[label] = true }
    }

    // A repeated label can matter if its no leaves something else to decide than its yes does.
    for label in @labels {
      if can_matter[label] or filled[label] == false { continue }
      var flipped = copy filled
      flipped[label] = false
      can_matter[label] = not layout.leaves_the_same(verdicts, layout.verdicts(flipped))
    }
  }

  layout.labels_where(can_matter)
}
