// Lays a Formula out as a Circuit.
import ./circuit { Circuit, Node }
import ./formula { Formula }

// A circuit, and the label that each of its numbers stands for.
pub type Layout<Label: Key + Copy + Owned> {
  pub readonly circuit: Circuit,
  pub readonly labels: List<Label>,
} where labels.size == circuit.label_count
  // The key is wrapped, since a user's release can't prove this of a key that's just ().
  claim @labels.all_distinct(label => some(label))

pub fn Layout.of(whole: Formula<Label>) -> Layout<Label> {
  var labels = Set<Label>(), nodes = List<Node>()
  var formulas: List<Formula<Label>> = [whole]
  while nodes.size < formulas.size {
    decreases Size.largest() - nodes.size  // A list can't grow forever.
    invariant every at, node in nodes { node.fits(at, formulas.size, labels.size) }

    formula = copy formulas[nodes.size]
    match formula {
      :mention(label) => {
        number = labels.position(label) else labels.size  // A new label gets the next number.
        labels.add(label)
        nodes.push(:mention(number))
      }
      :negation(part) => {
        nodes.push(:negation(formulas.size))
        formulas.push(part.value)
      }
      :at_least(needed, parts) => {
        nodes.push(:at_least(needed, formulas.size, formulas.size + parts.size))
        formulas.extend(parts.value)
      }
    }
  }

  // A user's release needs this step if their label has () in it.
  prove labels.keys().all_distinct(label => some(label))
  Layout { circuit: Circuit(nodes, labels.size), labels: labels.into_list() }
}

pub fn Layout.labels_of(self, numbers: [Size]) -> List<Label> {
  require every number in numbers { number < @labels.size }

  numbers.map(number => copy @labels[number])
}
