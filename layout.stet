// Lays a Formula out as a Circuit.
import ./circuit { Circuit, Node }
import ./formula { Formula }

// A circuit, and the label that each of its numbers stands for.
pub type Layout<Label: Key + Copy + Owned> {
  pub readonly circuit: Circuit,
  pub readonly labels: List<Label>,
}
  claim @labels.size == @circuit.label_count
  claim @labels.all_distinct(label => label)

pub fn Layout.of(whole: Formula<Label>) -> Layout<Label> {
  var labels = Set<Label>(), nodes = List<Node>()
  var formulas: List<Formula<Label>> = [whole]
  while nodes.size < formulas.size {
    invariant every at, node in nodes { node.fits(at, formulas.size, labels.size) }

    formula = copy formulas[nodes.size]
    match formula {
      :mention(label) => {
        labels.add(label)
        nodes.push(:mention(labels.position(label) else panic("the label was just added")))
      }
      :negation(part) => {
        nodes.push(:negation(formulas.size))
        formulas.push(part.value)
      }
      :at_least(needed, parts) => {
        nodes.push(:at_least(needed, formulas.size, formulas.size + parts.size))
        formulas.extend(parts.value)
      }
    }
  }

  Layout { circuit: Circuit(nodes, labels.size), labels: labels.into_list() }
}

pub fn Layout.labels_of(self, numbers: [Size]) -> List<Label> {
  proved require every number in numbers { number < @labels.size }

  numbers.map(number => copy @labels[number])
}
