// Lays a Formula out as a Circuit.
import ./circuit { Circuit, Node }
import ./formula { Formula }

// A circuit, and the label that each of its numbers stands for.
pub type Layout<Label: Key + Copy + Owned> {
  pub readonly circuit: Circuit,
  pub readonly labels: List<Label>,
} where labels.size == circuit.label_count
  // The key is wrapped, since a user's release can't prove this of a key that's just ().
  claim @labels.all_distinct(label => some(label))

pub fn Layout.of(whole: Formula<Label>) -> Layout<Label> {
  var labels = Set<Label>(), nodes = List<Node>()
  var formulas: List<Formula<Label>> = [whole]
  while nodes.size < formulas.size {
    decreases Size.largest() - nodes.size  // A list can't grow forever.
    invariant every at, node in nodes { node.fits(at, formulas.size, labels.size) }

    formula = copy formulas[nodes.size]
    first = formulas.size  // Where its parts will go.
    match formula {
      :mention(label) => {
        number = labels.position(label) else labels.size  // A new label gets the next number.
        if number == labels.size { labels.add(label) }
        nodes.push(:mention(number))
      }
      :negation(part) => {
        formulas.push(part.value)
        nodes.push(:negation(first))
      }
      :at_least(needed, parts) => {
        formulas.extend(parts.value)
        nodes.push(:at_least(needed, first, formulas.size))
      }

      // A circuit has no nodes for these three shapes, so each becomes an equal threshold.
      :constant(holds) => nodes.push(out_of_range(holds, first, first))
      :fixed_without_reasons(holds, parts) => {
        formulas.extend(parts.value)
        nodes.push(out_of_range(holds, first, formulas.size))
      }
      :fixed_with_reasons(holds, parts) => {
        // This is `any` of the parts and a yes, or `all` of the parts and a no.
        formulas.extend(parts.value)
        formulas.push(:constant(holds))
        nodes.push(:at_least(if holds { 1 } else { parts.size + 1 }, first, formulas.size))
      }
    }
  }

  // A user's release needs this step if their label has () in it.
  prove labels.keys().all_distinct(label => some(label))
  Layout { circuit: Circuit(nodes, labels.size), labels: labels.into_list() }
}

// Returns a threshold that needs none of its parts, or more than it has, and so gives no reasons.
fn out_of_range(holds: Bool, first: Size, end: Size) -> Node {
  :at_least(if holds { 0 } else { end - first + 1 }, first, end)
}

pub fn Layout.labels_of(self, numbers: [Size]) -> List<Label> {
  require every number in numbers { number < @labels.size }

  numbers.map(number => copy @labels[number])
}
