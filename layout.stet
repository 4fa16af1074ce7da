// Lays a Formula out as a Circuit.
import ./circuit { Circuit, Node }
import ./formula { Formula }

// A circuit, and the label that each of its numbers stands for.
// For a user's release: the sizes are in a `where`, so that guards can use them without a claim.
pub type Layout<Label: Key + Copy + Owned> {
  pub readonly circuit: Circuit,
  pub readonly labels: List<Label>,
} where labels.size == circuit.label_count
  // For a user's release: the key is wrapped, since this can't be proved of a key that's just ().
  claim @labels.all_distinct(label => some(label))

pub fn Layout.of(whole: Formula<Label>) -> Layout<Label> {
  var labels = Set<Label>(), nodes = List<Node>()
  var formulas: List<Formula<Label>> = [whole]
  while nodes.size < formulas.size {
    // For a user's release: the loop ends because a list can't grow forever.
    decreases Size.largest() - nodes.size
    invariant every at, node in nodes { node.fits(at, formulas.size, labels.size) }

    formula = copy formulas[nodes.size]
    first = formulas.size  // Where its parts will go.
    match formula {
      :mention(label) => {
        number = labels.position(label) else labels.size  // A new label gets the next number.
        if number == labels.size { labels.add(label) }
        nodes.push(:mention(number))
      }
      :negation(part) => {
        formulas.push(part.value)
        nodes.push(:negation(first))
      }
      :at_least(needed, parts) => {
        formulas.extend(parts.value)
        nodes.push(:at_least(needed, first, formulas.size))
      }

      // A circuit has no nodes for these three shapes, so each becomes an equal threshold.
      :constant(holds) => nodes.push(out_of_range(holds, first, first))
      :fixed_without_reasons(holds, parts) => {
        formulas.extend(parts.value)
        nodes.push(out_of_range(holds, first, formulas.size))
      }
      :fixed_with_reasons(holds, parts) => {
        // This is `any` of the parts and a yes, or `all` of the parts and a no.
        formulas.extend(parts.value)
        formulas.push(:constant(holds))
        nodes.push(:at_least(if holds { 1 } else { parts.size + 1 }, first, formulas.size))
      }
    }
  }

  // For a user's release (this comment stops pruning):
  // a label that has () in it needs this step.
  prove labels.keys().all_distinct(label => some(label))
  Layout { circuit: Circuit(nodes, labels.size), labels: labels.into_list() }
}

// Returns a threshold that needs none of its parts, or more than it has, and so gives no reasons.
fn out_of_range(holds: Bool, first: Size, end: Size) -> Node {
  :at_least(if holds { 0 } else { end - first + 1 }, first, end)
}

pub fn Layout.labels_of(self, numbers: [Size]) -> List<Label> {
  // For a user's release: this is a plain `require`, and not a `proved require`.
  require every number in numbers { number < @labels.size }

  numbers.map(number => copy @labels[number])
}
