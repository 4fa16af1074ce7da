// Checks the shapes that folding leaves. tests/rule_model.tests checks that it changes no answer.

type Needed = Int where -1 <= it <= 4
type Written = fact(Int) | always(Bool) | opposite(Written) | threshold(Needed, List<Written>)

fn Written.folded(self) -> Formula<Int> {
  match self {
    :fact(label) => :mention(label)
    :always(holds) => Formula<Int>.threshold(if holds { 0 } else { 1 }, [])
    :opposite(part) => part.folded().not()
    :threshold(needed, parts) => Formula.threshold(needed, parts.map(part => part.folded()))
  }
}

fn Formula.has_listed_shape(self) -> Bool {
  match self {
    :mention(_) | :constant(_) => true
    :negation(part) => part.value is not :negation(_) and can_be_parts([part.value])
    :at_least(needed, parts) =>
      parts.size >= 2 and 1 <= needed <= parts.size and can_be_parts(parts.value)
    :fixed_without_reasons(_, parts) | :fixed_with_reasons(_, parts) =>
      parts.size >= 1 and can_be_parts(parts.value)
  }
}

fn can_be_parts<Label: Key + Copy + Owned>(parts: [Formula<Label>]) -> Bool {
  parts.all(part => part is not :constant(_) and part.has_listed_shape())
}

test "a folded formula only has the shapes that its type lists" (written: Written) {
  expect written.folded().has_listed_shape()
}
