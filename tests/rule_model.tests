// Compares kept rules with a slow model, which makes the calls on answers.
import truth { Answer, Facts, Rule, Truth }

// With so few labels, most rules repeat some and mention others once.
const label_count = 7

type Label = Int where 0 <= it < label_count

type Shape =
  | fact(Label)
  | negation(Shape)
  | both(Shape, Shape)
  | either(Shape, Shape)
  | all(List<Shape>)
  | any(List<Shape>)
  | at_least(u8, List<Shape>)

// Goes one outside the useful range at each end.
fn threshold(pick: u8, parts: [Shape]) -> Int { Int(pick) % (parts.size + 2) }

fn Shape.rule(self) -> Rule<Int> {
  match self {
    :fact(label) => Rule<Int>.of(label)
    :negation(part) => part.rule().not()
    :both(left, right) => left.rule().and(right.rule())
    :either(left, right) => left.rule().or(right.rule())
    :all(parts) => Rule.all(parts.map(part => part.rule()))
    :any(parts) => Rule.any(parts.map(part => part.rule()))
    :at_least(pick, parts) => Rule.at_least(threshold(pick, parts), parts.map(part => part.rule()))
  }
}

// What the calls on answers give, which judge each part by itself.
fn Shape.plain_answer(self, truths: [Truth]) -> Answer<Int> {
  match self {
    :fact(label) => truth.fact(Int(label), truths[label])
    :negation(part) => part.plain_answer(truths).not()
    :both(left, right) => left.plain_answer(truths).and(right.plain_answer(truths))
    :either(left, right) => left.plain_answer(truths).or(right.plain_answer(truths))
    :all(parts) => truth.all(parts.map(part => part.plain_answer(truths)))
    :any(parts) => truth.any(parts.map(part => part.plain_answer(truths)))
    :at_least(pick, parts) =>
      truth.at_least(threshold(pick, parts), parts.map(part => part.plain_answer(truths)))
  }
}

fn Shape.mentions(self) -> List<Int> {
  match self {
    :fact(label) => [label]
    :negation(part) => part.mentions()
    :both(left, right) | :either(left, right) => left.mentions() + right.mentions()
    :all(parts) | :any(parts) | :at_least(_, parts) => parts.flat_map(part => part.mentions())
  }
}

fn Shape.labels(self) -> List<Int> {
  var labels = List<Int>()
  for label in @mentions() { labels.push_unique(label) }
  labels
}

fn facts_of(truths: [Truth]) -> Facts<Int> {
  var facts = Facts<Int>()
  for label, known in truths { facts.report(label, known) }
  facts
}

test "a rule gives the same answer as the calls on answers" (
  shape: Shape,
  truths: [Truth; label_count],
) {
  rule = shape.rule()
  expect rule.labels() == shape.labels()
  expect rule.judge(facts_of(truths)).explain() == shape.plain_answer(truths).explain()
}
