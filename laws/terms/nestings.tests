// Compares nested calls with two-valued logic, tried on every way that the open facts could go.
import ../../tests/helpers { facts_of, threshold }
import ../../truth { Truth }

const label_count = 5

type Label = Int where 0 <= it < label_count

// A Nesting whose labels often repeat, and whose thresholds are at most one outside their range.
type Shape =
  | fact(Label)
  | negation(Shape)
  | both(Shape, Shape)
  | either(Shape, Shape)
  | at_least(u8, List<Shape>)

fn Shape.to_nesting(self, relabel: fn(Label) -> Int) -> Nesting {
  match self {
    :fact(label) => :fact(relabel(label))
    :negation(part) => :negation(part.to_nesting(relabel))
    :both(left, right) => :both(left.to_nesting(relabel), right.to_nesting(relabel))
    :either(left, right) => :either(left.to_nesting(relabel), right.to_nesting(relabel))
    :at_least(pick, parts) =>
      :at_least(threshold(pick, parts.size), parts.map(part => part.to_nesting(relabel)))
  }
}

fn holds(nesting: Nesting, world: [Bool]) -> Bool {
  match nesting {
    :fact(label) => world[label]
    :negation(part) => not holds(part, world)
    :both(left, right) => holds(left, world) and holds(right, world)
    :either(left, right) => holds(left, world) or holds(right, world)
    :at_least(needed, parts) => parts.count(part => holds(part, world)) >= needed
  }
}

fn possible_worlds(truths: [Truth]) -> List<List<Bool>> {
  var worlds: List<List<Bool>> = [[]]
  for known in truths {
    choices: List<Bool> = match known {
      :yes => [true]
      :no => [false]
      :unknown | :contradictory => [true, false]
    }

    worlds = worlds.flat_map(world => choices.map(choice => world + [choice]))
  }

  worlds
}

fn flipped(take world: List<Bool>, label: Int) -> List<Bool> {
  world[label] = not world[label]
  world
}

test "a definite answer is right in every world, and its reasons produce it alone" (
  shape: Shape,
  truths: [Truth; label_count],
) {
  nesting = shape.to_nesting(label => label)
  answer = ask(nesting, facts_of(truths))
  verdict = answer.truth.to_bool() else return
  expect possible_worlds(truths).all(world => holds(nesting, world) == verdict)

  var reasons_alone = Facts<Int>()
  for label in answer.settled_by() { reasons_alone.report(label, truths[label]) }
  expect ask(nesting, reasons_alone) == answer
}

test "if no fact is used twice, just those that could tip the answer are asked about" (
  shape: Shape,
  first_truths: [Truth; label_count],
) {
  // Each use gets its own label. The later ones are definite, which keeps the worlds few.
  var truths = List<Truth>()
  nesting = shape.to_nesting(label => {
    truths.push(first_truths.get(truths.size) else Truth.of(label % 2 == 0))
    truths.size - 1
  })

  to_ask = ask(nesting, facts_of(truths)).to_ask()
  worlds = possible_worlds(truths)
  for label, known in truths {
    could_tip = known is :unknown | :contradictory
      and worlds.any(world => holds(nesting, world) != holds(nesting, flipped(world, label)))

    expect to_ask.has(label) == could_tip
  }
}

test "a fact or its opposite is held up until the fact is known" {
  answer = ask(:either(:fact(0), :negation(:fact(0))), Facts())
  expect answer.truth == :unknown and answer.to_ask() == [0]
}
