// Compares kept rules with a slow model, which makes the calls on answers, and tries every filling.
import random
import truth { Answer, Fact, Rule, Shortcut, Truth }
import ./helpers { facts_of, threshold }

// With so few labels, most rules repeat some and mention others once.
pub const label_count = 7

// The most repeated labels that a rule can have and be judged as a whole. It's from README.md, and
// isn't taken from the code that this checks.
const repeat_limit = 12

// Padding with this many labels puts any rule beyond the limit.
pub const full_padding = repeat_limit + 1

pub type Label = Int where 0 <= it < label_count
pub type PaddingSize = Int where 0 <= it <= full_padding

pub type Shape =
  | fact(Label)
  | negation(Shape)
  | both(Shape, Shape)
  | either(Shape, Shape)
  | all(List<Shape>)
  | any(List<Shape>)
  | at_least(u8, List<Shape>)
  | padding(PaddingSize)  // `all` of that many other labels, twice over, whose facts are yes.

fn padding_labels(size: PaddingSize) -> List<Int> {
  List.filled_by(2 * size, at => label_count + at / 2)
}

pub fn with_padding_facts(truths: [Truth]) -> List<Truth> {
  truths + List.filled(full_padding, Truth.yes)
}

pub fn Shape.rule(self) -> Rule<Int> {
  match self {
    :fact(label) => Rule<Int>.of(label)
    :negation(part) => part.rule().not()
    :both(left, right) => left.rule().and(right.rule())
    :either(left, right) => left.rule().or(right.rule())
    :all(parts) => Rule.all(parts.map(part => part.rule()))
    :any(parts) => Rule.any(parts.map(part => part.rule()))
    :at_least(pick, parts) =>
      Rule.at_least(threshold(pick, parts.size), parts.map(part => part.rule()))
    :padding(size) => Rule.all(padding_labels(size).map(label => Rule.of(label)))
  }
}

// What the calls on answers give, which judge each part by itself.
fn Shape.plain_answer(self, truths: [Truth]) -> Answer<Int> {
  match self {
    :fact(label) => truth.fact(Int(label), truths[label])
    :negation(part) => part.plain_answer(truths).not()
    :both(left, right) => left.plain_answer(truths).and(right.plain_answer(truths))
    :either(left, right) => left.plain_answer(truths).or(right.plain_answer(truths))
    :all(parts) => truth.all(parts.map(part => part.plain_answer(truths)))
    :any(parts) => truth.any(parts.map(part => part.plain_answer(truths)))
    :at_least(pick, parts) =>
      truth.at_least(threshold(pick, parts.size), parts.map(part => part.plain_answer(truths)))
    :padding(size) => truth.all(padding_labels(size).map(label => truth.fact(label, truths[label])))
  }
}

fn Shape.mentions(self) -> List<Int> {
  match self {
    :fact(label) => [label]
    :negation(part) => part.mentions()
    :both(left, right) | :either(left, right) => left.mentions() + right.mentions()
    :all(parts) | :any(parts) | :at_least(_, parts) => parts.flat_map(part => part.mentions())
    :padding(size) => padding_labels(size)
  }
}

fn Shape.labels(self) -> List<Int> {
  var labels = List<Int>()
  for label in @mentions() { labels.push_unique(label) }
  labels
}

// Returns every way to make the chosen labels yes or no, where they're open.
pub fn fillings(truths: [Truth], chosen: [Int]) -> List<List<Truth>> {
  var filled: List<List<Truth>> = [copy truths]
  for label in chosen {
    if truths[label].is_definite() { continue }
    filled = filled.flat_map(way => [resolved(way, label, :yes), resolved(way, label, :no)])
  }

  filled
}

fn resolved(take truths: List<Truth>, label: Int, known: Truth) -> List<Truth> {
  truths[label] = known
  truths
}

data Judged { truth: Truth, reasons: List<Fact<Int>> }

fn Judged.of(answer: Answer<Int>) -> Judged {
  Judged { truth: answer.truth, reasons: answer.reasons_in_order() }
}

fn Shape.model(self, truths: [Truth]) -> Judged {
  plain = @plain_answer(truths)
  mentions = @mentions()
  repeated = @labels().filter(label => mentions.count(other => other == label) > 1)
  if plain.truth.is_definite() or repeated.size > repeat_limit { return Judged.of(plain) }

  outcomes = fillings(truths, @labels()).map(way => @plain_answer(way).truth)
  if outcomes.all(outcome => outcome == outcomes[0]) {
    answers = fillings(truths, repeated).map(way => @plain_answer(way))
    expect answers.all(answer => answer.truth == outcomes[0])

    given = @labels().map(label => Fact { label, truth: truths[label] })
    reasons = given.filter(reason => answers.any(answer => answer.reasons.has(reason)))
    return Judged { truth: outcomes[0], reasons }
  }

  reasons = plain.reasons_in_order().filter(reason => @can_matter(truths, reason.label))
  expect @labels().count(label => @can_matter(truths, label)) == reasons.size

  is_disputed = reasons.any(reason => reason.truth == :contradictory)
  Judged { truth: if is_disputed { :contradictory } else { :unknown }, reasons }
}

fn Shape.can_matter(self, truths: [Truth], label: Int) -> Bool {
  if truths[label].is_definite() { return false }
  fillings(resolved(truths, label, :yes), @labels())
    .any(way => @plain_answer(way).truth != @plain_answer(resolved(way, label, :no)).truth)
}

// Tries every open fact, and not just those that are asked about.
fn Shape.model_shortcuts(self, truths: [Truth]) -> List<Shortcut<Int>> {
  judged = @model(truths)
  var shortcuts = List<Shortcut<Int>>()
  if judged.truth.is_definite() { return shortcuts }

  var labels = judged.reasons.map(reason => reason.label)
  for label in @labels() { labels.push_unique(label) }
  for label in labels.filter(label => not truths[label].is_definite()) {
    for known in [Truth.yes, :no] {
      outcome = @model(resolved(truths, label, known)).truth
      if outcome.is_definite() { shortcuts.push(Shortcut { label, truth: known, outcome }) }
    }
  }

  shortcuts
}

// Looks at every reason again each time that it has left one out.
fn Shape.model_brief(self, truths: [Truth]) -> Judged {
  var brief = @model(truths)
  if not brief.truth.is_definite() { return brief }

  loop {
    needless = brief.reasons.filter(reason => @is_needless(brief, reason))
    unrepeated = needless.filter(reason => @mentions().count(label => label == reason.label) == 1)
    left_out = unrepeated.last() else needless.last() else return brief
    brief.reasons.retain(reason => reason != left_out)
  }
}

fn Shape.is_needless(self, judged: Judged, reason: Fact<Int>) -> Bool {
  var others = List.filled(label_count + full_padding, Truth.unknown)
  for other in judged.reasons {
    if other != reason { others[other.label] = other.truth }
  }

  @model(others).truth == judged.truth
}

fn expect_as_modeled(shape: Shape, drawn: [Truth]) {
  truths = with_padding_facts(drawn)
  rule = shape.rule()
  expect rule.labels() == shape.labels()
  expect rule.mention_count() == shape.mentions().size
  expect Judged.of(rule.judge(facts_of(truths))) == shape.model(truths)
  expect rule.shortcuts(facts_of(truths)) == shape.model_shortcuts(truths)
}

// Facts that aren't reasons are open here, so the model is too slow for 12 labels of padding.
fn expect_brief_as_modeled(shape: Shape, drawn: [Truth]) {
  truths = with_padding_facts(drawn)
  expect Judged.of(shape.rule().brief(facts_of(truths))) == shape.model_brief(truths)
}

test "a judged rule gives the model's truth, reasons and shortcuts, in its order" (
  shape: Shape,
  truths: [Truth; label_count],
) {
  expect_as_modeled(shape, truths)
}

// Most generated Shapes are settled by their parts. These have useful thresholds, and few labels
// that are repeated, so that it's often a close question which facts can matter.
pub fn tangled_shape(edit rng: random.Rng, mentions: Int) -> Shape {
  var parts = List<Shape>()
  for at in 0..mentions {
    parts.push(:fact(if at < label_count { at } else { rng.below(2) }))
  }

  while parts.size > 1 {
    rng.shuffle(edit parts)
    size = 2 + rng.below(min(parts.size - 1, 3))
    var joined = parts.split_off(parts.size - size)
    for edit part in joined {
      if rng.below(2) == 0 { part = :negation(part) }
    }

    parts.push(:at_least(u8(1 + rng.below(size)), joined))
  }

  parts[0]
}

test "so does a tangled rule, most of whose facts are open" (seed: u64) {
  var rng = random.new(seed)
  for extra_mentions in 1..=6 {
    shape = tangled_shape(edit rng, label_count + extra_mentions)
    expect_as_modeled(shape, List.filled_by(label_count, _ => Truth.all[rng.below(4)]))
  }
}

test "so does a rule that's close to the limit, on either side" (seed: u64) {
  var rng = random.new(seed)
  shape = tangled_shape(edit rng, label_count + 4)
  truths = List.filled_by(label_count, _ => Truth.all[rng.below(4)])
  for count in repeat_limit - 2..=repeat_limit {
    expect_as_modeled(:both(shape, :padding(count)), truths)
  }
}

// Every label is repeated, so there are enough fillings for a run of them to be settled at once.
test "so does a rule that uses a block of conditions twice" (seed: u64) {
  var rng = random.new(seed)
  block = tangled_shape(edit rng, label_count)
  other = if rng.below(2) == 0 { Shape.negation(block) } else { block }
  shape = Shape.either(:both(block, :fact(rng.below(3))), :both(other, :fact(rng.below(3))))
  truths = List.filled_by(label_count, _ => Truth.all[min(rng.below(8), 2)])  // Most are open.
  expect_as_modeled(shape, truths)
  expect_brief_as_modeled(shape, truths)
}

// Returns each way to wrap the shape in a call that adds no label.
fn Shape.wrappings(self) -> List<Shape> {
  [
    :negation(self),
    :both(self, :all([])),
    :both(:any([]), self),
    :either(self, :all([])),
    :either(:negation(:all([])), self),
    :at_least(0, [self]),
    :at_least(2, [self]),
  ]
}

test "so does a rule with parts that have no labels, or that no facts could change" {
  needed = each(0..6)
  truths = [each(Truth.all), each(Truth.yes, :no, :unknown)]
  var shapes: List<Shape> = [:at_least(u8(needed), [:all([]), :fact(0), :any([]), :fact(1)])]
  for _ in 0..3 {
    shapes = shapes.flat_map(shape => shape.wrappings())
    for shape in shapes {
      expect_as_modeled(shape, truths)
      expect_brief_as_modeled(shape, truths)
    }
  }
}

test "a brief answer is the model's, on both sides of the limit" (seed: u64) {
  var rng = random.new(seed)
  shape = tangled_shape(edit rng, label_count + rng.below(7))
  truths = List.filled_by(label_count, _ => Truth.all[rng.below(6) % 4])  // Most are definite.
  for count in [0, full_padding] {
    expect_brief_as_modeled(:both(shape, :padding(count)), truths)
  }
}
