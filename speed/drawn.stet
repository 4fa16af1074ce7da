// Times rules with the diagnosis rule's shape and size, whose order, negations and facts are drawn.
// It exits with 1 if a call takes over 3 seconds or is wrong. test/speed.sh runs it as an optimized
// build.
import random
import truth { Facts, Rule, Shortcut, Truth }
import ./helpers/timing { is_quick }

const limit = 3s

type Drawing { rng: random.Rng, facts: Facts<Text> }

fn Drawing.flip(edit self) -> Bool { @rng.below(2) == 0 }

fn Drawing.maybe_negated(edit self, rule: Rule<Text>) -> Rule<Text> {
  if @flip() { rule.not() } else { rule }
}

// Returns facts or their negations, and reports the facts so that each part comes to `holds`.
fn Drawing.parts(edit self, prefix: Str, count: Size, holds: Bool?) -> List<Rule<Text>> {
  negated_share = @rng.below(3)  // In halves.
  List.filled_by(count, at => {
    is_negated = @rng.below(2) < negated_share
    @facts.report("{prefix}{at}", Truth.of(holds.map(value => value != is_negated)))
    part = Rule<Text>.of("{prefix}{at}")
    if is_negated { part.not() } else { part }
  })
}

// Joins the parts in any order, by one call or by a chain, and may negate the whole.
fn Drawing.joined(edit self, needs_all: Bool, take parts: List<Rule<Text>>) -> Rule<Text> {
  @rng.shuffle(edit parts)
  if @flip() {
    return @maybe_negated(if needs_all { Rule.all(parts) } else { Rule.any(parts) })
  }

  var chain = parts[0]
  for part in parts[1..] {
    chain = if needs_all { chain.and(part) } else { chain.or(part) }
  }

  @maybe_negated(chain)
}

fn Drawing.rule(edit self, diagnosis_count: Size) -> Rule<Text> {
  is_basic: Bool? = if @flip() { true } else if @flip() { false } else { none }
  conditions = @parts("b", 12, is_basic)
  listed = @joined(false, @parts("d", diagnosis_count, @flip()))
  veteran = @joined(false, @parts("veteran", 1, @flip()))
  @joined(false, [listed, veteran].map(part => @joined(true, [@joined(true, conditions), part])))
}

fn settles(shortcut: Shortcut<Text>) -> Bool { shortcut.outcome.is_definite() }

fn main() -> u8 {
  for seed in 0..32 {
    var drawing = Drawing { rng: random.new(u64(seed)), facts: Facts() }
    large = drawing.rule(3_000)
    judged = large.judge(drawing.facts).truth
    if not is_quick("brief {seed}", limit, () => large.brief(drawing.facts).truth == judged) {
      return 1
    }

    small = drawing.rule(1_000)
    if not is_quick("shortcuts {seed}", limit, () => small.shortcuts(Facts()).all(settles)) {
      return 1
    }
  }

  0
}
