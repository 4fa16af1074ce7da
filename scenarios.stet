// Judges a circuit as a whole, by trying every scenario.
//
// A filling makes every open label yes or no, and there are too many of those to try. A scenario
// does that to just the open labels that are repeated. It leaves no open label that's mentioned
// twice, and then it's exact to judge each part by itself.
import ./circuit { Circuit, is_descending }
import ./laws/lemmas/filled_circuits
import ./laws/lemmas/labels_that_matter { holds_up, makes_a_difference, shows }
import ./laws/lemmas/no_repeats
import ./laws/lemmas/plain_verdicts { differ_only_at }
import ./laws/lemmas/repeated_labels
import ./laws/lemmas/scenario_numbers { filling_of, is_bit_set, number_of }
import ./laws/terms/judgment { Filling, is_judged_whole, scenario_of }

// Each repeated label doubles the work.
const max_repeated_labels = 12

// Trying to settle fewer than 2^4 scenarios at once would waste too much when it fails.
const min_run_bits = 4

pub fn is_within_limit(circuit: Circuit) -> Bool {
  claim result == is_judged_whole(circuit)

  repeated_within_limit(circuit) is not none
}

fn repeated_within_limit(circuit: Circuit) -> List<Size>? {
  claim (result is not none) == is_judged_whole(circuit)

  repeated = circuit.repeated_labels()
  proof repeated_labels.are_counted(circuit, repeated, circuit.label_count)
  if repeated.size <= max_repeated_labels { repeated } else { none }
}

// A verdict, and the labels that settled it or are holding it up, each once and in order.
pub data Finding { verdict: Bool?, labels: List<Size> }

pub fn judged_finding(circuit: Circuit, known: [Bool?]) -> Finding {
  require known.size == circuit.label_count

  // For a user's release: callers' guards need this short claim, apart from the long ones.
  claim every label in result.labels { label < circuit.label_count }

  claim result.verdict == judgment.judged(circuit, known)
  claim every label in 0..known.size {
    result.labels.has(label) == judgment.names(circuit, known, label)
  }

  proof filled_circuits.agree_with_a_verdict(circuit, known)
  plain = Finding {
    verdict: circuit.plain_verdict(known),
    labels: circuit.without_repeats(circuit.cited(known)),
  }

  if plain.verdict is not none { return plain }
  search = Search.of(circuit, known) else return plain
  if search.agreed() is some(verdict) {
    proof repeated_labels.reasons_are_mentioned(circuit, known)
    is_reason = search.reasons()
    labels = circuit.labels().filter(label => is_reason[label])
    return Finding { verdict, labels }
  }

  prove every label in 0..known.size {
    if judgment.can_matter(circuit, 0, known, label) { circuit.cites(0, known, label) }
  } by {
    no_repeats.what_matters_is_cited(circuit, known, label)
  }

  can_matter = search.worth_asking()
  Finding { verdict: none, labels: plain.labels.filter(label => can_matter[label]) }
}

// Returns the verdict that `judged_finding` would give, without the work of finding its labels.
pub fn judged_verdict(circuit: Circuit, known: [Bool?]) -> Bool? {
  require known.size == circuit.label_count

  claim result == judgment.judged(circuit, known)

  proof filled_circuits.agree_with_a_verdict(circuit, known)
  circuit.plain_verdict(known) else (try Search.of(circuit, known)).agreed()
}

// Goes through the scenarios. Number n makes `labels[at]` yes if n has bit `at`, and no otherwise.
type Search {
  circuit: read Circuit,
  known: [Bool?],
  labels: List<Size>,

  // A scenario can only change the nodes over `labels`. The rest keep their base verdicts.
  varied: List<Size>,
  base_verdicts: List<Bool?>,
}
  claim @known.size == @circuit.label_count and @labels.size <= max_repeated_labels
  claim every label in @labels { label < @known.size }
  claim @labels.all_distinct(label => label)
  claim every label in 0..@known.size {
    @labels.has(label) == (@known[label] is none and @circuit.times_mentioned(0, label) > 1)
  }

  claim is_descending(@varied) and every at in @varied { at < @circuit.nodes.size }
  claim every at in 0..@circuit.nodes.size { @varied.has(at) == @circuit.is_over(at, @labels) }
  claim @base_verdicts.size == @circuit.nodes.size
  claim every at, verdict in @base_verdicts { verdict == @circuit.verdict(at, @known) }

// Returns none if the circuit is beyond the limit, however few of its labels are open.
fn Search.of(circuit: Circuit, known: [Bool?]) -> Search? {
  require known.size == circuit.label_count

  labels = (try repeated_within_limit(circuit)).filter(label => known[label] is none)
  Search {
    circuit,
    known,
    labels,
    varied: circuit.nodes_over(labels),
    base_verdicts: circuit.verdicts(known),
  }
}

fn Search.count(self) -> Int { 1 << @labels.size }

// Returns what's known of each label in one scenario.
fn Search.build_scenario(self, number: Int) -> List<Bool?> {
  require number >= 0

  claim result == @scenario(number)

  var scenario = copy @known
  for at, label in @labels {
    invariant every done in 0..at { scenario[@labels[done]] == is_bit_set(number, done) }
    invariant every other in 0..@known.size {
      @labels.has(other) or scenario[other] == @known[other]
    }

    proof scenario_numbers.shifting_reads_a_bit(number, at)
    scenario[label] = (number >> at) % 2 == 1
  }

  scenario
}

// Returns what each node comes to, once some or all of `labels` are made yes or no.
fn Search.verdicts(self, scenario: [Bool?]) -> List<Bool?> {
  spec keeps_the_rest = differ_only_at(@labels, @known, scenario)

  require scenario.size == @known.size

  claim result.size == @circuit.nodes.size
  claim if keeps_the_rest {
    every at, verdict in result { verdict == @circuit.verdict(at, scenario) }
  }

  prove every at in 0..@base_verdicts.size {
    if keeps_the_rest and not @varied.has(at) {
      @base_verdicts[at] == @circuit.verdict(at, scenario)
    }
  } by {
    plain_verdicts.is_unaffected(@circuit, at, @labels, @known, scenario)
  }

  var revised = copy @base_verdicts
  for done, at in @varied {
    invariant if keeps_the_rest {
      every other, verdict in revised {
        @varied[done..].has(other) or verdict == @circuit.verdict(other, scenario)
      }
    }

    revised[at] = @circuit.verdict_by_parts(at, scenario, revised)
  }

  revised
}

// Returns the yes or the no that every scenario gives, and so every filling, if there is one.
fn Search.agreed(self) -> Bool? {
  claim result == judgment.agreed(@circuit, @known)

  proof every_scenario_is_tried(self)
  proof repeated_labels.are_enough_to_settle(@circuit, @known, true)
  proof repeated_labels.are_enough_to_settle(@circuit, @known, false)
  first = try @verdicts(@build_scenario(0))[0]
  var number = 1
  while number < @count() {
    decreases @count() - number
    invariant number > 0
      and every done in 0..number { @circuit.verdict(0, @scenario(done)) == first }

    low_bits = number.trailing_zeros()
    if low_bits >= min_run_bits and @run_verdict(number, low_bits) == first {
      number += 1 << low_bits
    } else if @verdicts(@build_scenario(number))[0] == first {
      number += 1
    } else {
      return none
    }
  }

  first
}

// The scenarios in the run from `start` differ only in the labels of its low bits. If the rule is
// settled with those left open, they all give that verdict.
fn Search.run_verdict(self, start: Int, low_bits: Int) -> Bool? {
  require start >= 0, 0 <= low_bits <= @labels.size

  claim if result is not none and start % (1 << low_bits) == 0 {
    every number in start..start + (1 << low_bits) {
      @circuit.verdict(0, @scenario(number)) == result
    }
  }

  var shared = @build_scenario(start)
  for at in 0..low_bits {
    invariant every done, label in @labels {
      shared[label] == if done < at { none } else { some(is_bit_set(start, done)) }
    }

    invariant every other in 0..@known.size { @labels.has(other) or shared[other] == @known[other] }

    shared[@labels[at]] = none
  }

  prove every number in start..start + (1 << low_bits) {
    if start % (1 << low_bits) == 0 and @circuit.verdict(0, shared) is some(holds) {
      @circuit.verdict(0, @scenario(number)) == holds
    }
  } by {
    prove every at in low_bits..@labels.size {
      is_bit_set(number, at) == is_bit_set(start, at)
    } by {
      scenario_numbers.runs_share_high_bits(start, low_bits, number, at)
    }

    plain_verdicts.stands(@circuit, 0, shared, @scenario(number))
  }

  @verdicts(shared)[0]
}

// Returns whether each label is known, and is cited in some scenario.
fn Search.reasons(self) -> List<Bool> {
  claim result.size == @known.size
  claim every label in 0..@known.size {
    result[label] == judgment.is_reason(@circuit, @known, label)
  }

  proof every_scenario_is_tried(self)
  var is_reason = List.filled(@known.size, false)
  for number in 0..@count() {
    invariant every label in 0..@known.size {
      is_reason[label]
        == (@known[label] is not none
          and any done in 0..number { @circuit.cites(0, @scenario(done), label) })
    }

    spec before = is_reason
    cited = @circuit.cited(@build_scenario(number))
    for at, label in cited {
      invariant every other in 0..@known.size {
        is_reason[other]
          == (before[other] or (@known[other] is not none and cited[..at].has(other)))
      }

      if @known[label] is not none { is_reason[label] = true }
    }
  }

  is_reason
}

// Returns whether each label is open and can matter: under some filling of the rest, it flips the
// result.
fn Search.worth_asking(self) -> List<Bool> {
  claim result.size == @known.size
  claim every label in 0..@known.size {
    result[label] == judgment.can_matter(@circuit, 0, @known, label)
  } by {
    every_scenario_is_tried(self)
    labels_that_matter.finds_what_matters(@circuit, @known, label)
  }

  var can_matter = List.filled(@known.size, false)
  for number in 0..@count() {
    invariant every label in 0..@known.size {
      can_matter[label] == any done in 0..number { shows(@circuit, @known, @scenario(done), label) }
    }

    @mark_what_matters(number, edit can_matter)
  }

  can_matter
}

// Marks the labels that one scenario shows to matter.
fn Search.mark_what_matters(self, number: Int, edit can_matter: [Bool]) {
  require number >= 0, can_matter.size == @known.size

  claim every label in 0..@known.size {
    can_matter[label]
      == ((old can_matter)[label] or shows(@circuit, @known, @scenario(number), label))
  }

  scenario = @build_scenario(number)

  // A label that's mentioned once can matter if it holds up what this scenario leaves.
  if @verdicts(scenario)[0] is none {
    for label in @circuit.cited(scenario) { can_matter[label] = true }
  }

  // A repeated label can matter if its no leaves something else to decide than its yes does.
  for at, label in @labels {
    invariant every other in 0..@known.size {
      can_matter[other]
        == ((old can_matter)[other]
          or holds_up(@circuit, scenario, other)
          or (@labels[..at].has(other) and makes_a_difference(@circuit, @known, scenario, other)))
    }

    if can_matter[label] or scenario[label] == false { continue }
    var flipped = copy scenario
    flipped[label] = false
    can_matter[label] = not @leaves_the_same(scenario, flipped)
  }
}

// Whether the whole comes to the same in two scenarios, however the rest is filled. They leave
// the same labels open, and none that's mentioned twice. So each open part can go either way
// whatever the others do, and any difference in what's left to decide can show.
fn Search.leaves_the_same(self, one: [Bool?], other: [Bool?]) -> Bool {
  spec keep_the_rest =
    differ_only_at(@labels, @known, one) and differ_only_at(@labels, @known, other)

  require one.size == @known.size, other.size == @known.size

  claim if keep_the_rest { result == @circuit.is_alike(0, one, other) }

  prove every at in 0..@base_verdicts.size {
    if keep_the_rest and not @varied.has(at) { @circuit.is_alike(at, one, other) }
  } by {
    plain_verdicts.is_unaffected(@circuit, at, @labels, one, other)
  }

  left = @verdicts(one)
  right = @verdicts(other)
  var is_same = List.filled(@circuit.nodes.size, true)
  for done, at in @varied {
    invariant if keep_the_rest {
      every node, same in is_same {
        @varied[done..].has(node) or same == @circuit.is_alike(node, one, other)
      }
    }

    proof if keep_the_rest and @circuit.nodes[at] is :at_least(_, first, end) {
      circuit.counts_are_tallies(@circuit, first, end, one, left[first..end])
      circuit.counts_are_tallies(@circuit, first, end, other, right[first..end])
    }

    prove if keep_the_rest {
      every part in at + 1..is_same.size { is_same[part] == @circuit.is_alike(part, one, other) }
    }

    is_same[at] = @circuit.is_same_by_parts(at, left, right, is_same)
  }

  is_same[0]
}

// What `build_scenario` has to return.
spec fn Search.scenario(self, number: Int) -> [Bool?] {
  scenario_of(@circuit, @known, filling_of(@labels, number))
}

proof fn every_scenario_is_tried(search: Search) {
  claim every filling: Filling {
    any number in 0..search.count() {
      search.scenario(number) == scenario_of(search.circuit, search.known, filling)
    }
  } by {
    prove search.scenario(number_of(search.labels, filling))
      == scenario_of(search.circuit, search.known, filling)
  }
}
