// Compares the package, as its users see it, with a slow model that keeps its reasons in a list.
import truth { Answer, Fact, Facts, Truth, fact }
import ./helpers { threshold }

// With so few labels, one often comes up twice, with the same truth or with another.
const label_count = 6

type Label = Int where 0 <= it < label_count
type RunStart = Int where 0 <= it <= 200
type RunSize = Int where 0 <= it <= 100

type Call =
  | fact(Label, Truth)
  | run(RunStart, RunSize, Truth)  // `all` of that many facts, so that some answers are large.
  | negation(Call)
  | both(Call, Call)
  | either(Call, Call)
  | all(List<Call>)
  | any(List<Call>)
  | at_least(u8, List<Call>)

fn facts_in_run(first: RunStart, size: RunSize, known: Truth) -> List<Fact<Int>> {
  List.filled_by(size, at => Fact { label: first + at, truth: known })
}

fn Call.answer(self) -> Answer<Int> {
  match self {
    :fact(label, known) => fact(Int(label), known)
    :run(first, size, known) =>
      truth.all(facts_in_run(first, size, known).map(given => fact(given.label, given.truth)))
    :negation(part) => part.answer().not()
    :both(left, right) => left.answer().and(right.answer())
    :either(left, right) => left.answer().or(right.answer())
    :all(parts) => truth.all(parts.map(part => part.answer()))
    :any(parts) => truth.any(parts.map(part => part.answer()))
    :at_least(pick, parts) =>
      truth.at_least(threshold(pick, parts.size), parts.map(part => part.answer()))
  }
}

data Model { verdict: Bool?, reasons: List<Fact<Int>> }

fn Call.model(self) -> Model {
  match self {
    :fact(label, known) => model_fact(Fact { label: Int(label), truth: known })
    :run(first, size, known) =>
      model_at_least(size, facts_in_run(first, size, known).map(model_fact))
    :negation(part) => {
      inner = part.model()
      Model { verdict: inner.verdict.map(holds => not holds), reasons: inner.reasons }
    }
    :both(left, right) => model_at_least(2, [left.model(), right.model()])
    :either(left, right) => model_at_least(1, [left.model(), right.model()])
    :all(parts) => model_at_least(parts.size, parts.map(part => part.model()))
    :any(parts) => model_at_least(1, parts.map(part => part.model()))
    :at_least(pick, parts) =>
      model_at_least(threshold(pick, parts.size), parts.map(part => part.model()))
  }
}

fn model_fact(given: Fact<Int>) -> Model {
  verdict = if given.truth is :yes | :no { some(given.truth == :yes) } else { none }
  Model { verdict, reasons: [given] }
}

fn model_at_least(needed: Int, parts: [Model]) -> Model {
  if needed <= 0 or needed > parts.size { return Model { verdict: needed <= 0, reasons: [] } }

  var whole = Model { verdict: none, reasons: [] }
  if parts.count(part => part.verdict == true) >= needed { whole.verdict = true }
  if parts.count(part => part.verdict == false) > parts.size - needed { whole.verdict = false }
  for part in parts {
    if part.verdict != whole.verdict { continue }
    for reason in part.reasons { whole.reasons.push_unique(reason) }
  }

  whole
}

fn Model.labels(self, wanted: [Truth]) -> List<Int> {
  @reasons.filter(reason => wanted.has(reason.truth)).map(reason => reason.label)
}

fn Model.truth(self) -> Truth {
  match @verdict {
    some(true) => :yes
    some(false) => :no
    none => if @labels([:contradictory]).is_empty() { :unknown } else { :contradictory }
  }
}

fn expect_same(answer: Answer<Int>, model: Model) {
  expect answer.truth == model.truth()
  expect answer.reasons == Set.of(model.reasons)
  expect answer.reasons_in_order() == model.reasons
  expect answer.settled_by() == model.labels([:yes, :no])
  expect answer.to_ask() == model.labels([:unknown, :contradictory])
  expect answer.missing() == model.labels([:unknown])
  expect answer.conflicting() == model.labels([:contradictory])

  listed = model.reasons.map(reason => "{reason.label}: {reason.truth}").join(", ")
  expect answer.explain() == "{model.truth()}" + if listed == "" { "" } else { " ({listed})" }
}

test "nested calls give the model's truth, and list its labels in its order" (call: Call) {
  expect_same(call.answer(), call.model())
}

type Joint = both | either | all | any | at_least
data Link { first: RunStart, size: RunSize, is_disputed: Bool, joint: Joint, goes_first: Bool }
type Links = List<Link> where it.size <= 24

// In a generated Call, most parts disagree and are dropped. Here they all pass their reasons on.
test "a chain that grows at both ends agrees with the model" (links: Links, is_definite: Bool) {
  var call = Call.fact(0, if is_definite { :yes } else { :unknown })
  for link in links {
    known: Truth = if is_definite {
      :yes
    } else if link.is_disputed {
      :contradictory
    } else {
      :unknown
    }

    part = Call.run(link.first, max(link.size, 1), known)
    (left, right) = if link.goes_first { (part, call) } else { (call, part) }
    call = match link.joint {
      :both => :both(left, right)
      :either => :either(left, right)
      :all => :all([left, right])
      :any => :any([left, right])
      :at_least => :at_least(2, [left, :fact(1, :no), right])
    }
  }

  expect_same(call.answer(), call.model())
}

test "putting the same facts first again and again agrees with the model at every step" {
  size = each(31..=35)
  start = Call.run(0, size, :unknown)
  var answer = start.answer(), model = start.model()
  for step in 0..5 * size {
    part = Call.run(step * 11 % (size - 1), 2, :unknown)
    answer = part.answer().and(answer)
    model = model_at_least(2, [part.model(), model])
    expect_same(answer, model)
    expect_same(truth.any([answer]), model)
  }
}

data Report { label: Label, known: Truth, resolves: Bool }

fn model_pool(reports: [Truth]) -> Truth {
  if reports.has(:contradictory) or (reports.has(:yes) and reports.has(:no)) {
    return :contradictory
  }

  if reports.has(:yes) { :yes } else if reports.has(:no) { :no } else { :unknown }
}

test "a Facts and pool both go by all the reports since a fact was resolved" (
  reports: List<Report>,
) {
  var facts = Facts<Text>(), history = List.filled(label_count, List<Truth>())
  for report in reports {
    if report.resolves {
      facts.resolve("{report.label}", report.known)
      history[report.label] = [report.known]
    } else {
      facts.report("{report.label}", report.known)
      history[report.label].push(report.known)
    }

    for label, heard in history {
      expected = fact("{label}", model_pool(heard))
      expect facts.get("{label}") == expected
        and truth.pool("{label}", heard.reversed()) == expected
    }
  }
}

test "an explanation shows any label on one line, and keeps all that's printable" (
  chars: List<Char>,
  known: Truth,
) {
  var label = "", shown = ""
  for char in chars {
    label.push_char(char)
    shown.push_char(if char.is_unsafe_to_print() { '\u{fffd}' } else { char })
  }

  expect fact(label, known).explain() == "{known} ({shown}: {known})"
}
