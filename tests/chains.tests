// A chain runs out of time if any call that combines answers copies the reasons so far.
import truth { Answer, Truth, fact }

const length = 100_000

type Call = both | either | all_of | any_of | at_least
type End = front | back

// The two sides agree, so each call passes on all of their reasons.
fn Call.combine(self, take left: Answer<Int>, take right: Answer<Int>) -> Answer<Int> {
  match self {
    :both => left.and(right)
    :either => left.or(right)
    :all_of => truth.all([left, right])
    :any_of => truth.any([left, right])
    :at_least => truth.at_least(2, [fact(0, :yes), left, fact(0, :no), right])
  }
}

// Takes the calls in turn, and likewise the ends. Every fact in the chain has the truth `known`.
fn expect_chain_finishes(calls: [Call], ends: [End], known: Truth) {
  var so_far = fact(0, known), first = 0, last = 0
  for step in 0..length {
    call = calls[step % calls.size]
    match ends[step % ends.size] {
      :front => {
        first -= 1
        so_far = call.combine(fact(first, known), so_far)
      }
      :back => {
        last += 1
        so_far = call.combine(so_far, fact(last, known))
      }
    }
  }

  labels = List.filled_by(length + 1, at => first + at)
  expect so_far.settled_by() + so_far.to_ask() == labels and so_far.truth == known
}

test "a long chain of any one call can grow at either end" {
  expect_chain_finishes([each(Call.all)], [each(End.all)], :unknown)
}

test "so can a long chain of and, or of or, whose facts are yes" {
  expect_chain_finishes([each(Call.both, :either)], [each(End.all)], :yes)
}

test "a long chain can mix all the calls, and grow at both ends" {
  expect_chain_finishes(Call.all, End.all, :unknown)
}

test "a long chain can negate what it has so far, and mix missing facts with disputed ones" {
  var so_far = fact(0, :unknown)
  for label in 1..=50_000 {
    so_far = fact(-label, :unknown).or(so_far.not()).and(fact(label, :contradictory))
  }

  expect so_far.to_ask() == List.filled_by(100_001, at => at - 50_000)
}

test "a long chain that keeps putting the same facts first names each one once" {
  var so_far = truth.all<Int>([])
  for step in reverse 0..length { so_far = fact(step % 20_000, :unknown).and(so_far) }
  expect so_far.to_ask() == List.filled_by(20_000, at => at)
}

test "a threshold over a long list keeps every reason" {
  parts = List.filled_by(length, at => fact(at, :unknown))
  expect truth.at_least(500, parts).to_ask() == List.filled_by(length, at => at)
}

test "a chain can start from all or any of nothing" {
  part = fact(0, each(Truth.all))
  every_part = truth.all<Int>([])
  some_part = truth.any<Int>([])
  expect every_part.and(part) == part and part.and(every_part) == part
  expect some_part.or(part) == part and part.or(some_part) == part
  expect truth.all([every_part, part]) == part
}
