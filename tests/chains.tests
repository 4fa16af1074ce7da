// A chain runs out of time if any call that combines answers copies the reasons so far.
import truth { Answer, fact }

const length = 50_000

type Call = both | either | all_of | any_of | at_least
type End = front | back

// Every part is unknown, so each call passes on all of their reasons.
fn Call.combine(self, take left: Answer<Int>, take right: Answer<Int>) -> Answer<Int> {
  match self {
    :both => left.and(right)
    :either => left.or(right)
    :all_of => truth.all([left, right])
    :any_of => truth.any([left, right])
    :at_least => truth.at_least(2, [fact(0, :yes), left, fact(0, :no), right])
  }
}

// Takes the calls in turn, and likewise the ends.
fn expect_chain_finishes(calls: [Call], ends: [End]) {
  var so_far = fact(0, :unknown), first = 0, last = 0
  for step in 0..length {
    call = calls[step % calls.size]
    match ends[step % ends.size] {
      :front => {
        first -= 1
        so_far = call.combine(fact(first, :unknown), so_far)
      }
      :back => {
        last += 1
        so_far = call.combine(so_far, fact(last, :unknown))
      }
    }
  }

  expect so_far.to_ask() == List.filled_by(length + 1, at => first + at)
}

test "a long chain of any one call can grow at either end" {
  expect_chain_finishes([each(Call.all)], [each(End.all)])
}

test "a long chain can mix all the calls, and grow at both ends" {
  expect_chain_finishes(Call.all, End.all)
}
