// Follows an application for a heating grant, and checks it again as each report comes in.
import truth { Answer, Facts }

type Question = resident | already_paid | low_income | over_65 | has_children

// A resident who hasn't been paid yet qualifies with two of the three needs.
fn qualifies(facts: Facts<Question>) -> Answer<Question> {
  needs = [facts.get(:low_income), facts.get(:over_65), facts.get(:has_children)]
  truth.all([facts.get(:resident), facts.get(:already_paid).not(), truth.at_least(2, needs)])
}

fn next_step(answer: Answer<Question>) -> Text {
  match answer.truth {
    :yes | :no => "The answer is {answer.explain()}."
    :unknown => "Ask about {answer.missing()}."
    :contradictory => "Sources disagree on {answer.conflicting()}. Ask about {answer.to_ask()}."
  }
}

fn print_progress(event: Str, facts: Facts<Question>) {
  Console.print(event)
  Console.print("  {next_step(qualifies(facts))}")
}

fn main() {
  var facts = Facts<Question>()
  facts.report(:resident, :yes)
  facts.report(:low_income, :yes)
  print_progress("The form arrives.", facts)

  facts.report(:already_paid, :no)
  facts.report(:low_income, :no)
  print_progress("The tax office replies.", facts)

  facts.resolve(:low_income, :yes)
  print_progress("A clerk checks the pay slips.", facts)

  facts.report(:has_children, :yes)
  print_progress("A birth certificate arrives.", facts)
}
