// Follows an application for a heating grant, and checks it again as each report comes in.
import truth { Answer, Facts, Rule }

type Question = resident | already_paid | married | joint_low | own_low | over_65 | has_children

fn is_so(question: Question) -> Rule<Question> { Rule.of(question) }

// A resident who hasn't been paid yet qualifies with two of the three needs. Which income has to be
// low depends on whether they're married, so the rule uses that fact twice.
fn grant_rule() -> Rule<Question> {
  married = is_so(:married)
  low_income = married.and(is_so(:joint_low)).or(married.not().and(is_so(:own_low)))
  needs = Rule.at_least(2, [low_income, is_so(:over_65), is_so(:has_children)])
  Rule.all([is_so(:resident), is_so(:already_paid).not(), needs])
}

fn next_step(answer: Answer<Question>) -> Text {
  match answer.truth {
    :yes | :no => "The answer is {answer.explain()}."
    :unknown => "Ask about {answer.missing()}."
    :contradictory => "Sources disagree on {answer.conflicting()}. Ask about {answer.to_ask()}."
  }
}

fn print_progress(event: Str, rule: Rule<Question>, facts: Facts<Question>) {
  Console.print(event)
  Console.print("  {next_step(rule.judge(facts))}")
  for shortcut in rule.shortcuts(facts) {
    Console.print("  If {shortcut.label} is {shortcut.truth}, the answer is {shortcut.outcome}.")
  }
}

fn main() {
  rule = grant_rule()
  var facts = Facts<Question>()
  for question in [Question.resident, :joint_low, :own_low] { facts.report(question, :yes) }
  print_progress("The form arrives.", rule, facts)

  facts.report(:already_paid, :no)
  facts.report(:own_low, :no)
  print_progress("The tax office replies.", rule, facts)

  facts.resolve(:own_low, :yes)
  print_progress("A clerk checks the pay slips.", rule, facts)

  facts.report(:has_children, :yes)
  print_progress("A birth certificate arrives.", rule, facts)
}
