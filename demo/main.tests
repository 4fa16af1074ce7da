import system { FakeLog, FakeStdout }

test "the grant is approved without the applicant's age ever being known" {
  var stdout = FakeStdout.new()
  with Console = edit stdout, Log = FakeLog.new() { main() }
  expect stdout.out.utf8_lossy().lines() == [
    "The form arrives.",
    "  Ask about [already_paid, over_65, has_children].",
    "The tax office replies.",
    "  Sources disagree on [low_income]. Ask about [low_income, over_65, has_children].",
    "A clerk checks the pay slips.",
    "  Ask about [over_65, has_children].",
    "A birth certificate arrives.",
    "  The answer is yes (resident: yes, already_paid: no, low_income: yes, has_children: yes).",
  ]
}
