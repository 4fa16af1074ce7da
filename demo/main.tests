import system { FakeLog, FakeStdout }

test "the grant is approved without the applicant's age or marriage ever being known" {
  var stdout = FakeStdout.new()
  with Console = edit stdout, Log = FakeLog.new() { main() }
  expect stdout.out.utf8_lossy().lines() == [
    "The form arrives.",
    "  Ask about [already_paid, over_65, has_children].",
    "  If already_paid is yes, the answer is no.",
    "The tax office replies.",
    "  Sources disagree on [own_low]. Ask about [married, own_low, over_65, has_children].",
    "A clerk checks the pay slips.",
    "  Ask about [over_65, has_children].",
    "  If over_65 is yes, the answer is yes.",
    "  If has_children is yes, the answer is yes.",
    "A birth certificate arrives.",
    "  The answer is yes (resident: yes, already_paid: no, joint_low: yes, own_low: yes, "
      + "has_children: yes).",
  ]
}
