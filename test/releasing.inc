# Starts a user's project with the package added, and moves into it. Every script that releases a
# user's program begins with this.
package=$PWD
project=$(mktemp -d)
trap 'rm -rf "$project"' EXIT
cd "$project"
stet new . tool empty
stet add "$package" local/truth

# Takes the top of the program, which declares Label, two labels, and any more lines for main.
expect_released() {
  cat > src/main.stet <<STET
import local/truth { Facts, Rule, Truth, fact }

$1

fn main() {
  one: Label = $2
  two: Label = $3
  rule = Rule<Label>.of(one).or(Rule<Label>.of(one).and(Rule<Label>.of(two)))
  Console.print("{rule.labels() == [one, two]} {rule.mention_count()} {rule.is_judged_whole()}")

  var facts = Facts<Label>()
  for found in rule.shortcuts(facts) {
    Console.print("{found.label == one} {found.truth} {found.outcome}")
  }

  facts.report(one, :yes)
  facts.resolve(two, Truth.of(true).pool(:unknown))
  judged = rule.judge(facts)
  brief = Rule.at_least(1, [rule.not()]).not().brief(facts)
  Console.print("{judged.truth} {judged.settled_by() == [one, two]}")
  Console.print("{brief == fact<Label>(one, facts.truth_of(one))}")

  disputed = truth.pool<Label>(two, [:yes, :no]).or(facts.get(one).not())
  open = truth.at_least(2, [truth.all([judged.and(brief)]), truth.any([disputed])])
  Console.print("{open.to_ask() == open.missing() + open.conflicting()}")
  Console.print("{open.reasons_in_order().size}")
  ${4-}
}
STET

  stet prove
  stet release
  out/main > printed.txt
}

expect_right() {
  expect_released "$@"
  head -n 7 printed.txt > first.txt
  printf '%s\n' 'true 3 true' 'true yes yes' 'true no no' 'yes true' true true 1 | diff - first.txt
}

# Only labels that can be printed have explanations. These are written as they print.
expect_explained() {
  expect_right "$@" 'Console.print("{judged.explain()}; {rule.brief(facts).explain()}")'
  test "$(tail -n +8 printed.txt)" = "yes ($2: yes, $3: yes); yes ($2: yes)"
}
