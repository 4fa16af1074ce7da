# truth
This is a Stet package for eligibility checks, such as whether someone qualifies for a grant. Those often run before all the facts are in, or after two sources have disagreed. So each fact here is `:yes`, `:no`, `:unknown` or `:contradictory`, and every answer comes with the facts that settled it, or the ones that are still worth asking about.

## Getting started
Make a project, and add the package to it. `DIR` is the path of this folder.

```sh
stet new grant tool empty
cd grant
stet add DIR local/truth
```

Put this in src/main.stet, and run it with `stet run`. The comments show what it prints.

```stet
import local/truth { Facts, Rule }

fn main() {
  // A married applicant needs a low joint income, and anyone else needs a low income of their own.
  married = Rule<Text>.of("married")
  rule = married.and(Rule.of("joint_low")).or(married.not().and(Rule.of("own_low")))

  var facts = Facts<Text>()
  facts.report("joint_low", :yes)
  Console.print(rule.judge(facts).explain())  // unknown (married: unknown, own_low: unknown)

  // Either of these questions could close the case by itself.
  Console.print("{rule.shortcuts(facts).map(found => found.label)}")  // ["married", "own_low"]

  // With both incomes low, it doesn't matter whether the applicant is married.
  facts.report("own_low", :yes)
  Console.print(rule.judge(facts).explain())  // yes (joint_low: yes, own_low: yes)
}
```

For a longer example, run `stet run demo/main.stet` in this folder. It follows an application as its reports arrive.

## Which way to start
There are two ways to write a check, and both give an `Answer`.

**Start with a [kept rule](#kept-rules),** as the example does. You build a `Rule` once, and judge it on each applicant's facts. It's judged as a whole, so within a limit of 12 repeated labels, it never asks about a fact that can't matter. It can also give its reasons in brief, and say which single question could close a case.

**[Combine answers](#combining-answers) directly** if the check is a one-off that uses each fact once, or if its parts share parts so heavily that a kept rule would be [too large](#time-and-memory). Each part is then judged by itself, so a check that uses a fact twice may ask about one that can't matter.

## Facts and answers
Each fact has a *label*. A label can be of any type that can be a Map's key and owns its data, such as Text, Int, or your own variant or record.

A `Facts<Label>()` holds what has been reported, and every fact in it starts as unknown. Its `report` *pools* a report with the earlier ones: the fact becomes contradictory if any two disagree, and an unknown report adds nothing. Its `resolve` replaces the earlier reports. `Truth.of` turns a Bool, or an optional one, into a truth to report.

A fact is *open* if it's unknown or contradictory. An answer that's neither yes nor no is *held up*. It's contradictory if a contradictory fact is among those holding it up, and otherwise it's unknown. So `unknown or contradictory` is contradictory, and so is `unknown and contradictory`. **That differs from Belnap's logic,** where they're true and false.

| To read an answer | It gives |
|-|-|
| `truth` | One of the four values, which has `is_definite()` and `to_bool()`. |
| `settled_by()` | The labels behind a yes or a no, from every part that agrees with it. |
| `to_ask()` | The labels that are holding it up. `missing()` and `conflicting()` give each kind. |
| `reasons` | Either of those, as a Set of facts that each have a `label` and a `truth`. Don't rely on its order. |
| `reasons_in_order()` | The same facts as a list. Every list is in the order of the parts that passed its facts on. |
| `explain()` | A line of text for people to read, if the labels can be printed. A line break or another control character in a label is shown as �. |

## Kept rules
A `Rule` is built from labels alone, and holds no facts.

| Call | It gives |
|-|-|
| `Rule.of(label)` | The rule that one fact is yes. Each use of it is a *mention* of that label. |
| `a.and(b)`, `a.or(b)`, `a.not()`, `Rule.all(parts)`, `Rule.any(parts)`, `Rule.at_least(n, parts)` | A rule made of others, which it shares and doesn't copy. These mean what they do [for answers](#combining-answers). |
| `labels()` | Each label once, in order of first mention. |
| `mention_count()` | How many mentions it has. A part that's used twice counts twice. A count past 9,223,372,036,854,775,807 is given as that number. |
| `judge(facts)` | An ordinary answer, which is read and combined like any other. |
| `brief(facts)` | The judged answer without its needless reasons. See [Brief answers](#brief-answers). |
| `shortcuts(facts)` | Each way that one question could close the case: a `label`, the `truth` to resolve it to, and the `outcome`. They're in the order of the facts asked about, with yes before no. A settled rule has none. |
| `is_judged_whole()` | Whether the rule is within the limit below. |

A *filling* makes each open fact yes or no, the same at every mention. `judge` decides in three steps.
1. If judging each part by itself gives a yes or a no, that's the answer. It's the one that you'd get by combining answers.
2. Otherwise it's yes or no if every filling agrees. Its reasons are in order of first mention, and there may be none, as for `a.or(a.not())`.
3. Otherwise it's held up by exactly the open facts that can matter, which are those that flip the result under some filling of the rest.

**The limit is 12 repeated labels,** which are those that the rule mentions more than once. They count even if their facts are known. In a rule with more, each part is always judged by itself, whatever the facts, and the rule's shortcuts follow from that. Stating a shared block of conditions just once can keep a rule within the limit, as in `basic.and(a.or(b))` in place of `basic.and(a).or(basic.and(b))`.

### Brief answers
A judged answer can give reasons that made no difference. `brief` leaves them out, which suits a decision letter.

```stet
import local/truth { Facts, Rule }

fn main() {
  resident = Rule<Text>.of("resident")
  rule = Rule.any([resident.and(Rule.of("over65")), resident.and(Rule.of("low")), Rule.of("veteran")])

  var facts = Facts<Text>()
  for label in ["resident", "low", "veteran"] { facts.report(label, :no) }
  Console.print(rule.judge(facts).explain())  // no (resident: no, low: no, veteran: no)
  Console.print(rule.brief(facts).explain())  // no (resident: no, veteran: no)
}
```

A reason is *needless* if the rule, judged on just the other reasons, still gives the same yes or no. A brief answer has the judged answer's truth, and the rest of its reasons in the same order. There may be none left. If the judged answer is held up, the brief one is the same.

Where reasons can stand in for each other, enough of them stay to settle the rule. Repeated facts are preferred, and then earlier ones, so `a.or(b)` gives `yes (a: yes)` when both are yes. That isn't always the shortest choice. A brief no may leave out a second ground for refusal, so overturning its reasons may not overturn the decision. The judged answer is there for that.

## Combining answers
You can also start from each fact's answer, and combine those with no kept rule.

```stet
import local/truth { fact }

fn main() {
  adult = fact("adult", :yes)
  student = fact("student", :unknown)
  employed = truth.pool("employed", [:yes, :no])  // Two sources disagree.

  eligible = adult.and(student.or(employed))
  Console.print(eligible.explain())  // contradictory (student: unknown, employed: contradictory)
  Console.print("{eligible.missing()}")  // ["student"]

  // Once the applicant is known to be a student, the dispute no longer matters.
  later = adult.and(fact("student", :yes).or(employed))
  Console.print(later.explain())  // yes (adult: yes, student: yes)
}
```

| To get an answer | It gives |
|-|-|
| `fact(label, truth)` | One fact. |
| `pool(label, reports)` | One fact, pooled from several reports. |
| `facts.get(label)` | One fact, as a `Facts` has it now. |
| `a.and(b)`, `all(parts)` | Yes if every part is yes, and no if some part is no. |
| `a.or(b)`, `any(parts)` | Yes if some part is yes, and no if every part is no. |
| `at_least(n, parts)` | Yes if n parts are yes, and no if too many are no for that to happen. |
| `a.not()` | Yes for no, and no for yes. For "at most n", write `at_least(n + 1, parts).not()`. |

If a check uses a label twice, give it the same truth both times. A `Facts` does that for you, as long as you get all of the check's facts again after each report.

Each part is judged by itself. So `a.or(a.not())` is held up until `a` is known, and `a.or(a.and(b))` asks about `b`, which can't matter. A kept rule avoids both.

## Time and memory
**Combining answers** in a chain takes linear time, whichever side it grows on, as long as you don't keep the earlier answers. Each call takes its parts, so an answer or a list that you use again is copied.

**Kept rules** take this long:

| Call | Its time |
|-|-|
| Building a rule | It's linear in the calls. |
| `mention_count` | It's constant. |
| `judge` | It's linear in the mentions. Each repeated fact that's open can double it, up to the limit. |
| `shortcuts` | It can take as long as judging twice for each fact that's asked about. |
| `brief` | It judges the rule once, and then once for each reason, on the others that remain. So it's quadratic in a rule with many reasons. A repeated fact that isn't among those others is open, and can double the time of that trial even if it was reported. |

**Judging takes roughly 100 to 130 bytes of memory for each mention,** and a part that's used twice is judged twice. So a small rule whose parts share parts can be huge. If each of 37 courses needs the two before it, the last has 48 million mentions, and takes nearly 5 GB. Every call that reads a rule, apart from `mention_count()`, goes through all of its mentions, so ask that first to turn a huge rule away. Combining answers suits such a check, since a part's answer is worked out once however often it's used.

The tests hold the package to these times. Those in seconds are for an optimized build.

| The job | It's done within |
|-|-|
| Combining a list of 100,000 facts, or a chain of 50,000 calls or more, of any kind, that grows on the left, on the right or at both ends | A test's time limit |
| Building and judging a rule with 12 repeated labels and 200 mentions, or a kept chain of 50,000 calls | 1 second |
| A brief answer for either of two rules with about 1,000 reasons | 1 second |
| Building and counting a rule of 100,000 courses | 1 second |
| A brief answer for the diagnosis rule, with 3,000 diagnoses | 3 seconds |
| The diagnosis rule's shortcuts, with 1,000 diagnoses and no facts | 3 seconds |

The diagnosis rule uses a block of conditions twice: (all of 12 conditions, and any of the diagnoses) or (those conditions, and one more fact). Its times have to hold whatever the order and negations of its parts, so the tests draw those at random, and its facts too.

## What's proved
Stet's prover checks these for every input. [laws/README.md](laws/README.md) says where to find the proofs.

**A yes or a no can be trusted, and a held-up answer says what to ask.** These four laws hold however you nest the calls that combine answers, as long as each label has one truth. They also hold for a kept rule's judged answer, however many labels it repeats.
- A yes or a no never rests on a fact that's missing or disputed.
- Filling in unknowns, or resolving contradictions, never changes a yes or a no. A later report that disputes one of its reasons can still undo it.
- The reasons for a yes or a no produce it alone, whether the other facts are unknown or anything else. For a kept rule, that means judging it on just those reasons.
- An answer that's held up names something to ask about. If no definite fact changes, clearing up all that it names settles it, and clearing up only others doesn't.

**When you combine answers,** these hold too.
- De Morgan's laws hold for all four values, for `and`, `or`, `all`, `any` and `at_least`, with the same reasons on both sides.
- If each label has one truth and none is contradictory, no answer is contradictory. So the same calls serve for three-valued truth.
- `pool` and `Facts.report` never hide a disagreement or invent one, whatever order the reports come in.
- Reasons stay in the order of the parts, and `reasons_in_order`, `settled_by`, `to_ask`, `missing` and `conflicting` list them that way. Each fact is listed once, where it was first passed on.
- Two answers are `==` exactly when they have the same truth and the same reasons, in any order. So swapping the sides of `and` or `or` gives an equal answer.
- Two calls of `fact` that give one label different truths aren't pooled. They combine to the same truth as two facts with different labels would.

**When you judge a kept rule,** the package turns it into an internal form, and then judges that. The judging is proved, but it's only tested that the form matches the rule that you wrote.
- With at most 12 repeated labels, a judged answer is yes or no exactly when every filling agrees. If it's held up, it asks about every open fact that can matter, and no other.
- With more, each part is judged by itself.
- On both sides of the limit, a brief answer has the judged answer's truth, and gives no reason that the judged answer doesn't. If it's held up, it gives them all.
- On both sides too, judging the rule on just the reasons for a brief yes or no gives that truth, and doesn't if any one of them is left out.
- `Rule.of` counts one mention. Every other call that builds a rule counts the sum of its parts' counts, up to the largest Int.

**No call panics,** on answers or on kept rules.

**The proofs stop here.**
- Each is checked for a few types of label at most: Int, Text or the demo's variant.
- If you combine a judged or brief answer with others, each call still does what's claimed of it. But the four laws about trusting and asking aren't proved of the combination.
- They say nothing about time or memory. A very deeply nested label can run out of stack as it's hashed, compared or printed.

## What's only tested
- When you combine answers and use no fact twice, each fact that's asked about could tip the answer. The tests compare that with two-valued logic, on generated checks.
- A kept rule's internal form matches the rule as it was written, and judging each part by itself gives what combining answers does. The tests compare that with a slow model that tries every filling.
- The same model checks the order of a kept rule's labels and reasons, its shortcuts, the order of a brief answer's reasons, and which reasons it keeps when it has a choice.
- De Morgan's laws hold for kept rules. They're tried on generated ones.
- `explain` has the right wording and order, and is always one line. The tests compare it with another slow model, which also checks every call that combines answers.
- Other types of label work, such as records.
- A judged or brief answer combines with others as any answer does. That's tried on a few examples.
- The package meets the times in the last table under [Time and memory](#time-and-memory).
- A user's program can be proved and released. The tests release this page's examples and the demo, as written, in a new project, and check that changing an answer's truth or reasons doesn't compile there. They also release a program that makes every call, for eight types of label, one of them with `must not panic` and `must terminate`. Four of those types are in slow/more_labels.sh, which is run by hand.

To change the package itself, start with [DEVELOPING.md](DEVELOPING.md).
