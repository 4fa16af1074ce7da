# truth
A Stet package for checks that run before all the facts are in, or after two sources have disagreed. A fact is `:yes`, `:no`, `:unknown` or `:contradictory`, and every answer carries the facts that settled it, or the ones still worth asking about.

Add this folder to your project with `stet add DIR local/truth`, and then:

```stet
import local/truth { fact }

fn main() {
  adult = fact("adult", :yes)
  student = fact("student", :unknown)
  employed = truth.pool("employed", [:yes, :no])  // Two sources disagree.

  eligible = adult.and(student.or(employed))
  Console.print(eligible.explain())  // contradictory (student: unknown, employed: contradictory)
  Console.print("{eligible.missing()}")  // ["student"]

  // Once the applicant is known to be a student, the dispute no longer matters.
  later = adult.and(fact("student", :yes).or(employed))
  Console.print(later.explain())  // yes (adult: yes, student: yes)
}
```

The demo follows an application as its reports arrive. Run it with `stet run demo/main.stet`.

## Calls
A label can be of any type that can be a Map's key and owns its data, such as Text, Int, or your own variant or record. If a rule uses a label twice, give it the same truth both times. A `Facts` does that for you, as long as you get all of a rule's facts again after each report.

| To get an answer | It gives |
|-|-|
| `fact(label, truth)` | One fact. `Truth.of` converts a Bool, or an optional one. |
| `pool(label, reports)` | One fact from several reports. It's contradictory if any two disagree, and an unknown report adds nothing. |
| `facts.get(label)` | One fact from a `Facts<Label>()`, whose `report` pools reports as they arrive, and whose `resolve` replaces them. |
| `a.and(b)`, `all(parts)` | Yes if every part is yes, and no if some part is no. |
| `a.or(b)`, `any(parts)` | Yes if some part is yes, and no if every part is no. |
| `at_least(n, parts)` | Yes if n parts are yes, and no if too many are no for that to happen. |
| `a.not()` | Yes for no, and no for yes. For "at most n", write `at_least(n + 1, parts).not()`. |

An answer that's neither yes nor no is *held up*. It's contradictory if a contradictory fact is among those holding it up, and otherwise unknown. So `unknown or contradictory` is contradictory, and so is `unknown and contradictory`. **That differs from Belnap's logic,** where they're true and false.

| To read an answer | It gives |
|-|-|
| `truth` | One of the four values, which has `is_definite()` and `to_bool()`. |
| `settled_by()` | The labels behind a yes or a no, from every part that agrees with it. |
| `to_ask()` | The labels that are holding it up. `missing()` and `conflicting()` give each kind. |
| `reasons` | Either of those, as a Set of facts that each have a `label` and a `truth`. Don't rely on its order. |
| `reasons_in_order()` | The same facts as a list. Every list is in the order of the parts that passed its facts on. |
| `explain()` | A line of text for people to read, if the labels can be printed. A line break or another control character in a label is shown as �. |

Each part is judged by itself. So `a.or(a.not())` is held up until `a` is known, and a rule that uses a fact twice may ask about one that can't matter, as `a.or(a.and(b))` does about `b`. A kept rule avoids both.

A chain of calls takes linear time, whichever side it grows on, as long as you don't keep the earlier answers. Each call takes its parts, so an answer or a list that you use again is copied.

## Kept rules
A `Rule` is built from labels alone, and is judged as a whole, so a fact that it uses twice can't hold it up for nothing.

```stet
import local/truth { Facts, Rule }

fn main() {
  married = Rule<Text>.of("married")
  rule = married.and(Rule.of("joint_low")).or(married.not().and(Rule.of("own_low")))

  var facts = Facts<Text>()
  facts.report("joint_low", :yes)
  Console.print(rule.judge(facts).explain())  // unknown (married: unknown, own_low: unknown)
  Console.print("{rule.shortcuts(facts).map(found => found.label)}")  // ["married", "own_low"]

  // With both incomes low, it doesn't matter whether the applicant is married.
  facts.report("own_low", :yes)
  Console.print(rule.judge(facts).explain())  // yes (joint_low: yes, own_low: yes)
}
```

| Call | It gives |
|-|-|
| `Rule.of(label)` | The rule that one fact is yes. |
| `a.and(b)`, `a.or(b)`, `a.not()`, `Rule.all(parts)`, `Rule.any(parts)`, `Rule.at_least(n, parts)` | A rule made of others, which it shares and doesn't copy. |
| `labels()` | Each label once, in order of first mention. |
| `mention_count()` | How many mentions it has, in constant time. A part that's used twice counts twice. A count past 9,223,372,036,854,775,807 is given as that number. |
| `judge(facts)` | An ordinary answer, which is read and combined like any other. |
| `brief(facts)` | The judged answer without its needless reasons. See [Brief answers](#brief-answers). |
| `shortcuts(facts)` | Each way that one question could close the case: a `label`, the `truth` to resolve it to, and the `outcome`. They're in the order of the facts asked about, with yes before no. A settled rule has none. |
| `is_judged_whole()` | Whether the rule is within the limit below. |

A fact is *open* if it's unknown or contradictory, and a *filling* makes each open fact yes or no, the same at every mention.
1. If the calls on answers would give a yes or a no, `judge` gives that answer.
2. Otherwise it's yes or no if every filling agrees. Its reasons are in order of first mention, and there may be none, as for `a.or(a.not())`.
3. Otherwise it's held up by exactly the open facts that can matter: those that flip the result under some filling of the rest.

**The limit is 12 repeated labels,** which are those that the rule mentions more than once. A rule with more always gets the answer that the calls on answers would give, whatever the facts, and its shortcuts follow from that. Repeated labels count even if their facts are known. Stating a shared block of conditions just once can keep a rule within the limit, as in `basic.and(a.or(b))` in place of `basic.and(a).or(basic.and(b))`.

Building takes time linear in the calls, and judging in the mentions. Each repeated fact that's open can double the time to judge, up to the limit. `shortcuts` can take as long as judging twice for each fact that's asked about.

**Judging takes roughly 100 to 130 bytes of memory for each mention,** and a part that's used twice is judged twice. So a small rule whose parts share parts can be huge. If each of 37 courses needs the two before it, the last has 48 million mentions, and takes nearly 5 GB. Every call that reads a rule, apart from `mention_count()`, goes through all of its mentions, so ask that first to turn a huge rule away. The calls on answers suit such rules, since a part's answer is worked out once however often it's used.

## Brief answers
A judged answer can give reasons that made no difference. `brief` leaves them out, which suits a decision letter.

```stet
import local/truth { Facts, Rule }

fn main() {
  resident = Rule<Text>.of("resident")
  rule = Rule.any([resident.and(Rule.of("over65")), resident.and(Rule.of("low")), Rule.of("veteran")])

  var facts = Facts<Text>()
  for label in ["resident", "low", "veteran"] { facts.report(label, :no) }
  Console.print(rule.judge(facts).explain())  // no (resident: no, low: no, veteran: no)
  Console.print(rule.brief(facts).explain())  // no (resident: no, veteran: no)
}
```

A reason is *needless* if the rule, judged on just the other reasons, still gives the same yes or no. A brief answer has the judged answer's truth, and the rest of its reasons in the same order. There may be none left. If the judged answer is held up, the brief one is the same.

Where reasons can stand in for each other, enough of them stay to settle the rule. Repeated facts are preferred, and then earlier ones, so `a.or(b)` gives `yes (a: yes)` when both are yes. That isn't always the shortest choice. A brief no may leave out a second ground for refusal, so overturning its reasons may not overturn the decision. The judged answer is there for that.

`brief` judges the rule once, and then once for each reason, on the others that remain. So it's quadratic in a rule with many reasons. A repeated fact that isn't among those others is open, and can double the time of that trial even if it was reported.

## What's proved
**Answers.** These laws hold however the calls on answers are nested, as long as each label has one truth. They're in proved.stet, and each call's own claims are in truth.stet.
- A yes or a no never rests on a fact that's missing or disputed.
- Filling in unknowns, or resolving contradictions, never changes a yes or a no. A later report that disputes one of its reasons can still undo it.
- The reasons for a yes or a no produce it alone, whether the other facts are unknown or anything else.
- An answer that's held up names something to ask about. If no definite fact changes, clearing up all that it names settles it, and clearing up only others doesn't.
- De Morgan's laws hold for all four values, for connectives, quantifiers and thresholds, with the same reasons on both sides.
- With no contradictory facts there are no contradictory answers, so the same calls serve for three-valued truth.
- `pool` and `Facts.report` never hide a disagreement or invent one, whatever order the reports come in.

These hold even where a label has two truths.
- The calls on answers keep reasons in the order of the parts, and `reasons_in_order`, `settled_by`, `to_ask`, `missing` and `conflicting` list them that way. Each fact is listed once, where it was first passed on.
- Two answers are `==` exactly when they have the same truth and the same reasons, in any order. So swapping the sides of `and` or `or` gives an equal answer.
- Two calls of `fact` that give one label different truths aren't pooled. They combine to the same truth as two facts with different labels would.

**Kept rules.** The package turns a rule into an internal form, and then judges that. The judging is proved, but that the form matches the rule you wrote is only tested. The claims are in rule.stet and laws/judging.stet.
- With at most 12 repeated labels, a judged answer is yes or no exactly when every filling agrees. If it's held up, it asks about every open fact that can matter, and no other.
- With more, each part is judged by itself.

The rest hold however many labels are repeated.
- The first four laws of answers hold for a judged answer too. In particular, judging the rule on just the reasons for a yes or a no gives the same truth.
- A brief answer has the judged answer's truth, and gives no reason that the judged answer doesn't. If it's held up, it gives them all.
- Judging the rule on just the reasons for a brief yes or no gives that truth, and doesn't if any one of them is left out.
- `Rule.of` counts one mention, and every other call that builds a rule counts the sum of its parts' counts, up to the ceiling.

**No call panics,** on answers or on kept rules.

**Where the proofs stop.**
- Each is checked for a few types of label at most: Int, Text or the demo's variant.
- If you combine a judged or brief answer with others, each call's own claims still hold, but the first four laws aren't proved of the combination.
- They say nothing about time or memory. A very deeply nested label can run out of stack as it's hashed, compared or printed.

## What's only tested
- If no fact is used twice, each one that's asked about could tip the answer. That's compared with two-valued logic, on generated rules.
- For kept rules: that the internal form matches the rule as it was written, that judging its parts by themselves matches the calls on answers, the order of its labels and reasons, its shortcuts, the order of a brief answer's reasons, and which it keeps when it has a choice. Those are compared with a slow model in tests/rule_model.tests, which tries every filling. De Morgan's laws for kept rules are tested on generated ones.
- The wording of `explain`, the order of its reasons, and that it's always one line. That's compared with a slow model in tests/model.tests, which checks the other calls too.
- Other types of label, such as records.
- Combining a judged or brief answer with others, on a few examples.
- Speed: a list of 100,000 facts, and chains of 50,000 calls of each kind, which grow on the left, on the right or at both ends, finish within a test's time limit. In an optimized build, kept rules with 12 repeated labels and 200 mentions, and kept chains of 50,000 calls, are each built and judged within a second. Two rules with about 1,000 reasons each get a brief answer within a second, and a rule of 100,000 courses is built and counted within one.
- Speed when a block of conditions is used twice: (all of 12 conditions, and any of 3,000 diagnoses) or (those conditions, and one more fact) gets a brief answer within 3 seconds. With 1,000 diagnoses and no facts, so do its shortcuts. That's timed on rules whose order, negations and facts are drawn.
- That a user's program can be proved and released. The examples above and the demo are, as written, in a new project, where changing an answer's truth or reasons doesn't compile. So is a program that makes every call, for eight types of label, and with `must not panic` and `must terminate`. Four of those types are in slow/more_labels.sh, which is run by hand.
