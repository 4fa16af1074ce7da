# Working on this package
README.md is for the package's users, and NOTES.md has the rules that a change has to keep. Before a change lands, `stet prove --thorough` and `stet test --thorough --scripts` have to pass.

## The code
Users import one module, `truth`. These files are its parts.

| File | What's in it |
|-|-|
| truth.stet | The module's imports, and `Truth`. |
| answer.stet | `Answer`, and the calls that start one from a fact or read it. |
| connectives.stet | `not`, `and`, `or`, `at_least`, `all` and `any` on answers. |
| reason_order.stet | How an answer keeps its reasons in order. |
| facts.stet | `Facts`, which pools reports as they arrive. |
| rule.stet | The public calls on a `Rule`. |
| rule_answers.stet | How a rule gets its judged or brief `Answer`. |

A kept rule goes through these private modules, in this order.

| File | What it does |
|-|-|
| formula.stet | Keeps the rule as a tree, and folds away the nodes that change nothing. |
| layout.stet | Numbers its labels, and lays the tree out as a circuit. |
| circuit.stet | Works out each part of a circuit by itself. |
| scenarios.stet | Judges a circuit as a whole. |
| brief.stet | Leaves out the needless reasons. |

[laws/README.md](laws/README.md) maps the proofs.

## The tests
Stet gives two folders similar names: tests/ is for tests written in Stet, and test/ is for scripts.

| Where | What goes there | What runs it |
|-|-|-|
| NAME.tests, beside NAME.stet | That module's own tests, which can see its private names. truth.tests has the examples of answers. | `stet test` |
| tests/ | Tests that see the package as a user does: examples of kept rules, the slow models, the laws on generated rules, and long chains. helpers.tests has what they share. | `stet test` |
| test/ | Shell scripts, for what needs a release or an optimized build. | `stet test --scripts` |
| speed/ | Programs that time an optimized build against the limits in README.md. | test/speed.sh |
| slow/ | Scripts that take too long to run on every change. | You, by hand |

A slow model or a spec function may look like a copy of the code that it checks. Keep them apart, since one slip would otherwise change both.

## A user's release
Our proofs only cover the types of label that this project uses. When a user releases a program, Stet checks the generic code again for their type, and a proof that fails there stops their release. It has to prove these:
- **Each guard,** without the help of long claims. So the facts that guards need are in a `where` or a short claim.
- **Each `proved require`.** So in generic code, a condition that takes a long proof is a condition of the function's claims instead. Callers still have to meet it to prove their own claims.
- **Every step of a function that builds an `Answer` or a `Layout`,** since those types have claims. So only small functions build one. Some of their proofs need extra steps for a user's label, most often one that has `()` in it.
- **That each loop ends,** if the user writes `must terminate`. That check can't use claims either, so three loops count their steps in a list, which it knows can't grow forever.

Each place that's shaped by this has a comment that begins `For a user's release`. **Keep those comments.** `stet prove --prune` only tries our own labels, so it would delete a step that only a user needs, unless that step has a comment of its own. Such a step's comment adds `(this comment stops pruning)`. Mark any new one the same way.

`stet prove` can't tell whether a user's release still works. Two scripts do, for four types of label each. test/any_label.sh runs with the tests. After changing generic code or pruning, also run `sh slow/more_labels.sh`.
