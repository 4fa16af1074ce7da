# A map of the proofs
A claim about one call is on that function, in the package's own files. This folder has the laws that compare several calls, and what all of the proofs rest on. None of it is built into a user's program. `stet prove` reaches the laws through ../proved.stet, which has to keep that name.

## The promises
Start here to see what's proved.

| File | What it promises |
|-|-|
| answers.stet | The laws of answers: De Morgan's, that reasons are enough, that filling in never reverses a yes or a no, that asking settles the rest, and that pooling ignores order. |
| kept_rules.stet | That a kept rule's judged answer obeys the laws about reasons, filling in and asking too. |

## The terms
The promises are written in these terms, and so are the claims on the code. Changing one changes what's promised. Some look like the code that they check, but keep them apart, or one slip would change both.

| In terms/ | What it defines |
|-|-|
| nestings.stet | `Nesting`, which stands for every way to nest the calls that combine answers. |
| order.stet | The order in which reasons are listed. |
| judgment.stet | A kept rule's verdict, and the labels that it names. It builds on the definitions at the end of ../circuit.stet. |
| brevity.stet | What it means for a brief answer to have just enough reasons. |

Two words recur. A *filling* makes every open label yes or no. A *scenario* does that to just the open labels that are repeated. The promises are about fillings, and the code only tries scenarios.

## The lemmas
These only help the prover, and promise nothing. Open one when a proof that uses it stops holding.

| In lemmas/ | What it shows |
|-|-|
| nesting_induction.stet | The laws of answers hold for a Nesting of any depth. |
| listing_order.stet | The log in ../reason_order.stet keeps reasons in order. |
| tallies.stet | How the counts of a threshold's yeses and noes behave. |
| plain_verdicts.stet | What verdicts and reasons mean when each part is judged by itself. |
| filled_circuits.stet | What a circuit comes to under a filling. |
| independent_parts.stet | If no open label is repeated, each open part can go either way, whatever the others do. |
| no_repeats.stet | So with no repeats, judging each part by itself asks about just what can matter. |
| repeated_labels.stet | Every filling agrees exactly when every scenario does. |
| labels_that_matter.stet | The scenarios show every label that can matter, and no other. |
| scenario_numbers.stet | Counting up to 2^n tries every scenario. |
| needed_reasons.stet | A brief answer only has to try each reason once. |
