# The lemmas

The claims in ../rules are mostly about her reactions. The lemmas here state the rules by the trainee's own moves, for any conversation. `stet prove` proves them, and the page never runs them.

A parameter named `at` is a position in the transcript, from 0. One named `end` limits the transcript to the lines before that position.

| File | What it shows |
|-|-|
| learning.stet | A fact is learned just when a move has shown it. Most of the others build on this, so read it first. |
| slipping.stet | Each rude move, repeated question and rash offer is marked as one, and costs marks. |
| refusing.stet | A courteous refusal earns full marks, and is always within reach. |
| promising.stet | Which moves make, keep, withdraw and break a promise, and that a settled one stays so. |
| passing.stet | What nobody who passes, or is ready for the desk, can have done. |
| praising.stet | What the debrief does and doesn't praise. |
| secrecy.stet | Nothing at the desk depends on a fact that hasn't been learned. |
| forecasting.stet | Saying a turn does what its forecast told. |
| careful.stet | Four careful turns earn 100 with any stranger. |

Some spec functions and tables here look like the code that they check. Keep them apart, or one slip would change both.
