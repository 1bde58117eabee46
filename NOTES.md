# Notes

## Open questions about the spec
- **What do the logs look like?** The spec gives no format. They are three CSV files, and a batch's
  weight, target, tolerance and required stirring time come from its `load` row in the mixer log.
- **Which rounds are "past rounds"?** All those in the logs. A batch is judged with hindsight, so a
  later batch can teach an effect that explains an earlier one.
- **Does a colorant act alike in every paint?** The spec asks for one effect for each colorant, so
  effects are taken to be linear and the same in every batch. Real colorants are stronger in a deep
  base than in a white one, so give the program the logs of similar paints.
- **Is a round avoidable if the batch was already within tolerance?** It's counted so, even if the
  technician meant to get closer still.

## Rules that must always hold
1. A reading belongs to the moment its sample was drawn, however late it was measured.
2. Each dispensed gram appears in exactly one round.
3. A sample drawn before the required stirring time never teaches a colorant's effect.
4. The program never gives an effect that the logs can't tell apart from another colorant's.
5. An addition is only said to undo an overshoot if there was one earlier in the same batch.
6. No hour is lost twice, and a batch never loses more time than it spent in the mixer.
7. The order of the rows in a log changes nothing in the report.
