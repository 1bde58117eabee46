# Notes

## Open questions about the spec
- **Should a reading with a CHECK still set a batch's strength once a repeat agrees?** It does, as a strong
  paint needs that. But a repeat only confirms the last reading. If 77 was typed for an earlier 74, a
  batch at 72.01 is told `50.3 g of black … (strength 2.29)` under its CHECK lines, and needs 125.8 g.
- **Is taking back too much mending lost time, even if the batch was still off in another way?** It is, as
  the owner calls that hour right in a batch that would have passed. Such a round is AVOIDABLE with no UNDO.

## Rules that must always hold
1. A reading belongs to the moment its sample was drawn, however late it was measured.
2. Each dispensed gram appears in exactly one round.
3. A sample drawn before the required stirring time never teaches a colorant's effect.
4. The program never gives an effect that the logs can't tell apart from another colorant's.
5. An addition is only said to undo an overshoot if there was one earlier in the same batch.
6. No moment of a mixer's time is lost twice, and a batch never loses more time than it spent there.
7. The order of the rows in a log changes nothing in the report or the advice.
8. A CHECK changes no effect, mark or hour, and what a premature sample read never changes a CHECK.
9. Advice to add or unload rests on a trusted sample that contains everything dispensed into the batch.
10. What a premature sample read never changes any advice.
11. The advised grams, exactly as printed, are predicted to bring the batch within tolerance, by known
    effects alone.
12. A sample drawn as advised is never premature.
13. `--share` never changes which step a batch gets, or which colorants are advised.
14. No advised amount is ever 0 g, or more than it would be without `--share`.
15. Nobody is told to add or unload on a repeat sample that's farther than the tolerance from the trusted
    one before it.
16. An undo always works against a colorant that its named round overshot with.
17. Repeating a trusted sample, with the same reading, changes no overshoot or undo.

## Other rules
### Logs
- The logs are three CSV files, and a batch's weight, target, tolerance and required stirring come
  from its `load` row in the mixer log.
- One bad row stops the report. That includes a row for a batch that's never loaded or isn't in its
  mixer at the time, a second load or unload, and a start or stop that doesn't alternate.
- Logs are refused if two batches have the same mixer and each is loaded before the other leaves. A
  batch leaves at its unloading, or else at the latest of its loading, additions and draws. The
  message names the mixer, the first pair to clash and the later load's line.
- A header that names any column twice is refused. A log that isn't UTF-8 counts as unreadable.
- Names of batches, mixers and colorants are case-sensitive.
- A mixer stirs only from a `start` to a `stop` or the `unload`. A batch needn't be unloaded yet.
- Identical dispenser rows are separate shots. A row of 0 g is ignored, and a negative one refused.
- Grams and kilograms have up to three decimals. Colors lie within ±1,000,000, a tolerance is from
  0.000001 to 1,000,000, and `stir_minutes` is at most 1,000,000.
- Readings with the same batch and `drawn` time are of one sample, and are averaged.
- A batch's times are shown at the UTC offset of its `load` row.

### Rounds
- An addition at the very moment of a draw isn't in that sample, and doesn't make it premature.
- Until something is added, the required stirring counts from loading.
- A round lasts from the previous draw, or the loading, to its own draw.
- Additions after the last sample make a round that's "never sampled". It lasts from the first of them
  until the mixer has run for the required stirring since the last, or to the unloading if that comes
  first. If the batch isn't unloaded, it ends at the last of them.
- So if the mixer stops before a last shot is stirred in, its round lasts until the unloading.

### Effects
- A batch is judged with hindsight, so a later batch can teach an effect that explains an earlier one.
- A colorant has one effect, which is linear and the same in all paints.
- Every trusted reading counts in full, however wild. With no lesson to spare, an effect is used
  unchecked.
- A dose is grams for each kilogram that was loaded. The colorant's own weight isn't counted.
- What's added before a batch's first trusted sample teaches nothing, as no color is known before it.
- An effect is unknown if the colorant is in no lesson, if its doses follow others' so closely that
  its variance grows more than a hundredfold, or if its standard error is half its size or more. The
  variance has to grow so both as the lessons stand, and when each set of colorants that were added
  together counts the same, however large or frequent its lessons.
- A colorant with an unknown effect is never marked. Others in its round still can be.

### Readings to check
- A trusted sample's best color is the one that, in place of its reading, would give the refitted
  lessons the least sum of squared misses. Its gain is how much that sum would fall. A sample with no
  single best color is skipped.
- Two trusted samples with nothing added between them don't count toward a CHECK, as that lesson isn't
  in the fit or the typical miss. So a repeat sample neither brings a CHECK nor takes one away.
- A sample gets a CHECK if its gain is at least 99% of the greatest in the logs, above its batch's
  tolerance squared, and above 25 times the square of the typical miss with its best color in place.
- Colorants whose doses keep a ratio to about a millionth count as one, as in the typical miss. A gain
  within a billionth of a limit counts as equal to it.
- A CHECK of a sample with several readings gives their mean.
- CHECK lines come straight after "A lesson is typically…", in the stories' order.

### Marks and hours
- An excess is sized by its own round, and not by the finished recipe.
- Only an overshoot's mending is counted as lost, even if none of the overshooting round was needed.
- A shot that's taken back within its round isn't marked, if the round ends within tolerance.
- Tinting paint that had passed is avoidable, even if the technician meant to get closer still.
- A round with no trusted reading is judged by an estimate, from the effects and the trusted reading
  before or after it that has less tinting in between. If there's no estimate, it has no overshoot,
  and later rounds aren't blamed on earlier overshoots.
- A colorant overshoots if its excess moved the color by more than half the tolerance. The round's
  whole excess also has to be above the tolerance, or to have made the miss a tenth of it worse.
- While an earlier excess is in the paint, a colorant is only blamed for what's too much both with
  that excess and without it.
- A colorant helps a miss if the best amount of it would shrink the miss by a tenth of the tolerance,
  or move the color by more than half the tolerance.
- A colorant works against an overshoot if it helps the miss, and some amount of it would shrink the
  whole excess, or one colorant's, by a tenth of the tolerance. One that only cancels the side effect of
  an undo in its own round isn't marked.
- A batch would have had a use for a colorant if it would still have been out of tolerance, and the
  colorant would have helped.
- A colorant that takes back mending that went too far isn't an undo, unless it points against a colorant
  that was too much in the round that it would name. An angle within a billionth of a right one isn't
  against.
- A round only mends an overshoot if each of its colorants is an undo or takes back such mending, or if the
  batch would have passed by then without the excess.
- An undo is put down to the colorant whose remaining excess it works against most, and names the
  latest round that overshot with that colorant.
- A round with no additions mends nothing. It only ends the blame on an overshoot if its own reading makes
  the difference, by passing or by showing that the miss is no longer the excess.
- An avoidable round loses all its time, less any stirring that the last needed round still lacked.
- A batch's first round is never avoidable, and nor is sampling again after a trusted sample.
- Each round that says "not judged" or "not checked for overshoots" counts once as not fully judged.
  If there are any, the report's last line gives their number.

### Advice
- Advice comes from the logs alone, and not from the clock, so `sample from` may name a time that's past.
- Batches that were loaded into one mixer at the same moment are all waiting, unless they're unloaded.
- The time to sample from, and the stirring that's lacking, are rounded up to whole minutes.
- With `stir_minutes` of 0, a sample doesn't wait for the minute after a shot. A shot at 10:25:00 gives
  `sample from 10:25`, and a sample logged at 10:25:00 doesn't contain it, so the advice is then to
  sample from 10:25 once more.
- Only a batch's last two samples are compared, and a gap within a billionth of the tolerance counts as
  within it. A repeat that agrees lifts the hold of every CHECK in its batch, until more is added.
- An amount that's halfway between two tenths of a gram is rounded up.
- A set of colorants has no single best amounts if, to about a billionth, two of their effects lie on
  one line or three in one plane.
- A prediction within a billionth of the tolerance, or of half of it, counts as within it. A strength
  within a billionth of 1.1 counts as 1.1. A mix within a billionth of ten times the batch's ΔE isn't
  wasteful, and a lesson within a billionth of half the tolerance gives no strength.
- No amount is advised that's too large for the dispenser's log, which is about 9 billion tonnes.
- A batch's strength is used unrounded, and has no upper limit. Its own lessons count toward the effects
  too, however small. Whether one is large enough for the strength goes by the net change that its
  colorants are predicted to make, at their usual strength.
- A strong batch's prediction counts as made by known effects alone: only colorants with known effects
  are used, each multiplied by the batch's strength.

### Holding back
- `--share` takes a whole number from 50 to 100, and only goes with `--next`, even if it's 100. If it's
  given twice, only the last counts.
- It's for a batch with no two trusted samples that have an addition between them. An addition counts
  even if its colorant's effect is unknown.
- The mix is chosen first. The share is taken of each amount as it would be printed, and is rounded to
  0.1 g. The prediction is for those grams.
- If the share isn't predicted to pass, the least whole percent above it that is takes its place. Each
  percent is tried as it's rounded, so a higher one needn't pass too. The mix itself isn't chosen again.
- A line that's held back ends with the percent that was used, even if rounding leaves its amounts as they
  were. A share of 100 holds nothing back.
