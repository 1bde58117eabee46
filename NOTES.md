# Notes

No question about the spec is open.

## Rules that must always hold
1. A reading belongs to the moment its sample was drawn, however late it was measured.
2. Each dispensed gram appears in exactly one round.
3. What a premature sample read never changes an effect, a CHECK or any advice.
4. The program never gives an effect that the logs can't tell apart from another colorant's.
5. An undo always names an earlier round of its batch, and works against a colorant that was too much in it.
6. Repeating a trusted sample, with the same reading, changes no overshoot or undo.
7. No moment of a mixer's time is lost twice, and a batch never loses more time than it spent there.
8. The order of the rows in a log changes nothing in the report or the advice.
9. A CHECK changes no effect, mark or hour.
10. Advice to add or unload rests on a trusted sample that contains everything dispensed into the batch. If
    that sample is a repeat, it's within the tolerance of the trusted one before it.
11. The advised grams, exactly as printed, are predicted to bring the batch within tolerance, by known
    effects alone, each multiplied by the batch's strength.
12. A sample drawn as advised is never premature.
13. `--share` never changes which step a batch gets, or which colorants are advised. No advised amount is
    ever 0 g, or more than it would be without `--share`.

## Other rules
### Logs
- One bad row stops the report. That includes a row for a batch that's never loaded or isn't in its
  mixer at the time, a second load or unload, and a start or stop that doesn't alternate.
- Two batches are in one mixer at once if each is loaded before the other leaves. A batch leaves at its
  unloading, or else at the latest of its loading, additions and draws. The refusal names the mixer, the
  first pair to clash and the later load's line.
- A header that names any column twice is refused. A log that isn't UTF-8 counts as unreadable.
- Names of batches, mixers and colorants are case-sensitive.
- A mixer stirs only from a `start` to a `stop` or the `unload`.
- Identical dispenser rows are separate shots. A row of 0 g is ignored, and a negative one refused.
- Grams and kilograms have up to three decimals. Colors lie within ±1,000,000, a tolerance is from
  0.000001 to 1,000,000, and `stir_minutes` is at most 1,000,000.
- Readings with the same batch and `drawn` time are of one sample. A CHECK gives their mean.

### Rounds
- An addition at the very moment of a draw isn't in that sample, and doesn't make it premature.
- Until something is added, the required stirring counts from loading.
- A round lasts from the previous draw, or the loading, to its own draw.
- Additions after the last sample make a round that's "never sampled". It lasts from the first of them
  until the mixer has run for the required stirring since the last, or to the unloading if that comes
  first. If the batch isn't unloaded, it ends at the last of them.

### Effects
- A batch is judged with hindsight, so a later batch can teach an effect that explains an earlier one.
- An effect is in proportion to the dose, which is grams for each kilogram that was loaded. The colorant's
  own weight isn't counted.
- An effect is unknown if the colorant is in no lesson, if its doses follow others' so closely that
  its variance grows more than a hundredfold, or if its standard error is half its size or more. The
  variance has to grow so both as the lessons stand, and when each set of colorants that were added
  together counts the same, however large or frequent its lessons.
- A colorant with an unknown effect is never marked. Others in its round still can be.

### Readings to check
- A trusted sample's best color is the one that, in place of its reading, would give the refitted
  lessons the least sum of squared misses. Its gain is how much that sum would fall. A sample with no
  single best color is skipped.
- A sample gets a CHECK if its gain is at least 99% of the greatest in the logs, above its batch's
  tolerance squared, and above 25 times the square of the typical miss with its best color in place.
- A repeat isn't in the typical miss, and neither brings a CHECK nor takes one away.
- Colorants whose doses keep a ratio to about a millionth count as one, as in the typical miss.
- CHECK lines come straight after "A lesson is typically…", in the stories' order.

### Overshoots and undos
- A round with no trusted reading is judged by an estimate, from the effects and the trusted reading
  before or after it that has less tinting in between. If there's no estimate, it has no overshoot,
  and later rounds aren't blamed on earlier overshoots.
- A colorant overshoots if its excess moved the color by more than half the tolerance. The round's
  whole excess also has to be above the tolerance, or to have made the miss a tenth of it worse.
- An excess is sized by its own round, and not by the finished recipe. While an earlier excess is in the
  paint, a colorant is only blamed for what's too much both with that excess and without it.
- A colorant helps a miss if the best amount of it would shrink the miss by a tenth of the tolerance,
  or move the color by more than half the tolerance.
- A colorant is mending if it helps the miss, some amount of it would shrink the whole excess or one
  colorant's by a tenth of the tolerance, and the batch would have had no use for it without the excess.
  One that only cancels the side effect of an undo in its own round isn't marked.
- A batch would have had a use for a colorant if it would still have been out of tolerance, and the
  colorant would have helped.
- Mending is put down to the colorant whose remaining excess it works against most, and to the latest
  round that overshot with that colorant. It's an undo if it's more than a right angle from a colorant
  that was too much in that round. Otherwise it only takes back mending that went too far.
- A round with no additions mends nothing. It only ends the blame on an overshoot if its own reading makes
  the difference, by passing or by showing that the miss is no longer the excess.

### Hours
- A round only mends an overshoot if each of its colorants is mending, or if the batch would have passed by
  then without the excess. So taking back too much mending is lost time, even if the batch was still off in
  another way, and such a round is AVOIDABLE with no UNDO.
- Only an overshoot's mending is counted as lost, even if none of the overshooting round was needed.
- Tinting paint that had passed is avoidable, even if the technician meant to get closer still.
- An avoidable round loses all its time, less any stirring that the last needed round still lacked.
- A batch's first round is never avoidable, and nor is sampling again after a trusted sample.
- Each round that says "not judged" or "not checked for overshoots" counts once as not fully judged.
  If there are any, the report's last line gives their number.

### Advice
- Advice comes from the logs alone, and not from the clock, so `sample from` may name a time that's past.
- Batches that were loaded into one mixer at the same moment are all waiting, unless they're unloaded.
- If the mixer is stopped with stirring still to do, the step is to start it and stir for the time that's
  lacking. That time, and the time to sample from, are rounded up to whole minutes.
- With `stir_minutes` of 0, a shot at 10:25:00 gives `sample from 10:25`. A sample logged at 10:25:00
  doesn't contain that shot, so the advice is then to sample from 10:25 once more.
- Only a batch's last two samples are compared, and only if both are trusted. If they agree, the advice
  rests on the last, and any CHECK lines are still printed.

### Mixes and strength
- A mix is one, two or three colorants with known effects, in the amounts that come closest to the target,
  rounded to 0.1 g. It's usable if each is above 0 g, they total at most 100 g for each kilogram, and the
  predicted color is within tolerance.
- A mix is wasteful if the ΔEs that its amounts would each make alone, at the batch's strength, total more
  than ten times the batch's ΔE.
- A mix that isn't wasteful is preferred, then a prediction within half the tolerance, then fewer colorants,
  then fewer grams, and then earlier names.
- No amount is advised that's too large for the dispenser's log, which is about 9 billion tonnes.
- A batch's strength is the factor on all effects that best fits its own lessons. A lesson only counts if
  its colorants are all known, and at their usual strength are predicted to make a net change of more than
  half the tolerance. It counts toward the effects however small it is.
- A strength is used from 1.1 up, unrounded and with no upper limit.
- A reading with a CHECK still sets the strength, once a repeat agrees and the batch is advised again.

### Holding back
- `--share` only goes with `--next`, even if it's 100. If it's given twice, only the last counts.
- Any lesson ends the holding back, even if it's too small for a strength or its colorant's effect is unknown.
- The mix is chosen first. The share is taken of each amount as it would be printed, and is rounded to 0.1 g.
  Each percent is tried as it's rounded, so a higher one needn't pass too.
- A line that's held back ends with the percent that was used, even if rounding leaves its amounts as they
  were. A line with the whole mix has no such ending.

### Rounding
- An amount that's halfway between two tenths of a gram is rounded up.
- A number within a billionth of one of these limits counts as equal to it: the tolerance, half of it for a
  mix's prediction or a lesson's size, a strength of 1.1, a wasteful mix's ten times, a CHECK's three limits
  and a right angle. The half and the tenth of the tolerance that decide overshoots and undos are exact.
- A set of colorants has no single best amounts if, to about a billionth, two of their effects lie on
  one line or three in one plane.
