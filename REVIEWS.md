# Reviews

## 2027-01-08, of commit 422e713
**Tried,** on the built program:
- 700 random plants with stops, ties, premature samples and typos. Shuffling the rows changed nothing. A
  separate model agreed on the effects and every line of `--next --share` in the 617 that it could fit,
  and on the CHECKs in those of them among the first 150.
- 50,000 batches tinted by a simulated, clumsy technician, searched for marks that make no sense.
- Odd numbers, times, names, quotes, line ends and `--share` values. Empty, doubled, swapped and cut-off
  logs, and a full disk.
- 50,000 batches with 200 colorants and 100 waiting, which took 2 s. Nothing panicked or hung.

Unless it says otherwise, a case below is the logs in example/ plus batch B, with these mixer rows. B's
other rows are on the same day, and each sample is well stirred and measured ten minutes after its draw.

    2027-01-04T14:00:00+01:00,B,load,M1,500,15,70,0,0,1
    2027-01-04T14:00:00+01:00,B,start,,,,,,,

### Bugs
**1. Black is said to undo an overshoot of black, after a round with unknown colorants.** Add these rows
to the dispenser and lab logs, and run the report.

    2027-01-04T15:00:00+01:00,B,black,250
    2027-01-04T16:00:00+01:00,B,chalk,1250
    2027-01-04T16:00:00+01:00,B,zinc,1250
    2027-01-04T17:00:00+01:00,B,black,125

    2027-01-04T14:20:00+01:00,2027-01-04T14:30:00+01:00,B,72,0,0
    2027-01-04T15:20:00+01:00,2027-01-04T15:30:00+01:00,B,68.02,-0.05,-0.14
    2027-01-04T16:20:00+01:00,2027-01-04T16:30:00+01:00,B,72,0,0
    2027-01-04T17:20:00+01:00,2027-01-04T17:30:00+01:00,B,70.01,-0.02,-0.07

- The program says of round 2 `OVERSHOOT: about 124 g of the 250 g of black was too much`, and of round 4
  `UNDO: the 125 g of black only worked against round 2's overshoot`. The summary counts it as undoing.
  Round 3 is "not judged", but round 4 has no such warning.
- Round 4 shouldn't be called an undo of round 2. README.md says that an undo "worked against an
  overshoot", and more black can't work against too much black. It worked against round 3's chalk and
  zinc. With 2500 g of white in their place, the program rightly names round 3. The hours lost are right.
- Other colorants do it too. Make round 3 1240 g of white, 300 g of navy and 300 g of cyan, reading
  (70, 0, -3), and round 4 370 g of yellow, reading (69.66, 0.25, 0.01). The black is mended by then, and
  yellow darkens, but the yellow "only worked against round 2's overshoot".

**2. More grams can be too much than were added (minor).** Load B with 10 kg. It reads (70.13, 0, 0) at
14:20, gets 10.7 g of black at 15:00, and reads (61.61, -0.10, -0.30) at 15:20.
- The program says `OVERSHOOT: about 11 g of the 10.7 g of black was too much`.
- It should give at most 10.7 g, as a part can't be more than the whole. The excess is about 10.5 g.

### For the owner to decide
These follow the rules as written, but each could hurt a user. The worst come first.
1. **Advice can be kilograms of two colorants that cancel.** If B reads (72, -0.6, 0), it's told to
   `add 3554.5 g of black + 34194.8 g of white, for a predicted ΔE 0.31`. 125 g of black alone would pass,
   at 0.63, but half the tolerance is preferred at any cost. At those doses, the effects' own standard
   errors come to about the whole tolerance.
2. **A strong paint gets a CHECK in place of advice, and true readings can't clear it.** B reads (74, 0, 0),
   gets 200 g of black, and reads (67.63, -0.07, -0.22), which is a strength of 2. It gets `no advice until
   its reading is checked`, even after a second sample reads the same. Beside 60 good lessons, the same
   shot was blocked from a strength of 1.4. So the paints that most need a strength don't get one.
3. **`--share` gives the whole mix just where an overshoot costs most,** and the line doesn't say that the
   share was dropped. With `--share 80`, B at (74, 0, 0) is held back, but at (76, 0, 0) it gets all 376.1 g.
   A lower share can give more: at (74, 0, 0), 80 gives 200.6 g and 50 gives 250.7 g. The ticket has no such
   exception. This is the open question in NOTES.md.
4. **A reading with a CHECK still sets other batches' grams.** B at (74, 0, 0) needs 250.7 g of black. With
   67.46 typed for A-103's 64.76, it's told to add 366.5 g "for a predicted ΔE 0.21", which would fail. The
   CHECK line names only A-103. An old typo also hides a smaller one in the waiting batch itself, which is
   then advised from its wild reading.
5. **A log that's cut off inside its last number is accepted,** as one that's still being written may be.
   With a target of (70, 0, 13) and a last lab row cut from `70,0,13.04` to `70,0,1`, paint that has passed
   is told to take 4.7 kg of colorant. The only sign is the missing line end.
6. **After the clocks go forward, `sample from` is an hour early.** A batch that's loaded at 01:30+01:00 and
   gets a shot at 03:05+02:00 is told `sample from 02:20`, with no offset. By the wall clock that's past, so
   the sample is drawn at once and is premature.
7. **A tiny lesson gives a strength that's only noise.** B reads (74, 0, 0), gets 1 g of black, and reads
   (73.92, 0, 0). It's told to `add 49 g of black, for a predicted ΔE 0.14 (strength 5.01)`, and needs 245 g.
8. **A large undo isn't marked if the batch could have used a little of that colorant.** B reads (72, 0, -4),
   gets 1000 g of yellow (489 g too much), reads (71.07, 0.68, 4.12), gets 400 g of blue, and reads
   (69.42, -0.50, 0.89). There's no UNDO and no time lost, since blue also darkens.
9. **A batch whose unload is missing is "Still in the mixer",** even after another is loaded there, while
   `--next` says `No batch is in a mixer.` Remove A-101's unload from example/ to see it. One of the owner's
   cases expects that line.

## 2027-01-08, second review, of commit 634f2e3
The code is the same as in the review above, so its findings stand, and aren't repeated here.

**Tried,** on the built program:
- 60,000 clumsily tinted batches with exact readings, each told again with a change that should leave its
  marks alone. Renaming the colorants and making the middle samples premature changed none. Repeating
  each sample did (bug 1).
- 20,000 batches whose technician never gives more than the recipe.
- The gaps that NOTES.md names for repeat samples, averaged readings, identical rows and unchecked effects.
- Logs through pipes and a link, a closed output, and what a spreadsheet may write: a byte order mark,
  UTF-16, decimal commas, blank and short rows, and quotes in a column of notes. Fractional
  `stir_minutes` at their very edge.
- 50,000 batches with colorants in fixed ratios, and with about 1,000 colorants that are each used once or
  for a short while, and 10,000 with 20 colorants in each round. None took over 4 s, and nothing panicked.

The cases are the logs in example/ plus batch B, as in the review above. A color is a sample of B.

### Bugs
**1. A repeat sample that reads exactly the same can erase a later undo and its lost hour.** It's rare:
repeats changed the marks of 17 of the 60,000 batches, and which rounds are avoidable in 4.

    14:20  (68, -2, -3)
    15:00  1850 g of white, 210 g of yellow
    15:20  (70.76, -1.80, -1.18)
    16:00  230 g of blue, 510 g of yellow
    16:20  (69.34, -2.13, 1.11)
    17:00  570 g of white
    17:20  (70.25, -2.12, 1.15)

- The program says `UNDO: the 570 g of white only worked against round 3's overshoot` and `AVOIDABLE: 1.00 h
  lost mending an overshoot`. Now add a sample at 16:21 that also reads (69.34, -2.13, 1.11). Both lines
  go, and B loses 0.00 h, with no warning.
- Both reports should give the white the same marks. The repeat changes neither the paint, nor the effects,
  nor the overshoots that are marked. It should only take its own minute off the round, leaving 0.98 h.

**2. A colorant is said to undo its own overshoot even when every effect is known.** This is bug 1 of the
review above, but it needs no round that's "not judged", which is the only case that README.md warns of.
It happened 72 times in the 60,000 batches.

    14:20  (72, 0.95, 0)
    15:00  250 g of black
    15:20  (68.02, 0.90, -0.14)
    16:00  1520 g of white
    16:20  (70.45, 0.95, -0.04)
    17:00  28 g of black
    17:20  (70, 0.94, -0.06)

- The program says of round 2 `OVERSHOOT: about 124 g of the 250 g of black was too much`, and of round 4
  `UNDO: the 28 g of black only worked against round 2's overshoot`.
- Round 4 shouldn't be called an undo of round 2, as more black can't work against too much black. It took
  back a little of round 3's white. The hours lost are right.

### For the owner to decide
These follow the rules as written, but each could hurt a user. The worst come first.
1. **A typo in a repeat sample decides the advice, with no CHECK.** B reads (74, 0, 0), gets 125 g of black,
   and reads (72.01, -0.02, -0.07). A repeat is typed as 70.21, and B is told to `unload, as it passed at
   ΔE 0.22`. The other way round, paint that had passed at 70.01 is told to take 564.6 g of black after a
   repeat that's typed as 79.01. Nothing was added between the two samples, so they can't both be right.
2. **A batch with a wide tolerance can switch off every CHECK.** Add 200 good batches that go from (72, 0, 0)
   to (70.01, -0.02, -0.07) with 125 g of black. B goes from (74, 0, 0) to a mistyped (70.21, -0.02, -0.07)
   with the same shot, and rightly gets a CHECK. Now add a batch with a tolerance of 3 that goes from
   (76, 0, 0) to (69.9, -0.05, -0.14) with 250 g. It fits worst, but well enough for its own tolerance. So
   no reading is named, there's nothing to correct, and B is told to unload.
3. **Readings of one sample are averaged however far apart they are.** If B's 76 is a typo and a second row
   corrects it to (67, 0, 0), paint that's too dark is told to `add 94 g of black`. The report shows only
   the mean, and `--next` shows nothing.
4. **An effect with a single lesson is unchecked, but shows a small error.** With 14.37 typed for A-102's
   13.47, yellow's Δb goes from 4.062 to 2.937, still `±0.087`, and there's no CHECK. B at (70.4, -0.3, -4)
   is told to add 671.9 g for 491.2 g. That goes for any new colorant, however long the log is.
5. **A dispenser log whose rows were exported twice doubles the advice.** Every effect halves and still fits,
   so B at (74, 0, 0) is told to add 501.4 g of black for 250.7 g, with no warning.
6. **Two ditto marks in an ignored column swallow rows.** Give the dispenser log a `note` column, with a bare
   `"` in its last two rows. That's valid CSV for one long cell, so A-103's 1500 g of white is in no round,
   and the total falls from 2.87 h to 2.15 h, with no warning.
7. **Hours lost are too few in three ordinary cases.**
   - Confirming an overshoot hides most of its cost. B goes from (72, 0, 0) to (68.02, -0.05, -0.14) at 15:20
     with 250 g of black, and is mended by white and a sample at 16:20. That loses an hour, but only 0.42 h
     if a repeat is drawn at 15:55.
   - A never-sampled round is let off stirring that was finished before it began. B gets 250 g of black at
     15:00, a premature sample at 15:02, 1240 g of white at 16:00, and is unloaded at 16:15. The undo held
     the mixer for 0.25 h, and loses 0.03 h.
   - Mending paint that had passed is free if the shot that spoiled it was small. B passes at (69.2, 0, 0),
     gets 28 g of black, and fails at (68.75, 0, -0.02). The round of white that follows isn't avoidable.
