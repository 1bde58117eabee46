# Chasing the Right Shade

A command that rebuilds each paint batch's rounds of tinting and measuring from the mixer, dispenser
and laboratory logs. It learns what each colorant does, tells each batch's story, and marks
overshoots, additions that only undid them, premature samples, wild readings and the hours lost.
With `--next`, it says what to do next with each batch that's in a mixer.

    stet build -o tmp/shade
    tmp/shade example/mixer.csv example/dispenser.csv example/lab.csv

That prints [example/report.txt](example/report.txt), which has this in it:

      Round 2
        10:10  added 450 g of black
        10:30  sampled (64.76, -1.13, -3.66), ΔE 5.24, measured 11:00
        OVERSHOOT: about 329 g of the 450 g of black was too much
      Round 3
        11:05  added 2000 g of white
        11:25  sampled (67.93, -1.07, -3.51), ΔE 2.07, measured 11:48
        UNDO: the 2000 g of white only worked against round 2's overshoot
        AVOIDABLE: 0.92 h lost mending an overshoot

It exits with 1 for a mistake in a log, whose line it names, with 2 for a wrong command line or a
file that can't be read, and with 3 if the report can't be written.

## The logs
Each is a CSV file with a header. Rows and columns may be in any order, and other columns are ignored.

| Log | Columns |
|-|-|
| mixer | `time,batch,event,mixer,kg,stir_minutes,target_l,target_a,target_b,tolerance` |
| dispenser | `time,batch,colorant,grams` |
| lab | `drawn,measured,batch,l,a,b` |

An `event` is `load`, `start`, `stop` or `unload`, and only a `load` fills the columns after it.
Times give their offset from UTC, as in `2027-01-04T08:30:00+01:00`. A color is three numbers, such as
CIELAB's. ΔE is the straight distance from the target, and a batch passes when that's at most
`tolerance`. Logs that have two batches in one mixer at once are refused.

## The report
- A **round** is a sample and the additions that it was the first to contain.
- A sample is **premature** if the mixer ran for less than `stir_minutes` since the latest addition.
  Other samples are **trusted**.
- A **lesson** is the change between one trusted sample and the next, with the additions between
  them. The **effects** are the least-squares fit to all lessons, and `±` is the standard error.
- An **overshoot** is colorant that took the color past the target and left it out of tolerance.
- An **undo** is a colorant that worked against an overshoot, and that the batch would have had no use
  for otherwise. Its effect points against (more than a right angle from) that of a colorant that's
  marked as too much in the round that it names.
- Repeating a trusted sample, with the same reading, changes no overshoot or undo.
- A round is **avoidable** if it only mended an overshoot, only repeated a premature sample, or tinted
  paint that was already within tolerance.
- A **CHECK** names a trusted reading that fits the lessons very badly, and the color that would fit
  best. The reading still counts in full. With 87.37 typed for 78.37, the example gives:

      CHECK: batch A-101's 07:15 sample read (87.37, -4.48, -13.04), but (78.40, -4.53, -13.01) would fit best
- A round is **not fully judged** if it says "not judged" or "not checked for overshoots". If there are
  any, the last line counts them, since more hours may have been lost.

## What to do next
example/morning has the same logs as they stood at 10:05, before A-103 got its 450 g of black.

    tmp/shade --next example/morning/mixer.csv example/morning/dispenser.csv example/morning/lab.csv

    A-103 in M1: add 121.1 g of black, for a predicted ΔE 0.08
    A-104 in M2: sample from 10:20

In place of the report, that prints its CHECK lines, and then a line for each **waiting** batch: one
that isn't unloaded, and has no later load in its mixer. It gives the first step that applies.

| If the batch | The step is |
|-|-|
| has no sample since its latest addition, or its last is premature | `sample from 10:25`, or `start the mixer, stir for 7 min, then sample` |
| has a repeat that's farther than the tolerance from the sample before | `sample again, as its last two samples are ΔE 1.80 apart` |
| has a sample with a CHECK, and no repeat | `no advice until its reading is checked` |
| is within tolerance | `unload, as it passed at ΔE 0.37` |
| has a usable mix | `add 90.2 g of black + 389.2 g of blue, for a predicted ΔE 0.09` |
| has none | `no advice, as no known mix reaches the target` |

- A batch has a **repeat** if its last two samples are both trusted, with nothing added between them or
  since. If they agree, the advice rests on the last one, and any CHECK lines are still printed.
- A **mix** is one, two or three colorants with known effects, in the amounts that come closest to the
  target, rounded to 0.1 g. It's **usable** if each is above 0 g, they total at most 100 g for each
  kilogram, and the predicted color is within tolerance.
- A mix is **wasteful** if the ΔEs that its amounts would each make alone, at the batch's strength, total
  more than ten times the batch's ΔE. A mix that isn't wasteful is preferred, then a prediction within
  half the tolerance, then fewer colorants, then fewer grams, and then earlier names.
- A batch's **strength** is the factor on all effects that best fits its own lessons whose colorants
  are all known, and are predicted to move the color by more than half the tolerance. From 1.1 up, the
  mix and its prediction allow for it, and the line ends as in `(strength 1.99)`.

### Holding back part of a first correction
A batch's strength isn't known until it has a lesson: two trusted samples with an addition between
them. Until then, `--share PERCENT` advises just that share of its mix. Any lesson ends that, even one
that's too small to give a strength.

    tmp/shade --next --share 80 example/morning/mixer.csv example/morning/dispenser.csv example/morning/lab.csv

    A-103 in M1: add 96.9 g of black, for a predicted ΔE 0.39 (80% of the mix)
    A-104 in M2: sample from 10:20

- PERCENT is a whole number from 50 to 100, and 100 holds nothing back. The option needs `--next`.
- The mix is chosen as usual. Each amount's share is rounded to 0.1 g, and the ΔE is for those grams.
- **If the share isn't predicted to pass, the batch gets the least whole percent above it that is,** as in
  `add 315.9 g of black, for a predicted ΔE 0.98 (84% of the mix)`. If only 100 passes, it gets the whole
  mix, and its line has no such ending.

[NOTES.md](NOTES.md) has the finer rules.

## Limits
- Only the worst-fitting reading and its near ties are named, so correct it and run again. A short log
  can hide a typo, and a CHECK can also mean a failed shot or a different paint.
- Effects are the same for all paints, so give it the logs of similar ones.
- Where an excess does another colorant's work, hours lost can be too few, and a needed shot can be
  marked as an overshoot.
- With times in whole minutes, a shot made just before a draw can fall in the next round.
- A mixer that's stopped before a last shot is stirred in loses the wait until unloading.
- Advice can overshoot in a strong paint until the batch has a strength. `--share` lessens that, but
  can only hold back about one tolerance's worth, which is little of a large correction.
- A wasteful mix is still advised if nothing else passes, and its line doesn't say so.
- A typo in a repeat goes unnoticed if it's smaller than the tolerance.
- A repeat only confirms the last reading. A typo in an earlier one can still give a wrong strength.
- A sample that's still in the lab is unknown to the advice, which may ask for another.

## How sure it is
**Proved,** for every run that gives a report or advice. All of these proofs stop at the same three
places, which are only tested:
- Reading the input: the command line, CSV and times, and turning the mixer's rows into a batch's weight,
  target, tolerance and required stirring, and the times when it's loaded, stirred and leaves.
- Arithmetic on colors: averaging them, subtracting them and comparing a difference with the tolerance.
- Writing the output: that each line names the right batch, round and colorant, and shows the step,
  grams, time or hours that were worked out. Each figure is rounded by itself.

The rules, each with anything else that its proof leaves out:
- **Grams.** Each dispenser row above 0 g is in exactly one round of its own batch, with its time,
  colorant and grams, and the rounds hold nothing else. A batch's row of the summary gives their sum.
- **Readings.** Each laboratory row belongs to its batch's sample with that `drawn` time, and a sample
  is made of no other rows. Each sample ends exactly one round, and contains just the additions
  dispensed before it was drawn, whenever it was measured.
- **Stirring.** A sample is trusted if the mixer ran for the required time since the latest addition, or
  since loading if there's none. Otherwise it's premature.
- **Lessons.** There's exactly one from each trusted sample to the next, with just the additions made
  between them. Each lesson with additions goes into the fit once, as each colorant's total grams per
  kilogram. A known effect is the fit's estimate for that colorant. The fit itself, and which effects it
  leaves unknown, are only tested.
- **Premature samples teach nothing.** Whatever they read, and however late any sample was measured,
  the effects, the CHECKs and the advice are the same.
- **A CHECK changes no effect or total of hours.** That it changes no mark isn't proved, though the marks
  are worked out without it. Which readings get one, and their best colors, is only tested.
- **Mixers.** No two batches are in one mixer at once, and no moment of a mixer's time is in two
  rounds, so none is lost twice.
- **Never-sampled rounds.** One lasts from its first addition until the mixer has run for the required
  time since its last, or until the unloading if that's sooner. With no unloading, it ends at its last
  addition.
- **Undos.** An undo always points to an earlier round of its batch that is marked as an overshoot.
  It's checked on every call that the change it's expected to make is more than a right angle from that
  of a colorant marked there. Working out those changes from the effects, and which rounds count as
  overshoots or undos, are only tested.
- **Hours.** A batch's rounds don't overlap, and none loses more time than it took. A batch loses no
  more than its time in the mixer, which runs to its latest addition or sample if it isn't unloaded.
  The report's total counts each round's loss once, and the causes' totals add up to it. Which rounds
  are avoidable, why, and how much of its time each one loses, are only tested.
- **Advice.** Each waiting batch gets one step, in order, and no other batch does. You're only told to
  add or unload if the last sample is trusted and contains everything dispensed. If it's a repeat, it has
  to be within the tolerance of the trusted sample before it, or you're told to sample again. If it isn't,
  none of the batch's samples may have a CHECK. You're then told to unload if the last sample is within
  tolerance, and never otherwise.
- **When to sample.** A sample drawn as advised isn't premature, so long as nothing more is added and a
  running mixer keeps running. The wait is never a whole minute longer than is needed. The time is shown
  at the UTC offset of the batch's `load` row, so it's an hour off if the clocks have changed since.
- **Mixes.** An advised mix has one to three colorants with known effects, in whole tenths of a gram
  above 0, and at most 100 g in all for each kilogram. It's checked on every call that those very grams
  are predicted to pass, by the effects times the strength. That doesn't prove that the paint will pass.
  Finding the amounts, choosing among mixes, missing none, and the strength itself are only tested.
- **Holding back.** The rules for advice and mixes hold with `--share` too. It changes no batch's step
  and no colorant, and no amount is 0 g or more than without it. A batch that has no lesson gets the
  least whole percent, from the share up, whose grams are predicted to pass, with each amount rounded to
  the nearest 0.1 g and halfway rounded up. That they pass is checked on every call. If no percent below
  100 does, or the batch has a lesson, the mix stays whole.

**Checked at run time:** every row is well formed and falls within its batch's time in the mixer. A
batch's additions and samples are in order of time, and its mixer's runs don't overlap.

**Only tested,** besides what's named above: that good logs are accepted, that damaged ones cause no
panic, that a refusal names the right line and batches, that the order of the rows changes nothing, and
the command's files and exit codes.
- A simulated plant checks the rounds, the stirring and the effects against what really happened.
- It also makes known mistakes with eight colorants, in thirteen plans of tinting and mending, and
  checks each round's overshoots and their size, its undos and its lost time. Where an excess does part
  of another colorant's work, it only checks the marks up to the overshoot (see Limits).
- Batches with several overshoots in the paint at once, from 1 to 30 times the tolerance, check each
  mark in the story and the round that each undo names.
- Clumsily tinted batches, some with an unknown colorant, check each undo's direction, and that repeat
  and premature samples of the same paint change no overshoot or undo.
- Which effects the fit leaves unknown is compared with exact arithmetic, on all small sets of three
  lessons and three colorants. On drawn recipes, a colorant with a lesson of its own is always told
  apart, and a pair in a fixed ratio never is.
- The color that's estimated for a premature sample is checked against colorants that are off their
  usual strength.
- Best colors and gains are compared with fitting again from scratch, on drawn lessons. Each of a
  CHECK's three limits is tried from both sides, and a typo in the simulated plant has to be named with
  its true color.
- Mixes are compared with a slow model that tries every set in exact arithmetic, also on colorants that
  nearly cancel. The simulated plant follows the printed advice, with and without `--share`, and has to
  get well-stirred samples and paint that really passes.
- Strengths are compared with the true ones, on drawn lessons of all sizes with noisy readings.
- Drawn timetables with many ties are refused just when two batches are in one mixer at once.
- A script runs 50,000 batches, which take about a second and 170 MB, and runs them again with a typo
  and in a single mixer. Another runs one batch of 200,000 rounds.
  The fit's time grows with the cube of the number of colorants: 1,000 take seconds.
- A third runs `--next` on 50,000 batches and 40 colorants, with 100 waiting, in under a second, and
  again with `--share`. A batch's search for a mix can also grow with the cube of the number of colorants.
