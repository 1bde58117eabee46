# Chasing the Right Shade

A batch of paint ties up its mixer while a technician adds colorant, stirs and measures again. This
command reads the mixer, dispenser and laboratory logs, and learns what each colorant does. Its report
tells each batch's story, and shows the mistakes and the hours that they cost. With `--next`, it says what
to do next with each batch that's in a mixer.

## The report
Build the command, and give it the three logs.

    stet build -o tmp/shade
    tmp/shade example/mixer.csv example/dispenser.csv example/lab.csv

That prints [example/report.txt](example/report.txt), which has this in it:

      Round 2
        10:10  added 450 g of black
        10:30  sampled (64.76, -1.13, -3.66), ΔE 5.24, measured 11:00
        OVERSHOOT: about 329 g of the 450 g of black was too much
      Round 3
        11:05  added 2000 g of white
        11:25  sampled (67.93, -1.07, -3.51), ΔE 2.07, measured 11:48
        UNDO: the 2000 g of white only worked against round 2's overshoot
        AVOIDABLE: 0.92 h lost mending an overshoot

- **ΔE** is the straight distance from the target color. A batch passes when that's within its tolerance.
- A **round** is a sample and the additions that it was the first to contain.
- A sample is **premature** if the mixer ran for less than the required time since the latest addition.
  Other samples are **trusted**.
- A **lesson** is the change from one trusted sample to the next, if something was added between them. If
  nothing was, the second is a **repeat**. The colorants' **effects** are the least-squares fit to all the
  lessons, and `±` is the standard error.
- An **overshoot** is colorant that took the color past the target and left it out of tolerance. An
  **undo** is a colorant that worked against one, and that the batch would have had no use for otherwise.
- A round is **avoidable** if it only mended an overshoot, only followed up a premature sample, or tinted
  paint that had already passed.
- A **CHECK** names a trusted reading that fits the lessons very badly, and the color that would fit best.
  The reading still counts in full until you correct it.

## What to do next
example/morning has the same logs as they stood at 10:05, before A-103 got its 450 g of black.

    tmp/shade --next example/morning/mixer.csv example/morning/dispenser.csv example/morning/lab.csv

    A-103 in M1: add 121.1 g of black, for a predicted ΔE 0.08
    A-104 in M2: sample from 10:20

That prints any CHECK lines, and then a step for each batch that isn't unloaded and has no later load in
its mixer. The batch gets the first of these that applies:
1. If it has no sample since its latest addition, or its last is premature, it's told when to sample.
2. If its last sample is a repeat that's farther than the tolerance from the one before, it's told to
   sample again.
3. If any of its readings has a CHECK, it gets no advice, unless its last sample is a repeat that agrees.
   Once more is added, the CHECK holds its advice again, until another repeat agrees.
4. If it has passed, it's told to unload.
5. Otherwise it's told to add a mix of up to three colorants, or that no known mix reaches the target.

Some paints take color more strongly than others. If a batch's own lessons show that, it's advised less,
and its line ends as in `(strength 1.99)`. Until a batch has a lesson, you can hold back part of its mix by
giving `--share` a whole percent from 50 to 100.

    tmp/shade --next --share 80 example/morning/mixer.csv example/morning/dispenser.csv example/morning/lab.csv

    A-103 in M1: add 96.9 g of black, for a predicted ΔE 0.39 (80% of the mix)
    A-104 in M2: sample from 10:20

If that share isn't predicted to pass, the batch gets the least whole percent above it that is.

## The logs
Each log is a CSV file with a header. Rows and columns may be in any order, and other columns are ignored.

| Log | Columns |
|-|-|
| mixer | `time,batch,event,mixer,kg,stir_minutes,target_l,target_a,target_b,tolerance` |
| dispenser | `time,batch,colorant,grams` |
| lab | `drawn,measured,batch,l,a,b` |

An `event` is `load`, `start`, `stop` or `unload`, and only a `load` fills the columns after it. Times give
their offset from UTC, as in `2027-01-04T08:30:00+01:00`. A color is three numbers, such as CIELAB's.

The command exits with 1 for a mistake in a log, such as two batches in one mixer at once, and names the
line. It exits with 2 for a wrong command line or a file that can't be read, and with 3 if the output can't
be written. [NOTES.md](NOTES.md) has the finer rules.

## Limits
These can give wrong advice:
- A reading with a CHECK still counts toward the effects, so it can change other batches' grams.
- A repeat only confirms the last reading, so an earlier typo can still give a wrong strength. A typo in the
  repeat goes unnoticed if it's smaller than the tolerance.
- Only the worst-fitting reading and its near ties get a CHECK, so an old typo can hide a new one. Correct
  it and run again. If the worst one is within its own batch's wide tolerance, there may be no CHECK at all.
- A short log can hide a typo. An effect with a single lesson is unchecked, though it may show a small error.
- Readings of one sample are averaged however far apart they are, so a second row doesn't correct a typo.
- A log that's cut off inside its last number is accepted, as one that's still being written may be.
- If the dispenser's rows were exported twice, every effect halves and the advice doubles.
- Two ditto marks (`"`) in an ignored column make one long cell, which swallows rows with no warning.
- Times are shown at the UTC offset of the batch's load. If the clocks have gone forward since, `sample from`
  is an hour early.
- Effects are the same for all paints, so give it the logs of similar ones. A strong paint can overshoot
  until it has a strength, and `--share` can only hold back about one tolerance's worth.
- Colorants that mostly cancel are still advised if nothing else passes, and the line doesn't say so.
- A sample that's still in the lab is unknown to the advice, which may ask for another.

These can make the report mislead:
- A large undo isn't marked if the batch could have used a little of that colorant. Where an excess does
  another colorant's work, the hours lost can be too few, and a needed shot can be marked as an overshoot.
- The hours lost are also too few if a repeat confirms an overshoot, if a never-sampled round follows a
  premature sample, or if a small shot spoils paint that had passed and is then mended.
- A mixer that's stopped before a last shot is stirred in loses the whole wait until unloading.
- With times in whole minutes, a shot made just before a draw can fall in the next round.
- A CHECK can also mean a failed shot or a different paint.
- A batch whose unload is missing is "Still in the mixer", even after another is loaded there.
- An excess is rounded, so it can look larger than its shot, as in "about 11 g of the 10.7 g".

## What is proved, and what is only tested
These rules are proved, apart from reading the input, the arithmetic on colors and writing the output:
- Each dispensed gram is in exactly one round of its batch. Each reading belongs to the sample that was
  drawn at its time, however late it was measured.
- A sample is trusted just if it had the required stirring. What a premature one read changes no effect,
  CHECK or advice. A CHECK changes no effect or total of hours.
- No moment of a mixer's time is lost twice, and no batch loses more time than it spent there.
- An undo names an earlier overshoot of its batch.
- Advice to add or unload rests on a trusted sample that contains everything dispensed. A repeat that
  disagrees holds that advice back, and so does a CHECK unless a repeat agrees.
- A sample that's drawn as advised isn't premature, if nothing more is added and the mixer keeps running.
- `--share` changes no step or colorant, and makes no amount larger or 0 g. A batch with no lesson gets the
  least percent, from the share up, that's predicted to pass.

Two more rules are checked on every call: an undo points against a colorant of the overshoot that it names,
and the advised grams are predicted to pass. That doesn't prove that the paint will.

The effects themselves are only tested. So are which readings get a CHECK, which rounds are overshoots, undos
or avoidable, how much time each loses, the strength, the choice of a mix, and the three exceptions above.
The tests compare the program with a simulated plant and with slow, exact models, and run it on 50,000
batches, which take about a second. The time can grow with the cube of the number of colorants.

To check it all, run `stet prove --thorough` and then `stet test --thorough --scripts`. For every claim in
full, run `stet prove --list-claims`.
