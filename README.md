# Chasing the Right Shade

A command that rebuilds each paint batch's rounds of tinting and measuring from the mixer, dispenser
and laboratory logs. It learns what each colorant does, tells each batch's story, and marks
overshoots, additions that only undid them, premature samples and the hours lost.

    stet build -o tmp/shade
    tmp/shade example/mixer.csv example/dispenser.csv example/lab.csv

That prints [example/report.txt](example/report.txt), which has this in it:

      Round 2
        10:10  added 450 g of black
        10:30  sampled (64.76, -1.13, -3.66), ΔE 5.24, measured 11:00
        OVERSHOOT: about 329 g of the 450 g of black was too much
      Round 3
        11:05  added 2000 g of white
        11:25  sampled (67.93, -1.07, -3.51), ΔE 2.07, measured 11:48
        UNDO: the 2000 g of white only worked against round 2's overshoot
        AVOIDABLE: 0.92 h lost mending an overshoot

It exits with 1 for a mistake in a log, whose line it names, with 2 for a wrong command line or a
file that can't be read, and with 3 if the report can't be written.

## The logs
Each is a CSV file with a header. Rows and columns may be in any order, and other columns are ignored.

| Log | Columns |
|-|-|
| mixer | `time,batch,event,mixer,kg,stir_minutes,target_l,target_a,target_b,tolerance` |
| dispenser | `time,batch,colorant,grams` |
| lab | `drawn,measured,batch,l,a,b` |

An `event` is `load`, `start`, `stop` or `unload`, and only a `load` fills the columns after it.
Times give their offset from UTC, as in `2027-01-04T08:30:00+01:00`. A color is three numbers, such as
CIELAB's. ΔE is the straight distance from the target, and a batch passes when that's at most
`tolerance`.

## The report
- A **round** is a sample and the additions that it was the first to contain.
- A sample is **premature** if the mixer ran for less than `stir_minutes` since the latest addition.
  Other samples are **trusted**.
- A **lesson** is the change between one trusted sample and the next, with the additions between
  them. The **effects** are the least-squares fit to all lessons, and `±` is the standard error.
- An **overshoot** is colorant that took the color past the target and left it out of tolerance.
- An **undo** is a colorant that worked against an overshoot, and that the batch would have had no use
  for otherwise.
- A round is **avoidable** if it only mended an overshoot, only repeated a premature sample, or tinted
  paint that was already within tolerance.

[NOTES.md](NOTES.md) has the finer rules.

## How sure it is
**Proved,** for every batch once its logs have been read:
- Each addition is in exactly one round, and each sample ends exactly one.
- A sample contains just the additions dispensed before it was drawn, whenever it was measured.
- A reading is only trusted after the required stirring since the latest addition, and every lesson's
  change of color is between two trusted readings. Adding up the mixer's running time, and a lesson's
  doses, is only tested.
- An undo always points to an earlier round of its batch that is marked as an overshoot.
- A batch's rounds don't overlap, they lie within its time in the mixer, and none loses more time than
  it took.

**Checked at run time:** every row is well formed and falls within its batch's time in the mixer, and
a batch's additions and samples are in order of time before they're split into rounds.

**Only tested:** reading the logs, the fit and which effects it leaves unknown, which rounds count as
overshoots, undos or avoidable, the totals and the report's text. Besides examples, a simulated plant
checks the rounds, effects and marks against what really happened, and that the order of the rows,
the laboratory's delays and premature readings change no conclusion. A script runs 50,000 batches,
which take about a second and 170 MB.
