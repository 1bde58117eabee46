// A clumsy technician adds colorants that are far from right angles to each other, in amounts that
// are often wrong, and some whose effect nobody knows. There's no single true account of such a
// batch, but its marks still have to make sense.
import random
import ./batches { Addition, Batch, Sample }
import ./color { Color }
import ./fixtures { add, batch_of, draw, knowing, lab }
import ./verdicts { Verdict }
import ./rounds

// What 100 g does to a batch of 100 kg.
const known: List<(Text, Color)> = [
  ("black", lab(-1.0, -0.01, -0.04)),
  ("white", lab(1.0, 0.0, 0.06)),
  ("red", lab(-0.4, 1.0, 0.3)),
  ("green", lab(-0.4, -1.0, -0.35)),
  ("yellow", lab(-0.1, 0.08, 1.0)),
  ("blue", lab(-0.5, -0.4, -1.0)),
]

const unknown: List<(Text, Color)> = [("chalk", lab(1.0, 0.0, 0.0))]

// Each round takes an hour, and has its shots at half past. Every sample is trusted.
fn clumsy_batch(edit rng: random.Rng) -> Batch {
  var miss = lab(rng.float() - 0.5, rng.float() - 0.5, rng.float() - 0.5).times(6.0)
  var shots = List<Addition>(), samples = List<Sample>()
  for hour in 1..=rng.between(3, 8) {
    for (colorant, effect) in rng.sample(known + unknown, rng.between(1, 3)) {
      needed = -miss.dot(effect) / effect.dot(effect)
      dose = if needed > 0.0 { needed * (0.5 + 1.7 * rng.float()) } else { 1.5 * rng.float() }
      grams = (100.0 * dose).ceil().to_int() else panic("it's small")
      shots.push(add(hour * 60 - 30, colorant, grams))
      miss = miss.plus(effect.times(F64(grams) / 100.0))
    }

    samples.push(draw(hour * 60, lab(50.0, 0.0, 0.0).plus(miss)))
  }

  batch_of(shots, samples)
}

fn judged(batch: Batch) -> List<Verdict> {
  verdicts.judge(batch.ticket, rounds.split(batch), knowing(known))
}

fn effect_of(colorant: Str) -> Color {
  known.first_where(each => each.0 == colorant)?.1 else panic("only known colorants are marked")
}

test "an undo points against a colorant that was too much in the round that it names" (seed: u64) {
  var rng = random.new(seed)
  for _ in 0..100 {
    marks = judged(clumsy_batch(edit rng))
    for undo in marks.filter_map(verdict => verdict.repair).flat_map(repair => repair.undos) {
      too_much = marks[undo.overshoot_round].overshoots.map(each => each.push.colorant)
      expect too_much.any(colorant => effect_of(colorant).dot(effect_of(undo.push.colorant)) < 0.0)
    }
  }
}

// Rounds are named by the time of their shots, which more samples don't change.
fn marks_in(batch: Batch) -> List<Text> {
  history = rounds.split(batch)
  var marks = List<Text>()
  for i, verdict in judged(batch) {
    for each in verdict.overshoots {
      marks.push(
        "{history[i].additions[0].at}: {each.fraction.to_fixed(3)} of {each.push.colorant} over"
      )
    }

    repair = verdict.repair else continue
    undos = repair.undos.map(undo => {
      (undo.push.colorant, history[undo.overshoot_round].additions[0].at)
    })

    marks.push("{history[i].additions[0].at}: {undos} undone, whole round {repair.is_whole_round}")
  }

  marks
}

// These are samples that say nothing new about the paint.
type Extra = same_reading | nearly_same_reading | premature

fn with_extra(sample: Sample, extra: Extra) -> List<Sample> {
  later = Sample { ..sample, drawn: sample.drawn + 1m }
  match extra {
    :same_reading => [sample, later]
    :nearly_same_reading => [sample, Sample { ..later, color: later.color.times(1.0 + 1.0e-14) }]
    :premature => [
      Sample { ..sample, drawn: sample.drawn - 29m, color: lab(9.0, 9.0, 9.0) },
      sample,
    ]
  }
}

test "sampling the same paint twice changes no overshoot or undo" (seed: u64, extra: Extra) {
  var rng = random.new(seed)
  for _ in 0..100 {
    batch = clumsy_batch(edit rng)
    samples = batch.samples.flat_map(sample => {
      if rng.chance(0.8) { with_extra(sample, extra) } else { [sample] }
    })

    expect marks_in(Batch { ..batch, samples }) == marks_in(batch)
  }
}
