// Splits a batch's history into rounds of tinting and measuring.
import ./batches { Addition, Batch, Sample, ticks_running }
import ./color { Color }

// The additions since the previous sample was drawn, and the sample that first contained them.
// Additions that come after a batch's last sample make a last round that has no sample.
pub data Round {
  additions: List<Addition>,
  sample: Sample?,
  start: Moment,
  end: Moment,
  stirred: Duration,        // from the batch's latest addition to the end of the round
  stirring_owed: Duration,  // how far that falls short of the required time
}

pub fn Round.is_premature(self) -> Bool { @sample is not none and @stirring_owed > 0s }

// Returns the round's reading, unless it has none or its sample was premature.
pub fn Round.trusted_color(self) -> Color? {
  if @stirring_owed > 0s { none } else { @sample?.color }
}

// When the last of the batch's first `count` additions was made, or else when it was loaded.
spec fn disturbed_at(batch: Batch, count: Int) -> Moment {
  batch.additions.get(count - 1)?.at else batch.loaded
}

// Builds the round that holds the batch's additions from `first` up to `next`. If it has none, it
// carries on from the stirring that the paint had had at its start.
fn round_of(
  batch: Batch,
  first: Int,
  next: Int,
  sample: Sample?,
  start: Moment,
  end: Moment,
  stirred_before: Duration,
) -> Round {
  spec since = disturbed_at(batch, next)
  proved require if first == next {
    since <= start <= end and stirred_before.micros() == ticks_running(batch.runs, since, start)
  }

  claim result.stirred.micros() == ticks_running(batch.runs, since, end)
  claim if every i, addition in batch.additions { (addition.at < end) == (i < next) } {
    (result.stirring_owed <= 0s) == is_stirred_in(batch, end)
  }

  stirred = if first == next {
    proof batches.ticks_join_up(batch.runs, since, start, end)
    stirred_before + batch.stirring_between(start, end)
  } else {
    batch.stirring_between(batch.additions[next - 1].at, end)
  }

  stirring_owed = max(batch.ticket.required_stirring - stirred, 0s)
  Round { additions: batch.additions[first..next], sample, start, end, stirred, stirring_owed }
}

// The mixer ran for the required time between the latest addition, or else the loading, and the
// draw.
pub spec fn is_stirred_in(batch: Batch, drawn: Moment) -> Bool {
  opaque
  since = batch.additions.last_where(addition => addition.at < drawn)?.at else batch.loaded
  ticks_running(batch.runs, since, drawn) >= batch.ticket.required_stirring.micros()
}

pub fn split(batch: Batch) -> List<Round> {
  // Each addition is in exactly one round.
  claim result.flat_map(round => round.additions) == batch.additions

  // Each sample ends one round, and only the last round can be without one.
  claim batch.samples.size <= result.size <= batch.samples.size + 1
  claim every i, sample in batch.samples { identical(result[i].sample, some(sample)) }
  claim if result.size > batch.samples.size { result[batch.samples.size].sample is none }

  // A sample contains just the additions that were dispensed before it was drawn.
  claim every i, sample in batch.samples {
    every k, round in result {
      every addition in round.additions { (addition.at < sample.drawn) == (k <= i) }
    }
  }

  // A reading is trusted just when it had the required stirring, and is premature otherwise.
  claim every round in result {
    match round.sample {
      some(sample) if is_stirred_in(batch, sample.drawn) =>
        identical(round.trusted_color(), some(sample.color)) and not round.is_premature()
      some(_) => round.trusted_color() is none and round.is_premature()
      none => round.trusted_color() is none and not round.is_premature()
    }
  }

  // The rounds don't overlap, and they lie within the batch's time in the mixer.
  claim every i in 1..result.size { result[i - 1].end <= result[i].start }
  claim every round in result {
    batch.loaded <= round.start <= round.end <= batch.last_seen()
  }

  // A never-sampled round lasts from its first addition until its last is stirred in, and takes in
  // none of the wait after that. If the batch isn't unloaded, it ends at its last addition.
  claim if result.get(batch.samples.size) is some(round) {
    round.additions.first()?.at == round.start
      and batch.additions.last() is some(last)
      and batch.is_end_of_stirring(last.at, batch.unloaded else last.at, round.end)
  }

  additions = batch.additions
  var rounds = List<Round>(), next = 0, start = batch.loaded, stirred = 0s
  for done, sample in batch.samples {
    invariant rounds.size == done and 0 <= next <= additions.size
    invariant rounds.flat_map(round => round.additions) == additions[..next]
    invariant start == if done == 0 { batch.loaded } else { batch.samples[done - 1].drawn }

    // Each round starts where the last one ended, so none overlap.
    invariant if rounds.last() is some(last) { last.end == start }
    invariant every i in 1..rounds.size { rounds[i - 1].end <= rounds[i].start }

    // `next` divides the additions at the latest draw, which is why round_of finds the right one to
    // count the stirring from.
    invariant every i, addition in additions { (addition.at < start) == (i < next) }
    invariant stirred.micros() == ticks_running(batch.runs, disturbed_at(batch, next), start)

    first = next
    while next < additions.size and additions[next].at < sample.drawn { next += 1 }
    prove every i, addition in additions { (addition.at < sample.drawn) == (i < next) }
    round = round_of(batch, first, next, sample, start, sample.drawn, stirred)
    stirred = round.stirred
    rounds.push(round)
    start = sample.drawn
  }

  if next < additions.size {
    last_added = additions[additions.size - 1].at
    end = batch.end_of_stirring(last_added, batch.unloaded else last_added)
    rounds.push(round_of(batch, next, additions.size, none, additions[next].at, end, stirred))
  }

  rounds
}
