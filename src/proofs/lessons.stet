part of lessons

// The rounds between two samples hold just the additions that were made between their draws.
proof fn rounds_between(history: [Round], from: Int, to: Int, start: Moment, end: Moment) {
  require 0 <= from < to < history.size
  require every k, round in history {
    every addition in round.additions { (start <= addition.at < end) == (from < k <= to) }
  }

  claim identical(
    history.flat_map(round => round.additions).filter(addition => start <= addition.at < end),
    history[from + 1..to + 1].flat_map(round => round.additions),
  )

  earlier = history[..from + 1].flat_map(round => round.additions)
  later = history[to + 1..].flat_map(round => round.additions)
  filter_none(earlier, addition => start <= addition.at < end)
  filter_none(later, addition => start <= addition.at < end)
}

proof fn spans_join_up(additions: [Addition], start: Moment, middle: Moment, end: Moment) {
  require start <= middle <= end
  require every i in 0..additions.size {
    every j in 0..i { additions[j].at <= additions[i].at }
  }

  claim additions.filter(each => start <= each.at < middle)
      + additions.filter(each => middle <= each.at < end)
    == additions.filter(each => start <= each.at < end)

  if additions.last() is some(last) {
    spans_join_up(additions[..additions.size - 1], start, middle, end)
  }
}

proof fn lessons_join_up(batch: Batch, samples: [Sample]) {
  require samples.size > 0
  require every j in 0..samples.size {
    every i in 0..j { samples[i].drawn < samples[j].drawn }
  }

  claim lessons_in(intervals_along(batch, samples)).flat_map(lesson => lesson.additions)
    == added_between(batch, samples[0].drawn, samples[samples.size - 1].drawn)

  last = samples.size - 1
  if last > 0 {
    lessons_join_up(batch, samples[..last])
    spans_join_up(batch.additions, samples[0].drawn, samples[last - 1].drawn, samples[last].drawn)
  }
}

pub proof fn additions_make_a_lesson(batch: Batch) {
  claim has_lesson(batch) == not taught_by(batch).is_empty()

  if trusted_samples(batch).size > 0 { lessons_join_up(batch, trusted_samples(batch)) }
}

spec fn read_alike(samples: [Sample], others: [Sample]) -> Bool {
  samples.size == others.size and every i, sample in samples {
    sample.drawn == others[i].drawn and identical(sample.color, others[i].color)
  }
}

proof fn same_samples_are_trusted(batch: Batch, other: Batch, count: Int) {
  require agree_when_stirred(batch, other), 0 <= count <= batch.samples.size
  claim read_alike(
    batch.samples[..count].filter(sample => is_stirred_in(batch, sample.drawn)),
    other.samples[..count].filter(sample => is_stirred_in(other, sample.drawn)),
  )

  if count > 0 { same_samples_are_trusted(batch, other, count - 1) }
}

proof fn same_readings_teach_alike(
  batch: Batch,
  other: Batch,
  samples: [Sample],
  others: [Sample],
) {
  require batch.additions == other.additions, batch.ticket.paint == other.ticket.paint
  require read_alike(samples, others)
  claim identical(intervals_along(batch, samples), intervals_along(other, others))

  last = samples.size - 1
  if last > 0 {
    same_readings_teach_alike(batch, other, samples[..last], others[..last])
  }
}

pub proof fn teach_alike(batch: Batch, other: Batch) {
  require agree_when_stirred(batch, other)
  claim identical(intervals_of(batch), intervals_of(other))
  claim identical(trusted_readings(batch), trusted_readings(other))

  same_samples_are_trusted(batch, other, batch.samples.size)
  same_readings_teach_alike(batch, other, trusted_samples(batch), trusted_samples(other))
}
