// Why the gap of a repeat is the same, whether it's found from a batch's last two samples, its last
// two trusted ones or its last interval.
part of advice

spec fn has_gap_if_repeated(batch: Batch) -> Bool {
  [.., before, last] = batch.samples else return true
  is_repeat = is_stirred_in(batch, before.drawn)
    and is_stirred_in(batch, last.drawn)
    and batch.additions.all(addition => addition.at < before.drawn)
  not is_repeat or identical(repeat_gap(batch), some(last.color.minus(before.color)))
}

proof fn last_two_give_the_gap(batch: Batch) {
  claim has_gap_if_repeated(batch)

  if batch.samples.size >= 2 {
    at = batch.samples.size - 2
    filter_join(
      batch.samples[..at],
      batch.samples[at..],
      sample => is_stirred_in(batch, sample.drawn),
    )
  }
}

proof fn last_interval_gives_the_gap(batch: Batch) {
  claim if lessons.intervals_of(batch).last() is some(:repeat(gap)) {
    identical(repeat_gap(batch), some(gap))
  } else {
    repeat_gap(batch) is none
  }
}
