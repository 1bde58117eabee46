// Why a batch's losses fit in its time in the mixer, and its rounds' grams add up to its own.
part of review

proof fn losses_fit(history: [Round], lost: [Loss?], start: Moment, end: Moment) {
  require lost.size == history.size, start <= end
  require every round in history { start <= round.start <= round.end }
  require every i in 1..history.size { history[i - 1].end <= history[i].start }
  require if history.last() is some(round) { round.end <= end }
  require every i, round in history {
    micros_of(lost[i]) <= round.end.micros() - round.start.micros()
  }

  claim micros_lost(lost) <= end.micros() - start.micros()

  last = history.size - 1
  if last >= 0 {
    losses_fit(history[..last], lost[..last], start, history[last].start)
  }
}

// A sum of Durations is clamped, so it's only exact while it stays in their range.
proof fn durations_add_exactly<T: Exact>(items: [T], time_of: fn(T) -> Duration) {
  require every item in items { time_of(item) >= 0s }
  require items.sum(item => time_of(item).micros()) <= 1 << 60
  claim items.sum(time_of).micros() == items.sum(item => time_of(item).micros())

  if items.size > 0 { durations_add_exactly(items[..items.size - 1], time_of) }
}

proof fn grams_add_up(history: [Round]) {
  claim history.sum(round => round.additions.sum(addition => addition.grams))
    == history.flat_map(round => round.additions).sum(addition => addition.grams)

  if history.size > 0 { grams_add_up(history[..history.size - 1]) }
}
