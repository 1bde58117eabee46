// Finds what a batch can teach about its colorants.
import ./batches { Addition, Batch, Kilograms, Sample }
import ./color { Color }
import ./rounds { Round, is_stirred_in }

part proofs/lessons

// The change of color that some additions made in this much paint.
pub data Lesson { additions: List<Addition>, paint: Kilograms, change: Color }
  where not additions.is_empty()

// What lies between one trusted sample and the next. A repeat is a sample of the same paint again,
// and `gap` is how differently it read.
pub type Interval = lesson(Lesson) | repeat(gap: Color)

pub spec fn trusted_samples(batch: Batch) -> List<Sample> {
  claim every j in 0..result.size {
    every i in 0..j { result[i].drawn < result[j].drawn }
  }

  batch.samples.filter(sample => is_stirred_in(batch, sample.drawn))
}

pub spec fn trusted_readings(batch: Batch) -> List<(Moment, Color)> {
  trusted_samples(batch).map(sample => (sample.drawn, sample.color))
}

pub spec fn added_between(batch: Batch, start: Moment, end: Moment) -> List<Addition> {
  batch.additions.filter(addition => start <= addition.at < end)
}

pub spec fn interval_between(batch: Batch, before: Sample, after: Sample) -> Interval {
  opaque
  additions = added_between(batch, before.drawn, after.drawn)
  change = after.color.minus(before.color)
  if additions.is_empty() { return :repeat(change) }
  :lesson(Lesson { additions, paint: batch.ticket.paint, change })
}

// There's one interval from each of these samples to the next.
pub spec fn intervals_along(batch: Batch, samples: [Sample]) -> List<Interval> {
  if samples.size < 2 { return [] }
  last = samples.size - 1
  intervals_along(batch, samples[..last])
    + [interval_between(batch, samples[last - 1], samples[last])]
}

pub spec fn intervals_of(batch: Batch) -> List<Interval> {
  intervals_along(batch, trusted_samples(batch))
}

spec fn lessons_in(intervals: [Interval]) -> List<Lesson> {
  intervals.filter_map(interval => if interval is :lesson(lesson) { lesson } else { none })
}

pub spec fn taught_by(batch: Batch) -> List<Lesson> { lessons_in(intervals_of(batch)) }

// Something was added between two of the batch's trusted samples.
pub spec fn has_lesson(batch: Batch) -> Bool {
  trusted = trusted_samples(batch)
  trusted.size > 0
    and not added_between(batch, trusted[0].drawn, trusted[trusted.size - 1].drawn).is_empty()
}

// The batches are the same, but for when their samples were measured and what the premature ones
// read.
pub spec fn agree_when_stirred(batch: Batch, other: Batch) -> Bool {
  identical(batch.ticket, other.ticket)
    and batch.loaded == other.loaded
    and batch.runs == other.runs
    and batch.additions == other.additions
    and batch.samples.size == other.samples.size
    and every i, sample in batch.samples {
      sample.drawn == other.samples[i].drawn
        and if is_stirred_in(batch, sample.drawn) {
          identical(sample.color, other.samples[i].color)
        } else {
          true
        }
    }
}

pub fn find(batch: Batch) -> List<Lesson> {
  claim identical(result, taught_by(batch))

  // Each addition between the first trusted sample and the last is in exactly one lesson.
  claim if trusted_samples(batch).first() is some(first)
      and trusted_samples(batch).last() is some(last) {
    result.flat_map(lesson => lesson.additions) == added_between(batch, first.drawn, last.drawn)
  } by {
    lessons_join_up(batch, trusted_samples(batch))
  }

  among(find_intervals(batch))
}

// Leaves out the repeats.
pub fn among(take intervals: List<Interval>) -> List<Lesson> {
  claim identical(result, lessons_in(old intervals))

  var lessons = List<Lesson>()
  for interval in take intervals {
    if take interval is :lesson(lesson) { lessons.push(lesson) }
  }

  lessons
}

// An interval reaches across premature samples, so the additions in their rounds still count.
pub fn find_intervals(batch: Batch) -> List<Interval> {
  claim identical(result, intervals_of(batch))

  history = rounds.split(batch)
  var intervals = List<Interval>()
  var latest: (Int, Color)? = none
  for to, round in history {
    spec trusted = batch.samples[..min(to, batch.samples.size)].filter(
      sample => is_stirred_in(batch, sample.drawn)
    )

    invariant identical(intervals, intervals_along(batch, trusted))
    invariant if latest is some((at, color)) {
      0 <= at < min(to, batch.samples.size)
        and trusted.size > 0
        and identical(trusted[trusted.size - 1], batch.samples[at])
        and identical(color, batch.samples[at].color)
    } else {
      trusted.size == 0
    }

    after = round.trusted_color() else continue
    if latest is some((from, before)) {
      additions = history[from + 1..to + 1].flat_map(each => each.additions)
      proof rounds_between(history, from, to, batch.samples[from].drawn, batch.samples[to].drawn)
      interval = interval_of(additions, batch.ticket.paint, after.minus(before))
      prove identical(interval, interval_between(batch, batch.samples[from], batch.samples[to]))
      intervals.push(interval)
    }

    latest = (to, after)
  }

  intervals
}

fn interval_of(take additions: List<Addition>, paint: Kilograms, change: Color) -> Interval {
  if additions.is_empty() { :repeat(change) } else { :lesson(Lesson { additions, paint, change }) }
}
