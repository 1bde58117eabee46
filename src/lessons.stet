// Finds what a batch can teach about its colorants.
import ./batches { Addition, Batch, Kilograms, Sample }
import ./color { Color }
import ./rounds { Round, is_stirred_in }

part proofs/lessons

// The change of color that some additions made in this much paint.
pub data Lesson { additions: List<Addition>, paint: Kilograms, change: Color }

pub spec fn trusted_samples(batch: Batch) -> List<Sample> {
  claim every j in 0..result.size {
    every i in 0..j { result[i].drawn < result[j].drawn }
  }

  batch.samples.filter(sample => is_stirred_in(batch, sample.drawn))
}

pub spec fn trusted_readings(batch: Batch) -> List<(Moment, Color)> {
  trusted_samples(batch).map(sample => (sample.drawn, sample.color))
}

pub spec fn added_between(batch: Batch, start: Moment, end: Moment) -> List<Addition> {
  batch.additions.filter(addition => start <= addition.at < end)
}

pub spec fn lesson_between(batch: Batch, before: Sample, after: Sample) -> Lesson {
  Lesson {
    additions: added_between(batch, before.drawn, after.drawn),
    paint: batch.ticket.paint,
    change: after.color.minus(before.color),
  }
}

// There's one lesson from each of these samples to the next.
pub spec fn lessons_along(batch: Batch, samples: [Sample]) -> List<Lesson> {
  if samples.size < 2 { return [] }
  last = samples.size - 1
  lessons_along(batch, samples[..last]) + [lesson_between(batch, samples[last - 1], samples[last])]
}

pub spec fn taught_by(batch: Batch) -> List<Lesson> { lessons_along(batch, trusted_samples(batch)) }

// Something was added between two of the batch's trusted samples.
pub spec fn has_lesson(batch: Batch) -> Bool {
  trusted = trusted_samples(batch)
  trusted.size > 0
    and not added_between(batch, trusted[0].drawn, trusted[trusted.size - 1].drawn).is_empty()
}

// The batches are the same, but for when their samples were measured and what the premature ones
// read.
pub spec fn agree_when_stirred(batch: Batch, other: Batch) -> Bool {
  identical(batch.ticket, other.ticket)
    and batch.loaded == other.loaded
    and batch.runs == other.runs
    and batch.additions == other.additions
    and batch.samples.size == other.samples.size
    and every i, sample in batch.samples {
      sample.drawn == other.samples[i].drawn
        and if is_stirred_in(batch, sample.drawn) {
          identical(sample.color, other.samples[i].color)
        } else {
          true
        }
    }
}

// A lesson reaches across premature samples, so the additions in their rounds still count.
pub fn find(batch: Batch) -> List<Lesson> {
  claim identical(result, taught_by(batch))

  // Each addition between the first trusted sample and the last is in exactly one lesson.
  claim if trusted_samples(batch).first() is some(first)
      and trusted_samples(batch).last() is some(last) {
    result.flat_map(lesson => lesson.additions) == added_between(batch, first.drawn, last.drawn)
  } by {
    lessons_join_up(batch, trusted_samples(batch))
  }

  history = rounds.split(batch)
  var lessons = List<Lesson>()
  var latest: (Int, Color)? = none
  for to, round in history {
    spec trusted = batch.samples[..min(to, batch.samples.size)].filter(
      sample => is_stirred_in(batch, sample.drawn)
    )

    invariant identical(lessons, lessons_along(batch, trusted))
    invariant if latest is some((at, color)) {
      0 <= at < min(to, batch.samples.size)
        and trusted.size > 0
        and identical(trusted[trusted.size - 1], batch.samples[at])
        and identical(color, batch.samples[at].color)
    } else {
      trusted.size == 0
    }

    after = round.trusted_color() else continue
    if latest is some((from, before)) {
      additions = history[from + 1..to + 1].flat_map(each => each.additions)
      proof rounds_between(history, from, to, batch.samples[from].drawn, batch.samples[to].drawn)
      lessons.push(Lesson { additions, paint: batch.ticket.paint, change: after.minus(before) })
    }

    latest = (to, after)
  }

  lessons
}
