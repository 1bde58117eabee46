// Names the trusted readings that fit the lessons so badly that someone should check them.
import ./batches { Batch }
import ./color { Color }
import ./equations { Problem }
import ./lessons { Interval }
import ./margin { is_clearly_above }
import ./refit { Correction, Part }
import ./rounds

// `batch` is the position of the sample's batch, and `best` is the color that would fit best.
pub data Check { batch: Int, drawn: Moment, reading: Color, best: Color }

// All that a batch's checks depend on. There's an interval from each trusted reading to the next.
data Evidence { tolerance: F64, readings: List<(Moment, Color)>, intervals: List<Interval> }

data Candidate { batch: Int, drawn: Moment, reading: Color, parts: List<Part> }

const near_tie = 0.99
const least_gain_in_squared_scatters = 25.0

// Returns the checks in the order of the batches, and then of their draws.
pub fn find(batches: [Batch]) -> List<Check> { find_in(batches.map(batch => evidence_of(batch))) }

// Whatever the premature samples read, and however late any sample was measured, the same readings
// are named, with the same best colors.
pub proof fn premature_readings_change_no_check(batches: [Batch], others: [Batch]) {
  require batches.size == others.size
  require every i, batch in batches { lessons.agree_when_stirred(batch, others[i]) }
  claim if find(batches) returns found and find(others) returns other_found {
    identical(found, other_found)
  }

  prove every i, batch in batches {
    identical(lessons.intervals_of(batch), lessons.intervals_of(others[i]))
      and identical(lessons.trusted_readings(batch), lessons.trusted_readings(others[i]))
  } by {
    lessons.teach_alike(batch, others[i])
  }
}

fn evidence_of(batch: Batch) -> Evidence {
  claim identical(result.tolerance, batch.ticket.tolerance)
    and identical(result.readings, lessons.trusted_readings(batch))
    and identical(result.intervals, lessons.intervals_of(batch))

  history = rounds.split(batch)
  var readings = List<(Moment, Color)>()
  for i, sample in batch.samples {
    if not history[i].is_premature() { readings.push((sample.drawn, sample.color)) }
  }

  Evidence { tolerance: batch.ticket.tolerance, readings, intervals: lessons.find_intervals(batch) }
}

fn find_in(evidence: [Evidence]) -> List<Check> {
  (problem, candidates) = pose(evidence)
  parts = candidates.map(candidate => candidate.parts)
  corrections = refit.best_corrections(problem.unknowns.size, problem.equations, parts)
  greatest = corrections.filter_map(each => each?.gain).max() else return []

  var checks = List<Check>()
  for i, candidate in candidates {
    correction = corrections[i] else continue
    Candidate { batch, drawn, reading, .. } = candidate
    if is_wild(correction, greatest, evidence[batch].tolerance) {
      checks.push(Check { batch, drawn, reading, best: reading.plus(correction.shift) })
    }
  }

  checks
}

// Returns the lessons' equations, and each reading with its parts in them.
fn pose(evidence: [Evidence]) -> (Problem, List<Candidate>) {
  var problem = Problem([]), candidates = List<Candidate>()
  for batch, own in evidence {
    first = candidates.size
    for (drawn, reading) in own.readings {
      candidates.push(Candidate { batch, drawn, reading, parts: [] })
    }

    for i, interval in own.intervals {
      :lesson(lesson) = interval else continue
      equation = problem.add(lesson)
      candidates[first + i].parts.push(Part { equation, sign: -1.0 })
      candidates[first + i + 1].parts.push(Part { equation, sign: 1.0 })
    }
  }

  (problem, candidates)
}

fn is_wild(correction: Correction, greatest_gain: F64, tolerance: F64) -> Bool {
  not is_clearly_above(near_tie * greatest_gain, correction.gain)
    and is_clearly_above(correction.gain, tolerance.powi(2))
    and is_clearly_above(
      correction.gain,
      least_gain_in_squared_scatters * correction.scatter.powi(2),
    )
}
