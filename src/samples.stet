// Gathers the laboratory's readings of a batch into samples.
import ./batches { Sample }
import ./color { Color, no_change }

part proofs/samples

// The logs refuse a NaN, which would sort apart from the other readings of its draw.
pub data Reading { drawn: Moment, measured: Moment, color: Color }
  where not (color.l.is_nan() or color.a.is_nan() or color.b.is_nan())

spec fn is_mean_of(sample: Sample, readings: [Reading]) -> Bool {
  readings.size > 0
    and sample.readings == readings.size
    and identical(sample.color, mean_color(readings))
}

// The sample is the mean of just the readings that were drawn when it was, taken in some order.
spec fn is_mean_of_its_own(sample: Sample, readings: [Reading]) -> Bool {
  opaque
  any own: List<Reading> {
    is_permutation(own, readings.filter(reading => reading.drawn == sample.drawn))
      and is_mean_of(sample, own)
  }
}

// Each reading belongs to the sample that was drawn at its moment, whenever it was measured.
pub spec fn are_made_of(samples: [Sample], readings: [Reading]) -> Bool {
  opaque
  readings.all(reading => samples.any(sample => sample.drawn == reading.drawn))
    and samples.all(sample => is_mean_of_its_own(sample, readings))
}

pub fn from_readings(readings: [Reading]) -> List<Sample> {
  claim are_made_of(result, readings)

  // Sorting by color too keeps the order of the rows from changing how a mean is rounded.
  sorted = readings.sorted_by(each => (each.drawn, each.color.l, each.color.a, each.color.b))
  samples = sorted.chunks_by(each => each.drawn).map(same_draw => sample_of(same_draw))
  proof chunks_make_samples(readings, sorted, samples)
  samples
}

fn sample_of(readings: [Reading]) -> Sample {
  claim is_mean_of(result, readings) and result.drawn == readings[0].drawn

  var measured = readings[0].measured
  for reading in readings { measured = min(measured, reading.measured) }
  Sample {
    drawn: readings[0].drawn,
    measured,
    color: mean_color(readings),
    readings: readings.size,
  }
}

fn mean_color(readings: [Reading]) -> Color {
  var total = no_change
  for reading in readings { total = total.plus(reading.color) }
  total.times(1.0 / F64(readings.size))
}
