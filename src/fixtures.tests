// Short ways to write a batch in a test. Times are minutes since it was loaded.
import ./batches { Addition, Batch, Grams, Run, Sample, Ticket }
import ./color { Color }

pub fn minute(n: Int) -> Moment { Moment.epoch() + 1m * n }

pub fn lab(l: F64, a: F64, b: F64) -> Color { Color { l, a, b } }

pub fn add(at: Int, colorant: Str, grams: Int) -> Addition {
  Addition { at: minute(at), colorant, grams: Grams.units(grams * 1000) }
}

pub fn draw(at: Int, color: Color = lab(50.0, 0.0, 0.0)) -> Sample {
  Sample { drawn: minute(at), measured: minute(at + 5), color, readings: 1 }
}

// 100 kg of paint that is stirred all the time, needs 10 minutes of that after an addition, and has
// to come within 1 of (50, 0, 0).
pub fn batch_of(additions: [Addition], samples: [Sample]) -> Batch {
  Batch {
    name: "B1",
    ticket: Ticket {
      mixer: "M1",
      paint: 100,
      required_stirring: 10m,
      target: lab(50.0, 0.0, 0.0),
      tolerance: 1.0,
    },
    loaded: minute(0),
    unloaded: none,
    utc_offset: 0,
    runs: [Run { start: minute(0), stop: none }],
    additions,
    samples,
  }
}
