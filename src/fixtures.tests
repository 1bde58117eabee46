// Short ways to write a batch in a test. Times are minutes since it was loaded.
import ./batches { Addition, Batch, Grams, Run, Sample, Ticket }
import ./color { Color }
import ./effects { Effect, Effects }
import ./fit { Estimate }

pub fn minute(n: Int) -> Moment { Moment.epoch() + 1m * n }

pub fn lab(l: F64, a: F64, b: F64) -> Color { Color { l, a, b } }

pub fn add(at: Int, colorant: Str, grams: Int) -> Addition {
  Addition { at: minute(at), colorant, grams: Grams.units(grams * 1000) }
}

pub fn draw(at: Int, color: Color = lab(50.0, 0.0, 0.0)) -> Sample {
  Sample { drawn: minute(at), measured: minute(at + 5), color, readings: 1 }
}

// 100 kg of paint that is stirred all the time, needs 10 minutes of that after an addition, and has
// to come within 1 of (50, 0, 0).
pub fn batch_of(additions: [Addition], samples: [Sample]) -> Batch {
  Batch {
    name: "B1",
    ticket: Ticket {
      mixer: "M1",
      paint: 100,
      required_stirring: 10m,
      target: lab(50.0, 0.0, 0.0),
      tolerance: 1.0,
    },
    loaded: minute(0),
    unloaded: none,
    utc_offset: 0,
    runs: [Run { start: minute(0), stop: none }],
    additions,
    samples,
  }
}

pub fn knowing(known: [(Text, Color)]) -> Effects {
  colorants = Map.of(known, ((name, value)) => {
    (name, Effect { knowledge: :known(Estimate { value, error: none }), lessons: 1 })
  })

  Effects { colorants, scatter: none }
}

// In the 100 kg of `batch_of`, 100 g of one of these colorants changes the color by this much.
pub fn palette() -> Effects {
  knowing([
    ("black", lab(-1.0, 0.0, 0.0)),
    ("white", lab(1.0, 0.0, 0.0)),
    ("red", lab(0.0, 1.0, 0.0)),
    ("green", lab(0.0, -1.0, 0.0)),
    ("yellow", lab(0.0, 0.0, 1.0)),
    ("cobalt", lab(0.0, 0.0, -1.0)),
    ("navy", lab(-0.8, 0.0, -0.6)),
  ])
}
