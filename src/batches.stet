// What the three logs say about one batch of paint.
import time
import ./color { Color }

pub type Grams = Decimal(3)
pub type Kilograms = Decimal(3)

// What a batch is meant to become, as given when it's loaded.
pub data Ticket {
  mixer: Text,
  paint: Kilograms,
  required_stirring: Duration,
  target: Color,
  tolerance: F64,
}

pub data Addition { at: Moment, colorant: Text, grams: Grams }

// `color` is the mean of the sample's readings, and `measured` is the time of the first.
pub data Sample { drawn: Moment, measured: Moment, color: Color, readings: Int }

// A stretch of stirring. It has no `stop` if the mixer log ends while it's going on.
pub data Run { start: Moment, stop: Moment? }

pub data Batch {
  name: Text,
  ticket: Ticket,
  loaded: Moment,
  unloaded: Moment?,
  utc_offset: time.Offset,
  runs: List<Run>,
  additions: List<Addition>,
  samples: List<Sample>,
}
  where every i in 0..additions.size {
    every j in 0..i { additions[j].at <= additions[i].at }
  },
    every i in 1..samples.size { samples[i - 1].drawn < samples[i].drawn },
    every addition in additions { loaded <= addition.at <= (unloaded else addition.at) },
    every sample in samples { loaded <= sample.drawn <= (unloaded else sample.drawn) }

// Returns the grams of colorant for each kilogram of paint.
pub fn Ticket.dose(self, grams: Grams) -> F64 { F64(grams.units) / F64(@paint.units) }

// Returns how a color differs from the target.
pub fn Ticket.miss(self, color: Color) -> Color { color.minus(@target) }

// The margin lets 51.1 be within 1 of 50.1, as it isn't in floating point.
pub fn Ticket.allows(self, miss: Color) -> Bool { miss.length() <= @tolerance + 1.0e-9 }

// A difference of less than a tenth of the tolerance isn't worth a mention.
pub fn Ticket.is_closer(self, miss: Color, other_miss: Color) -> Bool {
  other_miss.length() - miss.length() >= @tolerance / 10.0
}

// Adds up the grams of each colorant.
pub fn by_colorant(additions: [Addition]) -> Map<Text, Grams> {
  var totals = Map<Text, Grams>()
  for addition in additions { totals.get_or_insert(addition.colorant, 0) += addition.grams }
  totals
}

fn Run.time_between(self, from: Moment, to: Moment) -> Duration {
  max(min(@stop else to, to) - max(@start, from), 0s)
}

// Returns how long the mixer was really running between two moments.
pub fn Batch.stirring_between(self, from: Moment, to: Moment) -> Duration {
  @runs.sum(run => run.time_between(from, to))
}
