// What the three logs say about one batch of paint.
import time
import ./color { Color }
import ./margin { is_at_most }

part proofs/batches

pub type Grams = Decimal(3)
pub type Kilograms = Decimal(3)

// What a batch is meant to become, as given when it's loaded.
pub data Ticket {
  mixer: Text,
  paint: Kilograms,
  required_stirring: Duration,
  target: Color,
  tolerance: F64,
}

pub data Addition { at: Moment, colorant: Text, grams: Grams }

// `color` is the mean of the sample's readings, and `measured` is the time of the first.
pub data Sample { drawn: Moment, measured: Moment, color: Color, readings: Int }

// A stretch of stirring. It has no `stop` if the mixer log ends while it's going on.
pub data Run { start: Moment, stop: Moment? }

pub data Batch {
  name: Text,
  ticket: Ticket,
  loaded: Moment,
  unloaded: Moment?,
  utc_offset: time.Offset,
  runs: List<Run>,
  additions: List<Addition>,
  samples: List<Sample>,
}
  where additions.is_sorted_by(addition => addition.at),
    every i in 1..samples.size { samples[i - 1].drawn < samples[i].drawn },
    every addition in additions { loaded <= addition.at <= (unloaded else addition.at) },
    every sample in samples { loaded <= sample.drawn <= (unloaded else sample.drawn) },
    loaded <= (unloaded else loaded),
    are_in_sequence(runs)

// Each run stops before the next one starts.
pub fn are_in_sequence(runs: [Run]) -> Bool {
  runs.all(run => run.start <= (run.stop else run.start))
    and (every i in 1..runs.size { runs[i - 1].stop is some(stop) and stop <= runs[i].start })
}

// When the batch was unloaded, or else the last moment at which it was tinted or sampled.
pub fn Batch.last_seen(self) -> Moment {
  @unloaded else max(@additions.last()?.at else @loaded, @samples.last()?.drawn else @loaded)
}

// Returns the grams of colorant for each kilogram of paint.
pub fn dose(grams: Grams, paint: Kilograms) -> F64 { F64(grams.units) / F64(paint.units) }

// Returns how a color differs from the target.
pub fn Ticket.miss(self, color: Color) -> Color { color.minus(@target) }

pub fn Ticket.allows(self, miss: Color) -> Bool { is_at_most(miss.length(), @tolerance) }

// Overshoots and mending use this in place of `half_allows`. margin.stet says why.
pub fn Ticket.half_tolerance(self) -> F64 { @tolerance / 2.0 }

pub fn Ticket.half_allows(self, miss: Color) -> Bool {
  is_at_most(miss.length(), @half_tolerance())
}

// A difference of less than a tenth of the tolerance isn't worth a mention.
pub fn Ticket.is_closer(self, miss: Color, other_miss: Color) -> Bool {
  other_miss.length() - miss.length() >= @tolerance / 10.0
}

pub spec fn milligrams_of(colorant: Str, additions: [Addition]) -> Int {
  additions.sum(addition => if addition.colorant == colorant { addition.grams.units } else { 0 })
}

// Adds up the grams of each colorant.
pub fn by_colorant(additions: [Addition]) -> Map<Text, Grams> {
  claim every colorant: Text {
    result.has(colorant) == additions.any(each => each.colorant == colorant)
  }

  claim every colorant: Text {
    (result.get(colorant)?.units else 0) == milligrams_of(colorant, additions)
  }

  var totals = Map<Text, Grams>()
  for addition in additions { totals.get_or_insert(addition.colorant, 0) += addition.grams }
  totals
}

// `tick` is a microsecond, counted from the epoch.
spec fn Run.covers(self, tick: Int) -> Bool {
  @start.micros() <= tick and if @stop is some(stop) { tick < stop.micros() } else { true }
}

// Counts one by one the microseconds between two moments in which the mixer was running.
pub spec fn ticks_running(runs: [Run], from: Moment, to: Moment) -> Int {
  range_list(from.micros(), to.micros()).count(tick => runs.any(run => run.covers(tick)))
}

// `end` is the first moment by which the mixer has run for the required time since `from`, or `to`
// if that comes sooner.
pub spec fn Batch.is_end_of_stirring(self, from: Moment, to: Moment, end: Moment) -> Bool {
  required = @ticket.required_stirring.micros()
  from <= end <= to
    and (end == to or ticks_running(@runs, from, end) >= required)
    and every at: Moment {
      if from <= at < end { ticks_running(@runs, from, at) < required }
    }
}

fn Run.time_between(self, from: Moment, to: Moment) -> Duration {
  max(min(@stop else to, to) - max(@start, from), 0s)
}

// Returns how long the mixer was really running between two moments.
pub fn Batch.stirring_between(self, from: Moment, to: Moment) -> Duration {
  claim result.micros() == ticks_running(@runs, from, to) by { runs_add_up(@runs, from, to) }

  // There's never more stirring than there was time.
  claim 0s <= result <= max(to - from, 0s)

  // Only the runs that touch the span are added up, as a long batch asks this for every sample.
  first = @runs.partition_point(run => run.stop is some(stop) and stop <= from)
  end = first + @runs[first..].partition_point(run => run.start < to)
  proof other_runs_add_nothing(@runs, first, end, from, to)
  @runs[first..end].sum(run => run.time_between(from, to))
}

// Returns when what was added at `from` is stirred in, or `to` if that comes sooner.
pub fn Batch.end_of_stirring(self, from: Moment, to: Moment) -> Moment {
  require from <= to
  claim @is_end_of_stirring(from, to, result)

  var owed = @ticket.required_stirring
  if owed <= 0s { return from }
  for i, run in @runs {
    invariant owed > 0s
    invariant owed.micros()
      == @ticket.required_stirring.micros() - ticks_running(@runs[..i], from, to)

    proof runs_add_up(@runs[..i], from, to)
    proof runs_add_up(@runs[..i + 1], from, to)
    ran = run.time_between(from, to)
    if ran >= owed {
      end = max(run.start, from) + owed

      // The stirring is complete at `end`, and wasn't a microsecond earlier.
      proof ticks_into_run(@runs, i, from, end, to)
      proof ticks_into_run(@runs, i, from, end - 1us, to)
      return end
    }

    owed -= ran
  }

  proof ticks_only_grow(@runs, from, to)
  to
}
