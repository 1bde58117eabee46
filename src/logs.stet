// Gathers the rows of the three logs into batches. A row that has no place in a batch is refused,
// since leaving it out would tell a false story.
import time
import ./batches { Addition, Batch, Grams, Run, Ticket }
import ./color { Color }
import ./log_rows { BadLog, DispenserRow, LabRow, MixerRow, Place, parse_time }
import ./mixers
import ./rounds
import ./samples { Reading, are_made_of }

// A start or a stop of a mixer.
data Switch { at: Moment, place: Place }

// A batch whose rows are still in the order of the logs.
data Draft {
  ticket: Ticket,
  loaded: Moment,
  load_place: Place,
  utc_offset: time.Offset,
  unloaded: Moment? = none,
  starts: List<Switch> = [],
  stops: List<Switch> = [],
  additions: List<Addition> = [],
  dispensed: Grams = 0,
  readings: List<Reading> = [],
}

type Drafts { by_name: Map<Text, Draft> = Map() }

spec fn has_batch(batches: [Batch], name: Str) -> Bool { batches.any(batch => batch.name == name) }

// What the dispenser's rows say went into a batch.
pub spec fn dispensed_into(name: Str, rows: [(Place, DispenserRow)]) -> List<Addition> {
  rows.filter_map(((_, row)) => {
    if row.batch == name and row.grams > 0 and parse_time(row.time) is some((at, _)) {
      Addition { at, colorant: row.colorant, grams: row.grams }
    } else {
      none
    }
  })
}

// Every row has a time and belongs to one batch, and each batch has just its own rows' additions.
pub spec fn hold_all_dispensed(batches: [Batch], rows: [(Place, DispenserRow)]) -> Bool {
  batches.all_distinct(batch => batch.name)
    and rows.all(((_, row)) => parse_time(row.time) is not none and has_batch(batches, row.batch))
    and batches.all(batch => is_permutation(batch.additions, dispensed_into(batch.name, rows)))
}

spec fn reading_in(row: LabRow) -> Reading? {
  (drawn, _) = try parse_time(row.drawn)
  (measured, _) = try parse_time(row.measured)
  Reading { drawn, measured, color: Color { l: row.l, a: row.a, b: row.b } }
}

spec fn readings_of(name: Str, rows: [(Place, LabRow)]) -> List<Reading> {
  rows.filter_map(((_, row)) => if row.batch == name { reading_in(row) } else { none })
}

// Every row is a reading of some batch, and each batch's samples are made of just its own.
spec fn hold_all_readings(batches: [Batch], rows: [(Place, LabRow)]) -> Bool {
  rows.all(((_, row)) => reading_in(row) is not none and has_batch(batches, row.batch))
    and batches.all(batch => are_made_of(batch.samples, readings_of(batch.name, rows)))
}

// Returns the batches in the order they were loaded.
pub fn read_batches(mixer: Str, dispenser: Str, lab: Str) -> List<Batch> {
  claim if succeeds {
    hold_all_dispensed(result, log_rows.read<DispenserRow>(:dispenser, dispenser))
  }

  claim if succeeds { hold_all_readings(result, log_rows.read<LabRow>(:lab, lab)) }
  claim if succeeds { mixers.take_turns(result) }

  var drafts = Drafts.of_events(log_rows.read<MixerRow>(:mixer, mixer))
  drafts.add_additions(log_rows.read<DispenserRow>(:dispenser, dispenser))
  drafts.add_readings(log_rows.read<LabRow>(:lab, lab))
  drafts.finish()
}

// A batch's rounds hold each shot that the dispenser logged for it once, and nothing else.
pub proof fn each_shot_is_in_one_round(mixer: Str, dispenser: Str, lab: Str) {
  claim if read_batches(mixer, dispenser, lab) returns batches
      and log_rows.read<DispenserRow>(:dispenser, dispenser) returns rows {
    every batch in batches {
      if rounds.split(batch) returns history {
        is_permutation(history.flat_map(round => round.additions), dispensed_into(batch.name, rows))
      }
    }
  }
}

// No moment of a mixer's time is in two batches' rounds, so none can be lost twice.
pub proof fn no_moment_is_in_two_batches(mixer: Str, dispenser: Str, lab: Str, at: Moment) {
  claim if read_batches(mixer, dispenser, lab) returns batches {
    every j, batch in batches {
      every other in batches[..j] {
        if batch.ticket.mixer == other.ticket.mixer
            and rounds.split(batch) returns history
            and rounds.split(other) returns other_history
            and history.any(round => round.start <= at < round.end) {
          not other_history.any(round => round.start <= at < round.end)
        }
      }
    }
  }
}

fn Drafts.of_events(take events: List<(Place, MixerRow)>) -> Drafts {
  claim if succeeds {
    every _, draft in result.by_name { draft.additions.is_empty() and draft.readings.is_empty() }
  }

  // The loads and unloads come first, as every other row is checked against them.
  events.sort_by(((_, row)) => match row.event {
    :load => 0
    :unload => 1
    :start | :stop => 2
  })

  var drafts = Drafts {}
  for (place, row) in events { drafts.add_event(place, row) }
  drafts
}

fn Drafts.add_additions(edit self, rows: [(Place, DispenserRow)]) {
  claim every name: Text {
    identical(@by_name.get(name)?.readings, (old @by_name).get(name)?.readings)
  }

  claim if succeeds {
    every (_, row) in rows { parse_time(row.time) is not none and @by_name.has(row.batch) }
  }

  claim if succeeds {
    every name, draft in @by_name {
      (old @by_name).get(name) is some(was)
        and draft.additions == was.additions + dispensed_into(name, rows)
    }
  }

  for done, (place, row) in rows {
    invariant every name, draft in @by_name {
      (old @by_name).get(name) is some(was)
        and draft.additions == was.additions + dispensed_into(name, rows[..done])
    }

    @add_addition(place, row)
  }
}

fn Drafts.add_readings(edit self, rows: [(Place, LabRow)]) {
  claim every name: Text {
    @by_name.get(name)?.additions == (old @by_name).get(name)?.additions
  }

  claim if succeeds {
    every (_, row) in rows { reading_in(row) is not none and @by_name.has(row.batch) }
  }

  claim if succeeds {
    every name, draft in @by_name {
      (old @by_name).get(name) is some(was)
        and identical(draft.readings, was.readings + readings_of(name, rows))
    }
  }

  for done, (place, row) in rows {
    invariant every name, draft in @by_name {
      (old @by_name).get(name) is some(was)
        and identical(draft.readings, was.readings + readings_of(name, rows[..done]))
    }

    @add_reading(place, row)
  }
}

fn Drafts.finish(self) -> List<Batch> {
  claim if succeeds { result.all_distinct(batch => batch.name) }
  claim if succeeds { mixers.take_turns(result) }
  claim if succeeds {
    every name, _ in @by_name { result.any(batch => batch.name == name) }
  }

  claim if succeeds {
    every batch in result {
      @by_name.get(batch.name) is some(draft)
        and is_permutation(batch.additions, draft.additions)
        and are_made_of(batch.samples, draft.readings)
    }
  }

  var batches = List<Batch>()
  for name, draft in @by_name { batches.push(draft.finish(name)) }
  batches.sort_by(batch => (batch.loaded, batch.name[..]))
  if mixers.find_clash(batches) is some((held, next)) {
    name = batches[next].name
    reason = "mixer {batches[held].ticket.mixer} still holds batch {batches[held].name}"
    fail @by_name[name].load_place.problem("batch {name} is loaded while {reason}")
  }

  batches
}

// Finds a batch, which has to be in its mixer at the given moment.
fn Drafts.in_mixer(self, name: Str, at: Moment, place: Place) -> edit Draft fails BadLog {
  edit draft = @by_name.get(name) else fail place.problem("the mixer log never loads batch {name}")
  if at < draft.loaded { fail place.problem("this is before batch {name} was loaded") }
  if draft.unloaded is some(unloaded) and at > unloaded {
    fail place.problem("this is after batch {name} was unloaded")
  }

  draft
}

fn Drafts.add_event(edit self, place: Place, row: MixerRow) {
  (at, utc_offset) = place.zoned_time("time", row.time)
  match row.event {
    :load => {
      if @by_name.has(row.batch) { fail place.problem("batch {row.batch} is loaded twice") }
      @by_name[row.batch] = Draft {
        ticket: ticket_of(place, row),
        loaded: at,
        load_place: place,
        utc_offset,
      }
    }
    :unload => {
      if @by_name.get(row.batch)?.unloaded is not none {
        fail place.problem("batch {row.batch} is unloaded twice")
      }

      @in_mixer(row.batch, at, place).unloaded = at
    }
    :start => @in_mixer(row.batch, at, place).starts.push(Switch { at, place })
    :stop => @in_mixer(row.batch, at, place).stops.push(Switch { at, place })
  }
}

fn ticket_of(place: Place, row: MixerRow) -> Ticket {
  minutes = row.stir_minutes else fail place.problem("a load needs stir_minutes")
  Ticket {
    mixer: row.mixer else fail place.problem("a load needs mixer"),
    paint: row.kg else fail place.problem("a load needs kg"),
    required_stirring: Duration.from_float_seconds(minutes * 60.0)
      else panic("a million minutes is a valid duration"),
    target: Color {
      l: row.target_l else fail place.problem("a load needs target_l"),
      a: row.target_a else fail place.problem("a load needs target_a"),
      b: row.target_b else fail place.problem("a load needs target_b"),
    },
    tolerance: row.tolerance else fail place.problem("a load needs tolerance"),
  }
}

fn Drafts.add_addition(edit self, place: Place, row: DispenserRow) {
  at = place.moment("time", row.time)
  edit draft = @in_mixer(row.batch, at, place)
  if row.grams == 0 { return }  // An aborted shot leaves nothing to stir in.
  draft.dispensed = draft.dispensed.checked_add(row.grams)
    else fail place.problem("batch {row.batch} has more grams than can be added up")
  draft.additions.push(Addition { at, colorant: row.colorant, grams: row.grams })
}

fn Drafts.add_reading(edit self, place: Place, row: LabRow) {
  drawn = place.moment("drawn", row.drawn)
  measured = place.moment("measured", row.measured)
  if measured < drawn {
    fail place.problem("the sample is measured before it's drawn")
  }

  reading = Reading { drawn, measured, color: Color { l: row.l, a: row.a, b: row.b } }
  @in_mixer(row.batch, drawn, place).readings.push(reading)
}

fn Draft.finish(self, name: Str) -> Batch {
  claim if succeeds {
    result.name == name
      and is_permutation(result.additions, @additions)
      and are_made_of(result.samples, @readings)
  }

  Batch {
    name,
    ticket: @ticket,
    loaded: @loaded,
    unloaded: @unloaded,
    utc_offset: @utc_offset,
    runs: @runs(),
    additions: @additions.sorted_by(each => (each.at, each.colorant[..], each.grams)),
    samples: samples.from_readings(@readings),
  }
}

// Pairs the nth start with the nth stop, so that a stop and a start with the same time may be in
// either order in the log.
fn Draft.runs(self) -> List<Run> {
  starts = @starts.sorted_by(each => each.at)
  stops = @stops.sorted_by(each => each.at)
  var runs = List<Run>()
  for i in 0..max(starts.size, stops.size) {
    if i < stops.size and (i >= starts.size or stops[i].at < starts[i].at) {
      fail stops[i].place.problem("the mixer is stopped when it isn't running")
    }

    if i > 0 and (i > stops.size or starts[i].at < stops[i - 1].at) {
      fail starts[i].place.problem("the mixer is started when it's already running")
    }

    runs.push(Run { start: starts[i].at, stop: stops.get(i)?.at else @unloaded })
  }

  runs
}
