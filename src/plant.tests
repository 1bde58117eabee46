// Runs a made-up paint plant a minute at a time, and checks what the program makes of its logs
// against what really happened. The plant only writes rows, and uses none of the program's
// reasoning to work out the truth.
import random
import time
import ./batches { Grams, Kilograms }
import ./checks
import ./effects
import ./log_book { LogBook }
import ./mixes { Share }
import ./review { Review }

const names: [Str; 8] = ["black", "white", "red", "yellow", "blue", "green", "lime", "violet"]

pub const true_effects = [
  [-8.0, -0.1, -0.3],
  [0.8, 0.0, 0.05],
  [-2.0, 5.0, 1.5],
  [-0.4, 0.3, 4.0],
  [-2.0, -1.5, -4.0],
  [-2.0, -5.0, -1.75],
  [0.0, -1.2, 4.0],
  [0.0, 0.6, -2.0],
]

pub const base = [90.0, 0.0, 1.0]

// What one sample really held: the milligrams that no earlier sample had, and the minutes of
// stirring.
pub data Truth { milligrams: Int, stirred: Int, is_premature: Bool }

// How a batch that's still in its mixer really stands.
pub data Standing {
  batch: Int,
  kg: Int,
  required: Int,
  now: Int,  // a minute that's after all its rows
  color: [F64; 3],
  is_color_known: Bool,  // Its last sample was well stirred, and nothing has been added since.
  is_running: Bool,
  minutes_lacking: Int,
  stirred_in_at: Int,  // the minute, if the mixer is running or nothing is lacking
}

pub data Plant {
  rng: random.Rng,
  lab_rng: random.Rng,  // chooses the laboratory's delays, and what premature samples read
  book: LogBook = LogBook {},
  samples: List<List<Truth>> = [],
  milligrams: List<Int> = [],
  last_shot_ends: List<Int> = [],  // the minute at which each batch's last shot stops costing time
  waiting: List<Standing> = [],
}

fn stamp(minute: Int) -> Text { time.format(Moment.epoch() + 1m * minute) }

pub fn Plant.new(seed: u64, lab_seed: u64) -> Plant {
  Plant { rng: random.new(seed), lab_rng: random.new(lab_seed) }
}

fn name_of(batch: Int) -> Text { "B{batch.zero_pad(3)}" }

fn cells_of(color: [F64; 3]) -> Text { "{color[0]},{color[1]},{color[2]}" }

pub fn Plant.load(edit self, batch: Int, kg: Int, required: Int, target: [F64; 3]) {
  @book.load(stamp(0), name_of(batch), "M{batch}", Kilograms(kg), required, cells_of(target))
}

pub fn Plant.switch(edit self, batch: Int, minute: Int, event: Str) {
  @book.event(stamp(minute), name_of(batch), event)
}

pub fn Plant.dispense(edit self, batch: Int, minute: Int, colorant: Int, milligrams: Int) {
  @book.add(stamp(minute), name_of(batch), names[colorant], Grams.units(milligrams))
}

pub fn Plant.sample(edit self, batch: Int, minute: Int, color: [F64; 3]) {
  measured = minute + @lab_rng.below(300)
  @book.sample(stamp(minute), stamp(measured), name_of(batch), cells_of(color))
}

pub fn tinted(color: [F64; 3], colorant: Int, milligrams: Int, kg: Int) -> [F64; 3] {
  var result = color
  for axis in 0..3 {
    result[axis] += true_effects[colorant][axis] * F64(milligrams) / F64(1000 * kg)
  }

  result
}

// A technician who samples, tints and switches the mixer at random, often in the same minute.
fn Plant.run_chaotic_batch(edit self, batch: Int) {
  (kg, required, minutes) = (@rng.between(100, 900), @rng.below(8), @rng.below(150))
  @load(batch, kg, required, [85.0, 1.0, 1.0])
  var color = base, is_running = false, stirred = 0, unsampled = 0, total = 0
  var truths = List<Truth>(), last_shot = 0, minutes_unstirred = 0
  for minute in 0..minutes {
    if @rng.chance(0.12) {
      is_premature = stirred < required
      @sample(batch, minute, if is_premature { [@lab_rng.float() * 99.0, 0.0, 0.0] } else { color })
      truths.push(Truth { milligrams: unsampled, stirred, is_premature })
      unsampled = 0
    }

    while @rng.chance(0.08) {
      (colorant, milligrams) = (@rng.below(5), @rng.between(1000, 300_000))
      @dispense(batch, minute, colorant, milligrams)
      color = tinted(color, colorant, milligrams, kg)
      unsampled += milligrams
      total += milligrams
      stirred = 0
      last_shot = minute
      minutes_unstirred = 0
    }

    while @rng.chance(if is_running { 0.05 } else { 0.3 }) {
      is_running = not is_running
      @switch(batch, minute, if is_running { "start" } else { "stop" })
    }

    if stirred < required { minutes_unstirred += 1 }
    if is_running { stirred += 1 }
  }

  is_unloaded = @rng.chance(0.8)
  if is_unloaded { @switch(batch, minutes, "unload") }
  @last_shot_ends.push(if is_unloaded { last_shot + minutes_unstirred } else { last_shot })
  if not is_unloaded {
    minutes_lacking = max(required - stirred, 0)
    @waiting.push(Standing {
      batch,
      kg,
      required,
      now: minutes,
      color,
      is_color_known: unsampled == 0 and truths.last()?.is_premature == false,
      is_running,
      minutes_lacking,
      stirred_in_at: last_shot + minutes_unstirred + minutes_lacking,
    })
  }

  @samples.push(truths)
  @milligrams.push(total)
}

fn chaotic_plant(seed: u64, lab_seed: u64 = 0) -> Plant {
  var plant = Plant(seed, lab_seed)
  for batch in 0..plant.rng.between(1, 4) { plant.run_chaotic_batch(batch) }
  plant
}

pub fn Plant.read(self) -> (List<Review>, effects.Effects) {
  batches = @book.read()
  learned = effects.learn(batches)
  (batches.map(batch => Review(batch, learned)), learned)
}

test "the rounds are what really happened, and every gram is in one" (seed: u64) {
  plant = chaotic_plant(seed)
  for batch, review in plant.read().0 {
    found = review.rounds.map(round => Truth {
      milligrams: round.additions.sum(addition => addition.grams.units),
      stirred: round.stirred / 1m,
      is_premature: round.is_premature(),
    })

    expect found.first_items(review.batch.samples.size) == plant.samples[batch]
    expect found.sum(each => each.milligrams) == plant.milligrams[batch]
    if review.batch.unloaded is some(end) { expect review.time_lost() <= end - review.batch.loaded }
  }
}

test "a never-sampled round ends when its last shot was really stirred in" (seed: u64) {
  plant = chaotic_plant(seed)
  for batch, review in plant.read().0 {
    round = review.rounds.get(plant.samples[batch].size) else continue
    expect round.end == Moment.epoch() + 1m * plant.last_shot_ends[batch]
  }
}

test "every effect that's given is the true one, though premature samples read nonsense" (
  seed: u64,
) {
  learned = chaotic_plant(seed).read().1
  for colorant, name in names {
    effect = learned.of(name) else continue
    for axis, value in [effect.l, effect.a, effect.b] {
      expect (value - true_effects[colorant][axis]).abs() < 1.0e-6
    }
  }
}

test "enough batches teach every colorant's effect" {
  var plant = Plant(1, 1)
  for batch in 0..40 { plant.run_chaotic_batch(batch) }
  learned = plant.read().1
  expect learned.colorants.count((name, _) => learned.of(name) is not none) == 5
}

test "the laboratory's delays and premature readings change no conclusion" (seed: u64) {
  (reviews, learned) = chaotic_plant(seed, 1).read()
  (other_reviews, other_learned) = chaotic_plant(seed, 2).read()
  expect learned == other_learned
  expect reviews.map(each => each.verdicts) == other_reviews.map(each => each.verdicts)
  expect reviews.map(each => each.losses) == other_reviews.map(each => each.losses)
}

test "the order of the rows changes nothing" (seed: u64) {
  var plant = chaotic_plant(seed)
  in_order = plant.book.report()
  var rng = random.new(seed)
  rng.shuffle(edit plant.book.mixer)
  rng.shuffle(edit plant.book.dispenser)
  rng.shuffle(edit plant.book.lab)
  expect plant.book.report() == in_order
}

fn busy_plant(seed: u64, lab_seed: u64 = 0) -> Plant {
  var plant = Plant(seed, lab_seed)
  for batch in 0..20 { plant.run_chaotic_batch(batch) }
  plant
}

fn Standing.distance(self) -> F64 {
  ((@color[0] - 85.0).powi(2) + (@color[1] - 1.0).powi(2) + (@color[2] - 1.0).powi(2)).sqrt()
}

// `shot` is as it was printed, such as "90.2 g of black".
fn Plant.dispense_advised(edit self, edit standing: Standing, shot: Str) {
  (grams, name) = shot.cut_text(" g of ")
  colorant = names.find_where(each => each == name) else panic("it's one of the plant's")
  milligrams =
    grams.to_float().map(number => (number * 1000.0).round())?.to_int() else panic("it's a number")
  @dispense(standing.batch, standing.now, colorant, milligrams)
  standing.color = tinted(standing.color, colorant, milligrams, standing.kg)
  standing.is_color_known = false
  standing.minutes_lacking = standing.required
  standing.stirred_in_at = standing.now + standing.required
}

// Checks a step against the truth, and carries it out unless it's to unload.
fn Plant.carry_out(edit self, edit standing: Standing, step: Str, share: Share) {
  if not standing.is_color_known {
    if standing.is_running or standing.minutes_lacking == 0 {
      expect step == "sample from {stamp(standing.stirred_in_at)[11..16]}"
      standing.now = max(standing.now, standing.stirred_in_at)
    } else {
      expect step == "start the mixer, stir for {standing.minutes_lacking} min, then sample"
      @switch(standing.batch, standing.now, "start")
      standing.is_running = true
      standing.now += standing.minutes_lacking
    }

    @sample(standing.batch, standing.now, standing.color)
    standing.is_color_known = true
  } else if standing.distance() <= 1.0 {
    expect step == "unload, as it passed at ΔE {standing.distance().to_fixed(2)}"
  } else if step != "no advice, as no known mix reaches the target" {
    (advised, ending) = step.cut_text(" (")
    if ending is some(text) {
      expect text.strip_suffix("% of the mix)")?.to_int() is some(percent)
        and share <= percent < 100
    }

    (shots, predicted) = advised.trim_prefix("add ").cut_text(", for a predicted ΔE ")
    for shot in shots.split_text(" + ") { @dispense_advised(edit standing, shot) }
    expect standing.distance() <= 1.0 and predicted == standing.distance().to_fixed(2)
  }

  standing.now += 1
}

// Returns the first word of each step.
fn Plant.follow_advice(edit self, share: Share = 100) -> List<Text> {
  lines = @book.advice(share)
  var waiting = copy @waiting, words = List<Text>()
  if waiting.is_empty() {
    expect lines == ["No batch is in a mixer."]
    return []
  }

  expect lines.size == waiting.size
  for i, line in lines {
    (subject, some(step)) = line.cut_text(": ") else panic("each line has a step")
    expect subject == "{name_of(waiting[i].batch)} in M{waiting[i].batch}"
    @carry_out(edit waiting[i], step, share)
    words.push(step.cut(' ').0)
  }

  @waiting = waiting
  words
}

test "following the printed advice gives well-stirred samples, and paint that really passes" (
  seed: u64,
) {
  var plant = busy_plant(seed)
  for _ in 0..4 { _ = plant.follow_advice() }
}

test "paint really passes with a share of the mix, too" (seed: u64, share: Share) {
  var plant = busy_plant(seed)
  for _ in 0..4 { _ = plant.follow_advice(share) }
}

test "some of the plant's batches are held back, and one addition still finishes every batch" {
  var plant = Plant(1, 1)
  for batch in 0..200 { plant.run_chaotic_batch(batch) }
  _ = plant.follow_advice(90)
  expect plant.book.advice(90).any(line => line.ends_with("(90% of the mix)"))
  for _ in 0..2 { _ = plant.follow_advice(90) }
  expect plant.follow_advice(90).all(word => word == "unload,")
}

test "once all effects are known, one advised mix finishes every batch" {
  var plant = Plant(1, 1)
  for batch in 0..200 { plant.run_chaotic_batch(batch) }
  steps = List.filled_by(4, _ => Set.of(plant.follow_advice()).keys().sorted())
  expect steps[0].has("start") and steps[0].has("sample") and steps[1].has("add")
  expect steps[3] == ["unload,"]
}

test "premature readings, the laboratory's delays and the rows' order change no advice" (
  seed: u64,
) {
  var plant = busy_plant(seed, 1), rng = random.new(seed)
  rng.shuffle(edit plant.book.mixer)
  rng.shuffle(edit plant.book.dispenser)
  rng.shuffle(edit plant.book.lab)
  expect plant.book.advice() == busy_plant(seed, 2).book.advice()
}

// The laboratory's row at `position` gets a lightness that's 30 too high.
fn Plant.mistype(edit self, position: Int) {
  var cells: List<Text> = @book.lab[position].split(',').map(cell => "{cell}")
  cells[3] = "{(cells[3].to_float() else panic("it's a number")) + 30.0}"
  @book.lab[position] = cells.join(",")
}

test "a lone typo that upsets the fit is named with its true color, whatever else varies" (
  seed: u64,
) {
  var plants = [Plant(seed, 1), Plant(seed, 2)]
  for edit plant in plants {
    for batch in 0..8 { plant.run_chaotic_batch(batch) }
  }

  truth = plants[0].book.read()
  expect checks.find(truth).is_empty()
  if plants[0].book.lab.is_empty() { return }

  var rng = random.new(seed)
  position = rng.below(plants[0].book.lab.size)
  for edit plant in plants { plant.mistype(position) }
  rng.shuffle(edit plants[1].book.lab)
  (reviews, learned) = plants[0].read()
  found = checks.find(reviews.map(review => review.batch))
  expect found == checks.find(plants[1].book.read())

  // The typo makes all the misses, so its gain is at least the square of the typical one.
  sample = truth.flat_map(batch => batch.samples)[position]
  scatter = learned.scatter else 0.0
  if scatter < 1.0e-6 { expect found.is_empty() }
  if scatter > 1.0 {
    expect found.any(
      check => check.drawn == sample.drawn and check.best.minus(sample.color).length() < 1.0e-3
    )
  }
}

// Each round takes an hour. The first adds most of a recipe, and the next ones each complete one of
// its colorants. A careless technician gives too much black, and then takes that back with white.
fn Plant.run_recipe(edit self, batch: Int, is_careless: Bool) {
  kg = @rng.between(100, 900)
  hue = 2 + batch % 3
  (black, tint) = (kg * @rng.between(600, 1500), kg * @rng.between(1500, 3000))
  extra = if is_careless { kg * @rng.between(250, 600) } else { 0 }
  var shots: List<List<(Int, Int)>> = [
    [(0, black / 2), (hue, tint / 2)],
    [(hue, tint - tint / 2)],
    [(0, black - black / 2 + extra)],
  ]

  if is_careless { shots.push([(1, extra * 10)]) }
  @load(batch, kg, 15, tinted(tinted(base, 0, black, kg), hue, tint, kg))
  @switch(batch, 0, "start")
  var color = base
  for hour, round in shots {
    for (colorant, milligrams) in round {
      @dispense(batch, hour * 60 + 30, colorant, milligrams)
      color = tinted(color, colorant, milligrams, kg)
    }

    var reading = copy color
    for edit value in reading { value += (@rng.float() - 0.5) * 0.3 }
    @sample(batch, hour * 60 + 60, reading)
  }
}

test "despite noisy readings, just the careless batches overshoot, undo it and lose an hour" (
  seed: u64,
) {
  var plant = Plant(seed, seed)
  for batch in 0..12 { plant.run_recipe(batch, is_careless: batch % 2 == 1) }
  for batch, review in plant.read().0 {
    overshot =
      review.verdicts.map(each => each.overshoots.map(over => over.push.colorant).join("+"))
    undos = review.verdicts.filter_map(each => each.repair).flat_map(repair => repair.undos)
    if batch % 2 == 1 {
      expect overshot == ["", "", "black", ""]
      expect undos.map(undo => undo.push.colorant) == ["white"] and review.time_lost() == 1h
    } else {
      expect overshot == ["", "", ""] and undos.is_empty() and review.time_lost() == 0s
    }
  }
}
