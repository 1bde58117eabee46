import random
import ./effects { Effect, Effects }
import ./fixtures { batch_of, knowing, lab, palette }
import ./holding_back { held_back }
import ./log_book { LogBook, example_with, five_known_colorants }
import ./mixes { Share }

fn shots_text(mix: Mix?) -> Text {
  mix.map(found => found.shots.map(shot => "{shot.grams} {shot.colorant}").join(" + ")) else "none"
}

// The batch has 100 kg of paint, and a tolerance of 1.
fn mix_for(miss: Color, learned: Effects = palette(), strength: F64? = none) -> Text {
  ticket = batch_of([], []).ticket
  shots_text(best(Need { ticket, miss, learned, strength }))
}

test "a mix has as many colorants as it needs, in order of name" {
  expect mix_for(lab(2.0, 0.0, 0.0)) == "200.000 black"
  expect mix_for(lab(-2.0, -3.0, 0.0)) == "300.000 red + 200.000 white"
  expect mix_for(lab(-2.0, 3.0, -4.0)) == "300.000 green + 200.000 white + 400.000 yellow"
}

test "another colorant is only worth adding to come within half the tolerance" {
  expect mix_for(lab(2.0, 0.5, 0.0)) == "200.000 black"
  expect mix_for(lab(2.0, 0.51, 0.0)) == "200.000 black + 51.000 green"

  // Green would help, but not enough.
  two = knowing([("black", lab(-1.0, 0.0, 0.0)), ("green", lab(0.0, -1.0, 0.0))])
  expect mix_for(lab(2.0, 0.6, 0.6), two) == "200.000 black"
}

test "fewer grams are preferred, and then earlier names" {
  (weak, strong) = (lab(-1.0, 0.0, 0.0), lab(-2.0, 0.0, 0.0))
  expect mix_for(lab(2.0, 0.0, 0.0), knowing([("c", strong), ("b", strong), ("a", weak)]))
    == "100.000 b"
}

// 100 g each of these two make this ΔE alone, and together just take 1.3 from the redness.
fn opposites(distance: F64) -> List<(Text, Color)> {
  lightness = (distance.powi(2) - 0.65.powi(2)).sqrt()
  [("dark", lab(-lightness, -0.65, 0.0)), ("light", lab(lightness, -0.65, 0.0))]
}

test "a mix is wasteful above ten times the miss, and is then the last resort" {
  (miss, both) = (lab(0.0, 1.3, 0.0), "100.000 dark + 100.000 light")

  // Olive only just passes.
  olive: List<(Text, Color)> = [("olive", lab(0.0, -0.8, 0.6))]
  expect mix_for(miss, knowing(opposites(6.5) + olive)) == both
  expect mix_for(miss, knowing(opposites(6.501) + olive)) == "104.000 olive"
  expect mix_for(miss, knowing(opposites(6.501))) == both
}

test "a prediction has to be within the tolerance" {
  black = knowing([("black", lab(-1.0, 0.0, 0.0))])
  expect mix_for(lab(2.0, 0.6, 0.8), black) == "200.000 black"
  expect mix_for(lab(2.0, 0.6, 0.801), black) == "none"
  expect mix_for(lab(-2.0, 0.0, 0.0), black) == "none"
  expect mix_for(lab(2.0, 0.0, 0.0), knowing([])) == "none"
}

test "the amounts total at most 100 g for each kilogram" {
  expect mix_for(lab(-60.0, -40.0, 0.0)) == "4000.000 red + 6000.000 white"
  expect mix_for(lab(-60.0, -40.001, 0.0)) == "none"
  expect mix_for(lab(2.0, 0.0, 0.0), knowing([("faint", lab(-1.0e-30, 0.0, 0.0))])) == "none"
}

test "an amount that's halfway is rounded up, whichever way floating point leans" {
  black = knowing([("black", lab(-8.0, 0.0, 0.0))])
  expect mix_for(lab(each(51.3 - 50.0, 61.3 - 60.0, 1.3, 11.3 - 10.0), 0.0, 0.0), black)
    == "16.300 black"
  expect mix_for(lab(1.2999, 0.0, 0.0), black) == "16.200 black"
}

test "the color is predicted from the rounded amounts" {
  // Each 0.1 g moves the color by 4.
  fierce = knowing([("black", lab(-4000.0, 0.0, 0.0))])
  expect mix_for(lab(4.9, 0.0, 0.0), fierce) == "0.100 black"
  expect mix_for(lab(each(1.5, 5.1), 0.0, 0.0), fierce) == "none"
}

test "colorants on one line, or in one plane, have no single best amounts" {
  effects = [lab(0.1, 0.2, 0.3), lab(0.3, 0.6, 0.9), lab(0.7, -0.1, 0.2), lab(0.8, 0.1, 0.5)]
  tints = effects.map(effect => Tint { colorant: "", effect })
  miss = lab(-2.0, -1.0, -2.0)
  expect best_doses(miss, tints, [0, 1]) is none and best_doses(miss, tints, [0, 2, 3]) is none
  expect best_doses(miss, tints, [0, 2]) is not none
}

test "stronger paint takes less, and a colorant with an unknown effect is never used" {
  expect mix_for(lab(3.0, 0.0, 0.0), strength: 2.0) == "150.000 black"

  var learned = palette()
  learned.colorants["white"] = Effect {
    knowledge: each(:unseen, :entangled, :too_faint),
    lessons: 1,
  }

  expect mix_for(lab(-3.0, 0.0, 0.0), learned) == "none"
}

test "a batch gets one, two or three colorants, or is unloaded" {
  var book = five_known_colorants()
  book.sample_each([
    (500, "52.4,0.1,0.2"),
    (500, "53,1.1,3.2"),
    (800, "54,-2,-3"),
    (100, "50.3,0.2,-0.1"),
    (100, "46,0,-0.1"),
    (100, "53,0,-0.7"),
  ])

  expect book.advice() == [
    "A in M1: add 150.3 g of black, for a predicted ΔE 0.13",
    "B in M2: add 90.2 g of black + 389.2 g of blue, for a predicted ΔE 0.09",
    "C in M3: add 300.6 g of black + 295.3 g of red + 511.8 g of yellow, for a predicted ΔE 0.00",
    "D in M4: unload, as it passed at ΔE 0.37",
    "E in M5: add 498.8 g of white, for a predicted ΔE 0.15",
    "F in M6: add 36.5 g of black + 20.2 g of yellow, for a predicted ΔE 0.02",
  ]
}

test "there's no advice if it would miss, take too much or need an unknown colorant" {
  var book = LogBook {}
  book.teach("black", "52,0,0")
  book.teach("carbon", "52,0,0")
  book.teach("white", "60.2,0,0")
  book.sample_each([
    (100, "52,0,0.8"),
    (100, "52,0,1.2"),
    (100, "31,0,0"),
    (100, "28,0,0"),
    (100, "50,-3,0"),
  ])

  book.add("01:06", "E", "red", 50)
  expect book.advice() == [
    "A in M1: add 25 g of black, for a predicted ΔE 0.80",
    "B in M2: no advice, as no known mix reaches the target",
    "C in M3: add 9500 g of white, for a predicted ΔE 0.00",
    "D in M4: no advice, as no known mix reaches the target",
    "E in M5: no advice, as no known mix reaches the target",
  ]
}

test "kilograms of colorants that cancel aren't advised if less will pass" {
  book = example_with([
    ["14:20 72,-0.6,0"],
    ["14:20 70.2,1.2,0.2"],
    ["14:20 69.9,1,0"],
    ["14:20 69.8,3.7,-1.4"],
    ["14:20 69.1,0,-0.55"],
  ])

  expect book.advice() == [
    "B in M1: add 124.9 g of black, for a predicted ΔE 0.63",
    "C in M2: add 534.4 g of blue + 1542.4 g of white + 494 g of yellow, for a predicted ΔE 0.00",
    "D in M3: add 28 g of blue, for a predicted ΔE 0.97",
    "E in M4: add 1731.4 g of blue + 5670.5 g of white + 1847 g of yellow, for a predicted ΔE 0.00",
    "F in M5: add 598.8 g of white + 62.3 g of yellow, for a predicted ΔE 0.06",
  ]
}

// A slow model in whole numbers, so nothing is lost to rounding. It shares no code with `best`.
// An effect is for 1 g in each kg, and the miss and the tolerance are in tenths.
data Model { effects: List<List<Int>>, miss: List<Int>, tolerance: Int, kg: Int }

fn dot(one: [Int], other: [Int]) -> Int {
  one[0] * other[0] + one[1] * other[1] + one[2] * other[2]
}

fn determinant(rows: [List<Int>]) -> Int {
  if rows.is_empty() { return 1 }
  var total = 0
  for i, row in rows {
    minor = (rows[..i].map(each => copy each) + rows[i + 1..]).map(each => copy each[1..])
    total += (if i % 2 == 0 { 1 } else { -1 }) * row[0] * determinant(minor)
  }

  total
}

// Solves the normal equations, and gives each amount in tenths of a gram.
fn Model.amounts(self, set: [Int]) -> List<Int>? {
  normal = set.map(i => set.map(j => dot(@effects[i], @effects[j])))
  divisor = determinant(normal)
  if divisor == 0 { return none }
  List.filled_by(set.size, i => {
    var replaced = copy normal
    replaced[i] = set.map(j => -dot(@effects[j], @miss))
    (2 * determinant(replaced) * @kg + divisor).floor_div(2 * divisor)
  })
}

// The square of the miss that the amounts leave, on the scale of `limit`.
fn Model.square(self, set: [Int], amounts: [Int]) -> Int {
  var left = @miss.map(each => each * @kg)
  for at, i in set {
    for axis in 0..3 { left[axis] += @effects[i][axis] * amounts[at] }
  }

  dot(left, left)
}

fn Model.limit(self) -> Int { (@tolerance * @kg).pow(2) }

// The amounts' own ΔEs total more than ten times the miss. Square roots can't be exact, so a total
// within a billionth of the limit is taken to be on it.
fn Model.is_wasteful(self, set: [Int], amounts: [Int]) -> Bool {
  var total = 0.0
  for at, i in set {
    total += F64(dot(@effects[i], @effects[i]) * amounts[at].pow(2)).sqrt()
  }

  total / F64(dot(@miss, @miss) * @kg.pow(2)).sqrt() > 10.00000001
}

fn amounts_text(set: [Int], amounts: [Int]) -> Text {
  List.filled_by(set.size, at => "{amounts[at] / 10}.{amounts[at] % 10}00 c{set[at]}").join(" + ")
}

// Gives the best mix's amounts, at the least percentage from `share` up at which they pass.
fn Model.best(self, share: Int = 100) -> Text {
  var usable = List<((Bool, Bool, Int, Int, List<Int>), List<Int>)>()
  for bits in 1..1 << @effects.size {
    set = List.filled_by(@effects.size, i => i).filter(i => ((bits >> i) & 1) == 1)
    if set.size > 3 { continue }
    amounts = @amounts(set) else continue
    (square, limit) = (@square(set, amounts), @limit())
    if amounts.all(each => each > 0) and amounts.sum() <= 1000 * @kg and square <= limit {
      rank = (@is_wasteful(set, amounts), 4 * square > limit, set.size, amounts.sum(), set)
      usable.push((rank, amounts))
    }
  }

  ((_, _, _, _, set), amounts) = usable.min_by(each => copy each.0) else return "none"
  for percent in share..=100 {
    given =
      amounts.map(each => each * percent / 100 + if each * percent % 100 >= 50 { 1 } else { 0 })
    if @square(set, given) <= @limit() { return "{amounts_text(set, given)} at {percent}" }
  }

  panic("all of a usable mix passes")
}

fn share_text(mix: Mix?) -> Text {
  mix.map(found => "{shots_text(found)} at {found.share}") else "none"
}

fn color_of(numbers: [Int]) -> Color { lab(F64(numbers[0]), F64(numbers[1]), F64(numbers[2])) }

// The colorants are only known to do what the model says at this strength.
fn Model.compare(self, strength: F64, share: Share) {
  ticket = Ticket {
    ..batch_of([], []).ticket,
    paint: Kilograms(@kg),
    tolerance: F64(@tolerance) / 10.0,
  }

  learned = knowing(List.filled_by(@effects.size, i => {
    ("c{i}", color_of(@effects[i]).times(1.0 / strength))
  }))

  need = Need { ticket, miss: color_of(@miss).times(0.1), learned, strength }
  mix = best(need)
  expect share_text(mix) == @best()
  expect share_text(mix.map(full => held_back(full, share, need))) == @best(share)
}

// Small whole effects often tie, or lie in one plane.
test "the mix is the one that exact arithmetic finds among all the sets" (seed: u64) {
  var rng = random.new(seed)
  for _ in 0..20 {
    (widest, farthest) = (rng.between(1, 4), [15, 60, 1500][rng.below(3)])
    model = Model {
      effects: List
        .filled_by(rng.below(8), _ => List.filled_by(3, _ => rng.between(-widest, widest)))
        .filter(effect => dot(effect, effect) > 0),
      miss: List.filled_by(3, _ => rng.between(-farthest, farthest)),
      tolerance: [1, 10, 20][rng.below(3)],
      kg: [1, 3, 100, 750][rng.below(4)],
    }

    model.compare(1.0, Share(rng.between(50, 100)))
  }
}

// These colorants mostly lighten or darken, so they can only mend a hue by working against each
// other. The batch is close enough that a mix which leaves its hue alone often passes too.
test "colorants only cancel wastefully if no other mix passes, at any strength" (seed: u64) {
  var rng = random.new(seed)
  for _ in 0..20 {
    model = Model {
      effects: List.filled_by(rng.between(2, 6), _ => {
        lightness = rng.between(5, 40) * if rng.chance(0.5) { 1 } else { -1 }
        [lightness, rng.between(-1, 1), rng.between(-1, 1)]
      }),
      miss: [rng.between(-20, 20), rng.between(-12, 12), rng.between(-12, 12)],
      tolerance: 10,
      kg: [3, 100, 750][rng.below(3)],
    }

    model.compare([1.0, 2.0, 4.0][rng.below(3)], Share(rng.between(50, 100)))
  }
}
