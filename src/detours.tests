// A technician tints each of the three axes of color with its own pair of opposite colorants, and
// moves among them at random. So several overshoots are in the paint at once, and yet only one
// account fits the logs.
import random
import ./batches { Addition, Sample }
import ./fixtures { add, batch_of, draw, lab, palette }
import ./review { Review }
import ./story

const raising: [Str; 3] = ["white", "red", "yellow"]
const lowering: [Str; 3] = ["black", "green", "cobalt"]

fn is_mark(line: Str) -> Bool {
  ["Round", "UNDO", "OVERSHOOT", "AVOIDABLE"].any(word => line.starts_with(word))
}

// From just outside the tolerance to thirty times it, with as many small amounts as large ones.
fn some_grams(edit rng: random.Rng) -> Int {
  most = [200, 600, 3000][rng.below(3)]
  rng.between(101, most)
}

test "the story marks each overshoot, and each undo with the overshoot that it undid" (seed: u64) {
  var rng = random.new(seed)
  var shots = List<Addition>(), samples = List<Sample>(), truth = List<Text>()

  // How many grams each axis is off by, and the round whose overshoot that is.
  var off = List.filled_by(3, _ => some_grams(edit rng) * if rng.chance(0.5) { 1 } else { -1 })
  var overshot_in: List<Int?> = [none, none, none]
  for round in 1..=12 {
    axis = rng.choice([0, 1, 2].filter(each => off[each] != 0)) else break
    colorant = if off[axis] < 0 { raising[axis] } else { lowering[axis] }
    excess = if rng.chance(0.6) { some_grams(edit rng) } else { 0 }
    grams = off[axis].abs() + excess
    off[axis] = -off[axis].sign() * excess
    shots.push(add(round * 60 - 30, colorant, grams))
    samples.push(draw(round * 60, lab(F64(5000 + off[0]), F64(off[1]), F64(off[2])).times(0.01)))

    shot = "the {grams} g of {colorant}"
    truth.push("Round {round}")
    if overshot_in[axis] is some(earlier) {
      truth.push("UNDO: {shot} only worked against round {earlier}'s overshoot")
    }

    if excess > 0 {
      truth.push("OVERSHOOT: about {excess} g of {shot} was too much")
    }

    if overshot_in[axis] is not none { truth.push("AVOIDABLE: 1.00 h lost mending an overshoot") }
    overshot_in[axis] = round
  }

  told = story.tell(Review(batch_of(shots, samples), palette()), palette())
  expect told.lines().map(line => "{line.trim()}").filter(line => is_mark(line)) == truth
}
