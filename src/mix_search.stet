// Chooses up to three colorants, and their grams, to bring a batch's color to its target.
import ./batches { Grams, Kilograms, Ticket, dose }
import ./color { Color, no_change }
import ./margin { is_clearly_above }
import ./mixes { Mix, Need, Shot, is_usable, strong_effect, whole }

// A colorant with a known effect, which has been multiplied by the batch's strength.
data Tint { colorant: Text, effect: Color }

// A usable mix. It's wasteful if its colorants mostly cancel each other.
data Candidate { mix: Mix, is_wasteful: Bool }

// The tints are in order of name.
type Search { need: Need, tints: List<Tint> }
  claim every tint in @tints {
    identical(strong_effect(@need, tint.colorant), some(tint.effect))
  }

const most_grams_per_kilogram = 100

// A mix is wasteful if its shots' own ΔEs total more than this many times the batch's.
const most_change_per_miss = 10.0

// Three effects that span less than this fraction of the most that they could are in one plane, but
// for rounding error.
const least_volume = 1.0e-9

// Returns the usable mix that's preferred to all others.
pub fn best(need: Need) -> Mix? {
  claim if result is some(mix) { is_usable(mix, need) and mix.share == whole }

  names = need.learned.colorants.keys().sorted()
  tints = names.filter_map(colorant => Tint { colorant, effect: try need.effect_of(colorant) })
  search = Search { need, tints }

  // Smaller sets come first, and then earlier names, so a later set has to be better to be chosen.
  var chosen: Candidate? = none
  for i in 0..tints.size { search.consider([i], edit chosen) }
  if chosen is some(found) and found.beats_larger_sets(need.ticket) { return found.mix }

  for i in 0..tints.size {
    for j in i + 1..tints.size { search.consider([i, j], edit chosen) }
  }

  if chosen is some(found) and found.beats_larger_sets(need.ticket) { return found.mix }

  for i in 0..tints.size {
    for j in i + 1..tints.size {
      for k in j + 1..tints.size { search.consider([i, j, k], edit chosen) }
    }
  }

  chosen?.mix
}

// `set` has the positions of one, two or three tints.
fn Search.consider(self, set: [Int], edit chosen: Candidate?) {
  require 1 <= set.size <= 3
  claim identical(chosen, old chosen)
    or (chosen is some(found) and is_usable(found.mix, @need) and found.mix.share == whole)

  candidate = @candidate(set) else return
  if chosen is some(rival) and rival.rank(@need.ticket) <= candidate.rank(@need.ticket) { return }
  chosen = candidate
}

// A lower rank is preferred.
fn Candidate.rank(self, ticket: Ticket) -> (Bool, Bool, Int, i128) {
  (@is_wasteful, not ticket.half_allows(@mix.miss), @mix.shots.size, milligrams_in(@mix.shots))
}

fn Candidate.beats_larger_sets(self, ticket: Ticket) -> Bool {
  not @is_wasteful and ticket.half_allows(@mix.miss)
}

fn milligrams_in(shots: [Shot]) -> i128 { shots.sum(shot => i128(shot.grams.units)) }

fn Search.candidate(self, set: [Int]) -> Candidate? {
  require 1 <= set.size <= 3
  claim if result is some(found) { is_usable(found.mix, @need) and found.mix.share == whole }

  doses = try best_doses(@need.miss, @tints, set)
  if doses[..set.size].any(each => each <= 0.0) { return none }

  paint = @need.ticket.paint
  var shots = List<Shot>(), effects = [no_change; 3]
  for i, position in set {
    tint = @tints[position]
    grams = try rounded_grams(doses[i], paint)
    if grams <= 0 { return none }
    shots.push(Shot { colorant: tint.colorant, grams })
    effects[i] = tint.effect
  }

  miss = @need.miss_after(shots, effects[..set.size])
  if not @need.ticket.allows(miss) { return none }
  if milligrams_in(shots) > i128(paint.units) * most_grams_per_kilogram { return none }
  is_wasteful = @is_wasteful(shots, effects[..set.size])
  Candidate { mix: Mix { shots, miss }, is_wasteful }
}

fn Search.is_wasteful(self, shots: [Shot], effects: [Color]) -> Bool {
  var changes_alone = 0.0
  for i, shot in shots {
    changes_alone += effects[i].times(dose(shot.grams, @need.ticket.paint)).length()
  }

  is_clearly_above(changes_alone, most_change_per_miss * @need.miss.length())
}

// Rounds to the nearest 0.1 g. A tie goes up, and the millionth keeps floating point from deciding
// it.
fn rounded_grams(grams_per_kilogram: F64, paint: Kilograms) -> Grams? {
  tenths = try (grams_per_kilogram * F64(paint) * 10.0 + 1.0e-6).round().to_int()
  Grams.units(try tenths.checked_mul(100))
}

// Returns the doses that leave the least miss, or none if many would. Those past the set's size
// mean nothing.
fn best_doses(miss: Color, tints: [Tint], set: [Int]) -> [F64; 3]? {
  wanted = miss.times(-1.0)
  first = tints[set[0]].effect
  if set.size == 1 { return [wanted.dot(first) / first.dot(first), 0.0, 0.0] }

  // What two effects can't reach is at right angles to both, so that direction stands in for a
  // third.
  second = tints[set[1]].effect
  third = if set.size == 3 { tints[set[2]].effect } else { first.cross(second) }

  // This is Cramer's rule.
  volume = first.cross(second).dot(third)
  if volume.abs() <= least_volume * first.length() * second.length() * third.length() {
    return none
  }

  [
    second.cross(third).dot(wanted) / volume,
    third.cross(first).dot(wanted) / volume,
    first.cross(second).dot(wanted) / volume,
  ]
}
