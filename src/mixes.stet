// Chooses up to three colorants, and their grams, to bring a batch's color to its target.
import ./batches { Grams, Kilograms, Ticket, dose }
import ./color { Color, no_change }
import ./effects { Effects }

// What a mix has to mend. `miss` is the last sample's, and `strength` is the batch's, if it has
// one.
pub data Need { ticket: read Ticket, miss: Color, learned: read Effects, strength: F64? }

pub data Shot { colorant: Text, grams: Grams }

// A percentage of a mix's amounts.
pub type Share = Int where 50 <= it <= 100, "has to be a whole number from 50 to 100"

pub const whole: Share = 100

// The shots are in order of name. `miss` is how far from the target they should leave the color,
// and `share` is how much they are of the mix that was chosen.
pub data Mix { shots: List<Shot>, miss: Color, share: Share = whole }

// A colorant with a known effect, which has been multiplied by the batch's strength.
data Tint { colorant: Text, effect: Color }

// A usable mix. It's wasteful if its colorants mostly cancel each other.
data Candidate { mix: Mix, is_wasteful: Bool }

// The tints are in order of name.
type Search { need: Need, tints: List<Tint> }
  claim every tint in @tints {
    identical(strong_effect(@need, tint.colorant), some(tint.effect))
  }

const most_grams_per_kilogram = 100

// A mix is wasteful if its shots' own ΔEs total more than this many times the batch's.
const most_change_per_miss = 10.0

// Three effects that span less than this share of the most that they could are in one plane, but
// for rounding error.
const least_volume = 1.0e-9

// A colorant's known effect, times the batch's strength.
spec fn strong_effect(need: Need, colorant: Str) -> Color? {
  (try need.learned.of(colorant)).times(need.strength else 1.0)
}

spec fn are_effects_of(effects: [Color], shots: [Shot], need: Need) -> Bool {
  effects.size == shots.size and every i, shot in shots {
    identical(strong_effect(need, shot.colorant), some(effects[i]))
  }
}

// The miss that the shots should leave, or none if a colorant's effect isn't known.
spec fn predicted(need: Need, shots: [Shot]) -> Color? {
  last = shots.last() else return need.miss
  before = try predicted(need, shots[..shots.size - 1])
  effect = try strong_effect(need, last.colorant)
  before.plus(effect.times(F64(last.grams.units) / F64(need.ticket.paint.units)))
}

// The grams are whole tenths, so printing them rounds nothing.
pub spec fn is_usable(mix: Mix, need: Need) -> Bool {
  1 <= mix.shots.size <= 3
    and mix.shots.all(shot => shot.grams > 0 and shot.grams.units % 100 == 0)
    and mix.shots.sum(shot => shot.grams.units) <= 100 * need.ticket.paint.units
    and identical(predicted(need, mix.shots), some(mix.miss))
    and need.ticket.allows(mix.miss)
}

// Returns what the colorant should do in this batch's paint, if that's known.
fn Need.effect_of(self, colorant: Str) -> Color? {
  @learned.of(colorant).map(effect => effect.times(@strength else 1.0))
}

// Returns the miss that the shots should leave. The caller gives each shot's effect, since looking
// them up by name would slow the search.
fn Need.miss_after(self, shots: [Shot], effects: [Color]) -> Color {
  proved require are_effects_of(effects, shots, self)
  claim identical(predicted(self, shots), some(result))

  var left = @miss
  for i, shot in shots {
    invariant identical(predicted(self, shots[..i]), some(left))

    left = left.plus(effects[i].times(dose(shot.grams, @ticket.paint)))
  }

  left
}

// Returns the usable mix that's preferred to all others.
pub fn best(need: Need) -> Mix? {
  claim if result is some(mix) { is_usable(mix, need) and mix.share == whole }

  tints = need.learned.colorants.keys()
    .sorted()
    .filter_map(colorant => { Tint { colorant, effect: try need.effect_of(colorant) } })

  search = Search { need, tints }

  // Smaller sets come first, and then earlier names, so a later set has to be better to be chosen.
  var chosen: Candidate? = none
  for i in 0..tints.size { search.consider([i], edit chosen) }
  if chosen is some(found) and found.beats_larger_sets(need.ticket) { return found.mix }

  for i in 0..tints.size {
    for j in i + 1..tints.size { search.consider([i, j], edit chosen) }
  }

  if chosen is some(found) and found.beats_larger_sets(need.ticket) { return found.mix }

  for i in 0..tints.size {
    for j in i + 1..tints.size {
      for k in j + 1..tints.size { search.consider([i, j, k], edit chosen) }
    }
  }

  chosen?.mix
}

spec fn shots_at(share: Share, mix: Mix) -> List<Shot> {
  mix.shots.map(shot => Shot { ..shot, grams: share_of(shot.grams, share) })
}

spec fn should_pass(shots: [Shot], need: Need) -> Bool {
  predicted(need, shots) is some(left) and need.ticket.allows(left)
}

// `mix` is the least percentage of `full`, from `share` up, that should pass. It's `full` itself if
// none below 100 should.
pub spec fn is_least_that_passes(mix: Mix, full: Mix, share: Share, need: Need) -> Bool {
  share <= mix.share
    and is_usable(mix, need)
    and (if mix.share == 100 {
      identical(mix, full)
    } else {
      mix.shots == shots_at(mix.share, full)
    })
    and every less: Share {
      if share <= less < mix.share { not should_pass(shots_at(less, full), need) }
    }
}

// Returns as little of a usable mix as is predicted to pass, but no less than `share`.
pub fn Mix.held_back(self, share: Share, need: Need) -> Mix {
  proved require is_usable(self, need) and @share == whole
  claim is_least_that_passes(result, self, share, need)

  if share == whole { return self }
  effects = @shots.map(shot => {
    need.effect_of(shot.colorant) else panic("a usable mix has only known colorants")
  })

  for percent in share..whole {
    if @at_share(Share(percent), need, effects) is some(mix) { return mix }
  }

  self
}

// Returns just this share of a usable mix, or none if so little isn't predicted to pass.
fn Mix.at_share(self, share: Share, need: Need, effects: [Color]) -> Mix? {
  proved require are_effects_of(effects, @shots, need)
  proved require is_usable(self, need)
  claim (result is not none) == should_pass(shots_at(share, self), need)
  claim if result is some(mix) {
    mix.share == share and mix.shots == shots_at(share, self) and is_usable(mix, need)
  }

  shots = @shots.map(shot => Shot { ..shot, grams: share_of(shot.grams, share) })
  left = need.miss_after(shots, effects)
  if need.ticket.allows(left) { Mix { shots, miss: left, share } } else { none }
}

// Rounds to the nearest 0.1 g. A tie goes up, so even half of 0.1 g isn't 0.
fn share_of(grams: Grams, share: Share) -> Grams {
  claim if grams > 0 and grams.units % 100 == 0 {
    0 < result <= grams
      and result.units % 100 == 0
      and 100 * (result.units - 50) <= share * grams.units < 100 * (result.units + 50)
  }

  tenths = i128(grams.units / 100)
  Grams.units(Int((tenths * share + 50) / 100) * 100)
}

// `set` has the positions of one, two or three tints.
fn Search.consider(self, set: [Int], edit chosen: Candidate?) {
  require 1 <= set.size <= 3
  claim identical(chosen, old chosen)
    or (chosen is some(found) and is_usable(found.mix, @need) and found.mix.share == whole)

  candidate = @candidate(set) else return
  if chosen is some(rival) and rival.rank(@need.ticket) <= candidate.rank(@need.ticket) { return }
  chosen = candidate
}

// A lower rank is preferred.
fn Candidate.rank(self, ticket: Ticket) -> (Bool, Bool, Int, i128) {
  (@is_wasteful, not ticket.half_allows(@mix.miss), @mix.shots.size, milligrams_in(@mix.shots))
}

fn Candidate.beats_larger_sets(self, ticket: Ticket) -> Bool {
  not @is_wasteful and ticket.half_allows(@mix.miss)
}

fn milligrams_in(shots: [Shot]) -> i128 { shots.sum(shot => i128(shot.grams.units)) }

fn Search.candidate(self, set: [Int]) -> Candidate? {
  require 1 <= set.size <= 3
  claim if result is some(found) { is_usable(found.mix, @need) and found.mix.share == whole }

  doses = try best_doses(@need.miss, @tints, set)
  if doses[..set.size].any(each => each <= 0.0) { return none }

  paint = @need.ticket.paint
  var shots = List<Shot>(), effects = [no_change; 3]
  for i, position in set {
    tint = @tints[position]
    grams = try rounded_grams(doses[i], paint)
    if grams <= 0 { return none }
    shots.push(Shot { colorant: tint.colorant, grams })
    effects[i] = tint.effect
  }

  miss = @need.miss_after(shots, effects[..set.size])
  if not @need.ticket.allows(miss) { return none }
  if milligrams_in(shots) > i128(paint.units) * most_grams_per_kilogram { return none }
  is_wasteful = @is_wasteful(shots, effects[..set.size])
  Candidate { mix: Mix { shots, miss }, is_wasteful }
}

fn Search.is_wasteful(self, shots: [Shot], effects: [Color]) -> Bool {
  var changes_alone = 0.0
  for i, shot in shots {
    changes_alone += effects[i].times(dose(shot.grams, @need.ticket.paint)).length()
  }

  // The margin keeps rounding from deciding a total that's really at the limit.
  changes_alone > most_change_per_miss * @need.miss.length() * (1.0 + 1.0e-9)
}

// Rounds to the nearest 0.1 g. The margin keeps floating point from deciding a tie, which goes up.
fn rounded_grams(grams_per_kilogram: F64, paint: Kilograms) -> Grams? {
  tenths = try (grams_per_kilogram * F64(paint) * 10.0 + 1.0e-6).round().to_int()
  Grams.units(try tenths.checked_mul(100))
}

// Returns the doses that leave the least miss, or none if many would. Those past the set's size
// mean nothing.
fn best_doses(miss: Color, tints: [Tint], set: [Int]) -> [F64; 3]? {
  wanted = miss.times(-1.0)
  first = tints[set[0]].effect
  if set.size == 1 { return [wanted.dot(first) / first.dot(first), 0.0, 0.0] }

  // What two effects can't reach is at right angles to both, so that direction stands in for a
  // third.
  second = tints[set[1]].effect
  third = if set.size == 3 { tints[set[2]].effect } else { first.cross(second) }

  // This is Cramer's rule.
  volume = first.cross(second).dot(third)
  if volume.abs() <= least_volume * first.length() * second.length() * third.length() {
    return none
  }

  [
    second.cross(third).dot(wanted) / volume,
    third.cross(first).dot(wanted) / volume,
    first.cross(second).dot(wanted) / volume,
  ]
}
