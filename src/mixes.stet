// Chooses up to three colorants, and their grams, to bring a batch's color to its target.
import ./batches { Grams, Kilograms, Ticket, dose }
import ./color { Color }
import ./effects { Effects }

pub data Shot { colorant: Text, grams: Grams }

// A percentage of a mix's amounts.
pub type Share = Int where 50 <= it <= 100, "has to be a whole number from 50 to 100"

pub const whole: Share = 100

// The shots are in order of name. `miss` is how far from the target they should leave the color,
// and `share` is how much they are of the mix that was chosen.
pub data Mix { shots: List<Shot>, miss: Color, share: Share = whole }

// A colorant with a known effect, which has been multiplied by the batch's strength.
data Tint { colorant: Text, effect: Color }

// A usable mix. It's wasteful if its colorants mostly cancel each other.
data Candidate { mix: Mix, is_wasteful: Bool }

// `miss` is the last sample's, and the tints are in order of name.
type Search {
  ticket: Ticket,
  miss: Color,
  learned: ProofOnly<Effects>,
  strength: F64,
  tints: List<Tint>,
}
  claim every tint in @tints {
    identical(@learned.of(tint.colorant).map(effect => effect.times(@strength)), some(tint.effect))
  }

const most_grams_per_kilogram = 100

// A mix is wasteful if its shots' own ΔEs total more than this many times the batch's.
const most_change_per_miss = 10.0

// Three effects that span less than this share of the most that they could are in one plane, but
// for rounding error.
const least_volume = 1.0e-9

// The miss that the shots should leave, or none if a colorant's effect isn't known.
spec fn predicted(
  miss: Color,
  shots: [Shot],
  ticket: Ticket,
  learned: Effects,
  strength: F64,
) -> Color? {
  last = shots.last() else return miss
  before = try predicted(miss, shots[..shots.size - 1], ticket, learned, strength)
  effect = try learned.of(last.colorant)
  before.plus(effect.times(strength).times(F64(last.grams.units) / F64(ticket.paint.units)))
}

// The grams are whole tenths, so printing them rounds nothing.
pub spec fn is_usable(
  mix: Mix,
  ticket: Ticket,
  miss: Color,
  learned: Effects,
  strength: F64,
) -> Bool {
  1 <= mix.shots.size <= 3
    and mix.shots.all(shot => shot.grams > 0 and shot.grams.units % 100 == 0)
    and mix.shots.sum(shot => shot.grams.units) <= 100 * ticket.paint.units
    and identical(predicted(miss, mix.shots, ticket, learned, strength), some(mix.miss))
    and ticket.allows(mix.miss)
}

// Returns the usable mix that's preferred to all others, for paint that has this miss.
pub fn best(ticket: Ticket, miss: Color, learned: Effects, strength: F64) -> Mix? {
  claim if result is some(mix) {
    is_usable(mix, ticket, miss, learned, strength) and mix.share == whole
  }

  tints = learned.colorants.keys().sorted().filter_map(colorant => {
    Tint { colorant, effect: (try learned.of(colorant)).times(strength) }
  })

  search = Search { ticket, miss, learned: proof_only(learned), strength, tints }

  // Smaller sets come first, and then earlier names, so a later set has to be better to be chosen.
  var chosen: Candidate? = none
  for i in 0..tints.size { search.consider([i], edit chosen) }
  if chosen is some(found) and found.beats_larger_sets(ticket) { return found.mix }

  for i in 0..tints.size {
    for j in i + 1..tints.size { search.consider([i, j], edit chosen) }
  }

  if chosen is some(found) and found.beats_larger_sets(ticket) { return found.mix }

  for i in 0..tints.size {
    for j in i + 1..tints.size {
      for k in j + 1..tints.size { search.consider([i, j, k], edit chosen) }
    }
  }

  chosen?.mix
}

spec fn shots_at(share: Share, mix: Mix) -> List<Shot> {
  mix.shots.map(shot => Shot { ..shot, grams: share_of(shot.grams, share) })
}

spec fn should_pass(
  shots: [Shot],
  ticket: Ticket,
  miss: Color,
  learned: Effects,
  strength: F64,
) -> Bool {
  predicted(miss, shots, ticket, learned, strength) is some(left) and ticket.allows(left)
}

// `mix` is the least percentage of `full`, from `share` up, that should pass. It's `full` itself if
// none below 100 should.
pub spec fn is_least_that_passes(
  mix: Mix,
  full: Mix,
  share: Share,
  ticket: Ticket,
  miss: Color,
  learned: Effects,
  strength: F64,
) -> Bool {
  share <= mix.share
    and is_usable(mix, ticket, miss, learned, strength)
    and (if mix.share == 100 {
      identical(mix, full)
    } else {
      mix.shots == shots_at(mix.share, full)
    })
    and every less: Share {
      if share <= less < mix.share {
        not should_pass(shots_at(less, full), ticket, miss, learned, strength)
      }
    }
}

// Returns as little of a usable mix as is predicted to pass, but no less than `share`. `miss` is
// the last sample's.
pub fn Mix.held_back(
  self,
  share: Share,
  ticket: Ticket,
  miss: Color,
  learned: Effects,
  strength: F64,
) -> Mix {
  proved require is_usable(self, ticket, miss, learned, strength) and @share == whole
  claim is_least_that_passes(result, self, share, ticket, miss, learned, strength)

  for percent in share..whole {
    if @at_share(Share(percent), ticket, miss, learned, strength) is some(mix) { return mix }
  }

  self
}

// Returns just this share of a usable mix, or none if so little isn't predicted to pass.
fn Mix.at_share(
  self,
  share: Share,
  ticket: Ticket,
  miss: Color,
  learned: Effects,
  strength: F64,
) -> Mix? {
  proved require is_usable(self, ticket, miss, learned, strength)
  claim (result is not none) == should_pass(shots_at(share, self), ticket, miss, learned, strength)
  claim if result is some(mix) {
    mix.share == share
      and mix.shots == shots_at(share, self)
      and is_usable(mix, ticket, miss, learned, strength)
  }

  shots = @shots.map(shot => Shot { ..shot, grams: share_of(shot.grams, share) })
  var left = miss
  for i, shot in shots {
    invariant identical(predicted(miss, shots[..i], ticket, learned, strength), some(left))

    effect = learned.of(shot.colorant) else panic("a usable mix has only known colorants")
    left = left.plus(effect.times(strength).times(dose(shot.grams, ticket.paint)))
  }

  if ticket.allows(left) { Mix { shots, miss: left, share } } else { none }
}

// Rounds to the nearest 0.1 g. A tie goes up, so even half of 0.1 g isn't 0.
fn share_of(grams: Grams, share: Share) -> Grams {
  claim if grams > 0 and grams.units % 100 == 0 {
    0 < result <= grams
      and result.units % 100 == 0
      and 100 * (result.units - 50) <= share * grams.units < 100 * (result.units + 50)
  }

  tenths = i128(grams.units / 100)
  Grams.units(Int((tenths * share + 50) / 100) * 100)
}

// `set` has the positions of one, two or three tints.
fn Search.consider(self, set: [Int], edit chosen: Candidate?) {
  require 1 <= set.size <= 3
  claim identical(chosen, old chosen)
    or (chosen is some(found)
      and is_usable(found.mix, @ticket, @miss, @learned, @strength)
      and found.mix.share == whole)

  candidate = @candidate(set) else return
  if chosen is some(rival) and rival.rank(@ticket) <= candidate.rank(@ticket) { return }
  chosen = candidate
}

// A lower rank is preferred.
fn Candidate.rank(self, ticket: Ticket) -> (Bool, Bool, Int, i128) {
  (@is_wasteful, not ticket.half_allows(@mix.miss), @mix.shots.size, milligrams_in(@mix.shots))
}

fn Candidate.beats_larger_sets(self, ticket: Ticket) -> Bool {
  not @is_wasteful and ticket.half_allows(@mix.miss)
}

fn milligrams_in(shots: [Shot]) -> i128 { shots.sum(shot => i128(shot.grams.units)) }

fn Search.candidate(self, set: [Int]) -> Candidate? {
  require 1 <= set.size <= 3
  claim if result is some(found) {
    is_usable(found.mix, @ticket, @miss, @learned, @strength) and found.mix.share == whole
  }

  doses = try best_doses(@miss, @tints, set)
  if doses[..set.size].any(each => each <= 0.0) { return none }

  var shots = List<Shot>(), miss = @miss, changes_alone = 0.0
  for i, position in set {
    invariant identical(predicted(@miss, shots, @ticket, @learned, @strength), some(miss))

    tint = @tints[position]
    grams = try rounded_grams(doses[i], @ticket.paint)
    if grams <= 0 { return none }
    shots.push(Shot { colorant: tint.colorant, grams })
    change = tint.effect.times(dose(grams, @ticket.paint))
    miss = miss.plus(change)
    changes_alone += change.length()
  }

  is_too_much = milligrams_in(shots) > i128(@ticket.paint.units) * most_grams_per_kilogram
  if is_too_much or not @ticket.allows(miss) { return none }

  // The margin keeps rounding from deciding a total that's really at the limit.
  is_wasteful = changes_alone > most_change_per_miss * @miss.length() * (1.0 + 1.0e-9)
  Candidate { mix: Mix { shots, miss }, is_wasteful }
}

// Rounds to the nearest 0.1 g. The margin keeps floating point from deciding a tie, which goes up.
fn rounded_grams(grams_per_kilogram: F64, paint: Kilograms) -> Grams? {
  tenths = try (grams_per_kilogram * F64(paint) * 10.0 + 1.0e-6).round().to_int()
  Grams.units(try tenths.checked_mul(100))
}

// Returns the doses that leave the least miss, or none if many would. Those past the set's size
// mean nothing.
fn best_doses(miss: Color, tints: [Tint], set: [Int]) -> [F64; 3]? {
  wanted = miss.times(-1.0)
  first = tints[set[0]].effect
  if set.size == 1 { return [wanted.dot(first) / first.dot(first), 0.0, 0.0] }

  // What two effects can't reach is at right angles to both, so that direction stands in for a
  // third.
  second = tints[set[1]].effect
  third = if set.size == 3 { tints[set[2]].effect } else { first.cross(second) }

  // This is Cramer's rule.
  volume = first.cross(second).dot(third)
  if volume.abs() <= least_volume * first.length() * second.length() * third.length() {
    return none
  }

  [
    second.cross(third).dot(wanted) / volume,
    third.cross(first).dot(wanted) / volume,
    first.cross(second).dot(wanted) / volume,
  ]
}
