// Advises just a share of a mix, in case the paint is stronger than the effects say.
import ./batches { Grams }
import ./color { Color }
import ./mixes { Mix, Need, Share, Shot, are_effects_of, is_usable, predicted, whole }

spec fn shots_at(share: Share, mix: Mix) -> List<Shot> {
  mix.shots.map(shot => Shot { ..shot, grams: share_of(shot.grams, share) })
}

spec fn should_pass(shots: [Shot], need: Need) -> Bool {
  predicted(need, shots) is some(left) and need.ticket.allows(left)
}

// `mix` is the least percentage of `full`, from `share` up, that should pass. It's `full` itself if
// none below 100 should.
pub spec fn is_least_that_passes(mix: Mix, full: Mix, share: Share, need: Need) -> Bool {
  share <= mix.share
    and is_usable(mix, need)
    and (if mix.share == 100 {
      identical(mix, full)
    } else {
      mix.shots == shots_at(mix.share, full)
    })
    and every less: Share {
      if share <= less < mix.share { not should_pass(shots_at(less, full), need) }
    }
}

// Returns as little of a usable mix as is predicted to pass, but no less than `share`.
pub fn held_back(full: Mix, share: Share, need: Need) -> Mix {
  proved require is_usable(full, need) and full.share == whole
  claim is_least_that_passes(result, full, share, need)

  if share == whole { return full }
  effects = full.shots.map(shot => {
    need.effect_of(shot.colorant) else panic("a usable mix has only known colorants")
  })

  for percent in share..whole {
    if at_share(full, Share(percent), need, effects) is some(mix) { return mix }
  }

  full
}

// Returns just this share of a usable mix, or none if so little isn't predicted to pass.
fn at_share(full: Mix, share: Share, need: Need, effects: [Color]) -> Mix? {
  proved require are_effects_of(effects, full.shots, need)
  proved require is_usable(full, need)
  claim (result is not none) == should_pass(shots_at(share, full), need)
  claim if result is some(mix) {
    mix.share == share and mix.shots == shots_at(share, full) and is_usable(mix, need)
  }

  shots = full.shots.map(shot => Shot { ..shot, grams: share_of(shot.grams, share) })
  left = need.miss_after(shots, effects)
  if need.ticket.allows(left) { Mix { shots, miss: left, share } } else { none }
}

// Rounds to the nearest 0.1 g. A tie goes up, so even half of 0.1 g isn't 0.
fn share_of(grams: Grams, share: Share) -> Grams {
  claim if grams > 0 and grams.units % 100 == 0 {
    0 < result <= grams
      and result.units % 100 == 0
      and 100 * (result.units - 50) <= share * grams.units < 100 * (result.units + 50)
  }

  tenths = i128(grams.units / 100)
  Grams.units(Int((tenths * share + 50) / 100) * 100)
}
