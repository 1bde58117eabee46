// What a mix of colorants is, and what it's predicted to do to a batch.
import ./batches { Grams, Ticket, dose }
import ./color { Color }
import ./effects { Effects }

// What a mix has to correct. `miss` is the last sample's, and the batch may have no strength.
pub data Need { ticket: read Ticket, miss: Color, learned: read Effects, strength: F64? }

pub data Shot { colorant: Text, grams: Grams }

// A percentage of a mix's amounts.
pub type Share = Int where 50 <= it <= 100, "has to be a whole number from 50 to 100"

pub const whole: Share = 100

// The shots are in order of name. `miss` is how far from the target they should leave the color,
// and `share` is how much they are of the mix that was chosen.
pub data Mix { shots: List<Shot>, miss: Color, share: Share = whole }

// A colorant's known effect, times the batch's strength.
pub spec fn strong_effect(need: Need, colorant: Str) -> Color? {
  (try need.learned.of(colorant)).times(need.strength else 1.0)
}

pub spec fn are_effects_of(effects: [Color], shots: [Shot], need: Need) -> Bool {
  effects.size == shots.size and every i, shot in shots {
    identical(strong_effect(need, shot.colorant), some(effects[i]))
  }
}

// The miss that the shots should leave, or none if a colorant's effect isn't known.
pub spec fn predicted(need: Need, shots: [Shot]) -> Color? {
  last = shots.last() else return need.miss
  before = try predicted(need, shots[..shots.size - 1])
  effect = try strong_effect(need, last.colorant)
  before.plus(effect.times(F64(last.grams.units) / F64(need.ticket.paint.units)))
}

// The grams are whole tenths, so printing them rounds nothing.
pub spec fn is_usable(mix: Mix, need: Need) -> Bool {
  1 <= mix.shots.size <= 3
    and mix.shots.all(shot => shot.grams > 0 and shot.grams.units % 100 == 0)
    and mix.shots.sum(shot => shot.grams.units) <= 100 * need.ticket.paint.units
    and identical(predicted(need, mix.shots), some(mix.miss))
    and need.ticket.allows(mix.miss)
}

// Returns what the colorant should do in this batch's paint, if that's known.
pub fn Need.effect_of(self, colorant: Str) -> Color? {
  @learned.of(colorant).map(effect => effect.times(@strength else 1.0))
}

// Returns the miss that the shots should leave. The caller gives each shot's effect, since looking
// them up by name would slow the search.
pub fn Need.miss_after(self, shots: [Shot], effects: [Color]) -> Color {
  proved require are_effects_of(effects, shots, self)
  claim identical(predicted(self, shots), some(result))

  var left = @miss
  for i, shot in shots {
    invariant identical(predicted(self, shots[..i]), some(left))

    left = left.plus(effects[i].times(dose(shot.grams, @ticket.paint)))
  }

  left
}
