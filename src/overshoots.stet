// Works out how much of a round's colorant was too much.
import ./batches { Ticket }
import ./color { Color, no_change }
import ./pushes { Push }

// `fraction` is the part of the push, from 0 to 1, that was too much.
pub data Overshoot { push: Push, fraction: F64 }

// The search stops at gains below this fraction of the tolerance. Otherwise it would leave out
// large amounts of two opposite colorants to mend a trace of noise.
const least_gain = 0.01

pub fn Overshoot.excess(self) -> Color { @push.change.times(@fraction) }

pub fn total_excess(overshoots: [Overshoot]) -> Color {
  var total = no_change
  for each in overshoots { total = total.plus(each.excess()) }
  total
}

// Returns the pushes that took the color past the target, given the miss that they left. Their
// excess has to be more than the tolerance, or to have made the miss noticeably worse.
pub fn find(ticket: Ticket, pushes: [Push], miss: Color) -> List<Overshoot> {
  if ticket.allows(miss) { return [] }
  var found = List<Overshoot>()
  for i, fraction in fractions_to_leave_out(ticket, pushes.map(push => push.change), miss) {
    if fraction * pushes[i].change.length() > ticket.half_tolerance() {
      found.push(Overshoot { push: pushes[i], fraction })
    }
  }

  excess = total_excess(found)
  if not ticket.allows(excess) or ticket.is_closer(miss.minus(excess), miss) { found } else { [] }
}

// Cuts each suspected overshoot down to the part of its excess that was too much given this miss.
pub fn confirm(ticket: Ticket, suspected: [Overshoot], miss: Color) -> List<Overshoot> {
  excesses = suspected.map(each => Push { ..each.push, change: each.excess() })
  confirmed = find(ticket, excesses, miss)
  suspected.filter_map(each => {
    kept = try confirmed.first_where(other => other.push.colorant == each.push.colorant)
    Overshoot { push: each.push, fraction: each.fraction * kept.fraction }
  })
}

// Keeps adjusting whichever fraction brings the color closest, so that the blame falls on few
// colorants.
pub fn fractions_to_leave_out(ticket: Ticket, changes: [Color], miss: Color) -> List<F64> {
  var fractions = List.filled(changes.size, 0.0), left = miss
  loop {
    trials = List.filled_by(changes.size, i => {
      change = changes[i]
      if change.dot(change) == 0.0 { return (0.0, left) }
      fraction = (fractions[i] + left.dot(change) / change.dot(change)).clamp(0.0, 1.0)
      (fraction, left.minus(change.times(fraction - fractions[i])))
    })

    best = trials.find_min_by(((_, after)) => after.length()) else return fractions
    (fraction, after) = trials[best]
    gain = left.length() - after.length()

    // The second limit ends the search when the miss dwarfs the tolerance.
    if not (gain > least_gain * ticket.tolerance and gain > 1.0e-4 * miss.length()) {
      return fractions
    }

    fractions[best] = fraction
    left = after
  }
}
