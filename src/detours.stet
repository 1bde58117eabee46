// Follows a batch from an overshoot until it's mended, beside the batch that it would have been
// without the excess and without the additions that only mended it.
import ./batches { Ticket }
import ./color { Color, no_change }
import ./overshoots { Overshoot, Push, total_change, total_excess }

// What's left in the paint of one colorant's excess, and the position of the latest round that
// overshot with it.
pub data Excess { colorant: Text, round: Int, change: Color }

// `miss` is the real batch's, and `miss_without` is the other batch's.
pub data Detour { excesses: List<Excess>, miss: Color, miss_without: Color }

pub fn Detour.begin(round: Int, miss: Color, found: [Overshoot]) -> Detour {
  excesses = with_overshoots([], round, found)
  Detour { excesses, miss, miss_without: miss.minus(total_excess(found)) }
}

fn with_overshoots(earlier: [Excess], round: Int, found: [Overshoot]) -> List<Excess> {
  others = earlier.filter(excess => not found.any(each => each.push.colorant == excess.colorant))
  others + found.map(each => {
    colorant = each.push.colorant
    left = earlier.first_where(excess => excess.colorant == colorant)?.change else no_change
    Excess { colorant, round, change: left.plus(each.excess()) }
  })
}

fn Detour.excess(self) -> Color { @miss.minus(@miss_without) }

// Says whether the batch would be finished by now, had it not overshot.
pub fn Detour.would_have_passed(self, ticket: Ticket) -> Bool { ticket.allows(@miss_without) }

// Returns the change that the best amount of the push's colorant would make to this miss.
fn best_correction(push: Push, miss: Color) -> Color {
  push.change.times(max(-miss.dot(push.change) / push.change.dot(push.change), 0.0))
}

// Says whether some amount of the colorant would make the miss noticeably smaller.
fn shrinks(ticket: Ticket, push: Push, miss: Color) -> Bool {
  ticket.is_closer(miss.plus(best_correction(push, miss)), miss)
}

// A colorant's own part of a miss counts too, as ΔE hardly shows it beside a large miss in another
// direction.
fn helps(ticket: Ticket, push: Push, miss: Color) -> Bool {
  shrinks(ticket, push, miss) or best_correction(push, miss).length() > ticket.tolerance / 2.0
}

// A push is mending if it works against what the detour has left in the paint, and the batch would
// have had no use for it otherwise. That includes taking back earlier mending that went too far.
fn Detour.is_mended_by(self, ticket: Ticket, push: Push) -> Bool {
  is_opposed = shrinks(ticket, push, @excess())
    or @excesses.any(excess => shrinks(ticket, push, excess.change))
  is_wanted_anyway = not @would_have_passed(ticket) and helps(ticket, push, @miss_without)
  is_opposed and helps(ticket, push, @miss) and not is_wanted_anyway
}

pub fn Detour.mending_among(self, ticket: Ticket, pushes: [Push]) -> List<Push> {
  pushes.filter(push => @is_mended_by(ticket, push))
}

// Mending is put down to the round of the excess that it works against most.
pub fn Detour.round_mended_by(self, push: Push) -> Int {
  opposed = @excesses.min_by(excess => excess.change.dot(push.change))
    else panic("a detour begins with an overshoot")
  opposed.round
}

// Follows both batches to a new reading of the same paint, or returns none if that ends the detour.
// Nothing was mended, so it only ends if the reading itself makes the difference.
pub fn Detour.reread(self, ticket: Ticket, miss: Color) -> Detour? {
  claim if result is some(moved) { identical(moved.excesses, @excesses) }

  moved = Detour { ..self, miss, miss_without: @miss_without.plus(miss.minus(@miss)) }
  is_ended = ticket.allows(miss) or (moved.is_over(ticket) and not @is_over(ticket))
  if is_ended { none } else { moved }
}

// Follows both batches through a round of tinting that left the real one at `miss`, and returns the
// round's own overshoots. What's left of the earlier excess isn't blamed on this round.
pub fn Detour.advance(
  edit self,
  ticket: Ticket,
  round: Int,
  pushes: [Push],
  miss: Color,
) -> List<Overshoot> {
  // This round's overshoots are put down to it, and every other excess keeps its round.
  claim every excess in @excesses {
    if result.any(each => each.push.colorant == excess.colorant) {
      excess.round == round
    } else {
      (old @excesses).any(was => was.colorant == excess.colorant and was.round == excess.round)
    }
  }

  earlier_excess = @excess()
  mending = @mending_among(ticket, pushes)
  is_skipped = @would_have_passed(ticket)
  shared_change = if is_skipped {
    no_change
  } else {
    miss.minus(@miss).minus(total_change(mending))
  }

  @miss_without = @miss_without.plus(shared_change)
  @miss = miss
  if ticket.allows(miss) { return [] }

  inherited = part_along(@excess(), earlier_excess)
  suspected = overshoots.find(ticket, pushes, miss.minus(inherited))

  // A push that undid just one part of the excess seems to have gone too far once `inherited` is
  // taken away, so the real miss has to bear the blame out.
  found = overshoots.confirm(ticket, suspected, miss)
  if not is_skipped {
    shared = found.filter(each => not mending.any(push => push.colorant == each.push.colorant))
    @miss_without = @miss_without.minus(total_excess(shared))
  }

  left = parts_left(ticket, @excesses, @excess().minus(total_excess(found)))
  @excesses = with_overshoots(left, round, found)
  found
}

// Cuts the excesses down to the parts that best account for `whole`.
fn parts_left(ticket: Ticket, excesses: [Excess], whole: Color) -> List<Excess> {
  shares = overshoots.shares_to_leave_out(ticket, excesses.map(excess => excess.change), whole)
  List.filled_by(excesses.size, i => {
    Excess { ..excesses[i], change: excesses[i].change.times(shares[i]) }
  })
}

// Returns as much of `whole` as `color` has in it, from none to all.
fn part_along(color: Color, whole: Color) -> Color {
  if whole.dot(whole) == 0.0 { return no_change }
  whole.times((color.dot(whole) / whole.dot(whole)).clamp(0.0, 1.0))
}

// A detour is over when the batch passes, or when what's still wrong with it isn't the excess.
pub fn Detour.is_over(self, ticket: Ticket) -> Bool {
  if ticket.allows(@miss) { return true }
  not @would_have_passed(ticket) and part_along(@miss, @excess()).length() <= ticket.tolerance / 2.0
}
