// Follows a batch from an overshoot until it's mended, beside the batch that it would have been
// without the excess and without the additions that only mended it.
import ./batches { Ticket }
import ./color { Color, no_change }
import ./overshoots { Overshoot, total_excess }
import ./pushes { Push, total_change }

// What's left in the paint of one colorant's excess, and the position of the latest round that
// overshot with it.
pub data Excess { colorant: Text, round: Int, change: Color }

// `miss` is the real batch's, and `miss_without` is the other batch's.
pub data Detour { excesses: List<Excess>, miss: Color, miss_without: Color }

// Follows a batch through the round at position `round`, and returns that round's own overshoots
// and the detour that the batch is on afterward. `settled_miss` is how the round left the paint, if
// that's known. A round can be tinted and have no pushes, if its colorants' effects are unknown.
pub fn follow(
  before: Detour?,
  ticket: Ticket,
  round: Int,
  is_tinted: Bool,
  pushes: [Push],
  settled_miss: Color?,
) -> (List<Overshoot>, Detour?) {
  // Nothing later is blamed on an overshoot once the color is unknown, or the batch has passed.
  miss = settled_miss else return ([], none)
  if ticket.allows(miss) { return ([], none) }

  (found, continued) = match before {
    none => (overshoots.find(ticket, pushes, miss), none)
    some(detour) if is_tinted => detour.advance(ticket, round, pushes, miss)
    some(detour) => ([], detour.reread(ticket, miss))
  }

  after = continued else Detour.begin(round, miss, found)
  (found, after)
}

fn Detour.begin(round: Int, miss: Color, found: [Overshoot]) -> Detour? {
  if found.is_empty() { return none }
  excesses = with_overshoots([], round, found)
  Detour { excesses, miss, miss_without: miss.minus(total_excess(found)) }
}

fn with_overshoots(earlier: [Excess], round: Int, found: [Overshoot]) -> List<Excess> {
  others = earlier.filter(excess => not found.any(each => each.push.colorant == excess.colorant))
  others + found.map(each => {
    colorant = each.push.colorant
    left = earlier.first_where(excess => excess.colorant == colorant)?.change else no_change
    Excess { colorant, round, change: left.plus(each.excess()) }
  })
}

fn Detour.excess(self) -> Color { @miss.minus(@miss_without) }

// Says whether the batch would be finished by now, had it not overshot.
pub fn Detour.would_have_passed(self, ticket: Ticket) -> Bool { ticket.allows(@miss_without) }

// Returns the change that the best amount of the push's colorant would make to this miss.
fn best_correction(push: Push, miss: Color) -> Color {
  push.change.times(max(-miss.dot(push.change) / push.change.dot(push.change), 0.0))
}

// Says whether some amount of the colorant would make the miss noticeably smaller.
fn shrinks(ticket: Ticket, push: Push, miss: Color) -> Bool {
  ticket.is_closer(miss.plus(best_correction(push, miss)), miss)
}

// A colorant's own part of a miss counts too, as ΔE hardly shows it beside a large miss in another
// direction.
fn helps(ticket: Ticket, push: Push, miss: Color) -> Bool {
  shrinks(ticket, push, miss) or best_correction(push, miss).length() > ticket.half_tolerance()
}

// A push is mending if it works against what the detour has left in the paint, and the batch would
// have had no use for it otherwise. That includes taking back earlier mending that went too far.
fn Detour.is_mended_by(self, ticket: Ticket, push: Push) -> Bool {
  is_opposed = shrinks(ticket, push, @excess())
    or @excesses.any(excess => shrinks(ticket, push, excess.change))
  is_wanted_anyway = not @would_have_passed(ticket) and helps(ticket, push, @miss_without)
  is_opposed and helps(ticket, push, @miss) and not is_wanted_anyway
}

pub fn Detour.mending_among(self, ticket: Ticket, pushes: [Push]) -> List<Push> {
  pushes.filter(push => @is_mended_by(ticket, push))
}

// Mending is put down to the round of the excess that it works against most.
pub fn Detour.round_mended_by(self, push: Push) -> Int {
  opposed = @excesses.min_by(excess => excess.change.dot(push.change))
    else panic("a detour begins with an overshoot")
  opposed.round
}

// Follows both batches to a new reading of the same paint, or returns none if that ends the detour.
// Nothing was mended, so it only ends if the reading itself makes the difference.
fn Detour.reread(self, ticket: Ticket, miss: Color) -> Detour? {
  claim if result is some(moved) { identical(moved.excesses, @excesses) }

  moved = Detour { ..self, miss, miss_without: @miss_without.plus(miss.minus(@miss)) }
  if moved.is_over(ticket) and not @is_over(ticket) { none } else { moved }
}

// Follows both batches through a round of tinting that left the real one at `miss`. Returns the
// round's own overshoots, and the detour unless it's over.
fn Detour.advance(
  self,
  ticket: Ticket,
  round: Int,
  pushes: [Push],
  miss: Color,
) -> (List<Overshoot>, Detour?) {
  // This round's overshoots are put down to it, and every other excess keeps its round.
  claim if result is (found, some(moved)) {
    every excess in moved.excesses {
      if found.any(each => each.push.colorant == excess.colorant) {
        excess.round == round
      } else {
        @excesses.any(was => was.colorant == excess.colorant and was.round == excess.round)
      }
    }
  }

  mending = @mending_among(ticket, pushes)
  found = @own_overshoots(ticket, pushes, mending, miss)
  miss_without = @miss_without_after(ticket, mending, found, miss)
  left = parts_left(ticket, @excesses, miss.minus(miss_without).minus(total_excess(found)))
  moved = Detour { excesses: with_overshoots(left, round, found), miss, miss_without }
  (found, if moved.is_over(ticket) { none } else { moved })
}

// Finds a round's overshoots, without blaming it for what's left of the earlier excess.
fn Detour.own_overshoots(
  self,
  ticket: Ticket,
  pushes: [Push],
  mending: [Push],
  miss: Color,
) -> List<Overshoot> {
  difference = miss.minus(@miss_without_after(ticket, mending, [], miss))
  inherited = part_along(difference, @excess())
  suspected = overshoots.find(ticket, pushes, miss.minus(inherited))

  // A push that undid just one part of the excess seems to have gone too far once `inherited` is
  // taken away, so the real miss has to bear the blame out.
  overshoots.confirm(ticket, suspected, miss)
}

// Moves the other batch through a round that took the real one to `miss`. It gets the same change,
// less the mending and the other colorants' excess, or nothing if it would have passed already.
fn Detour.miss_without_after(
  self,
  ticket: Ticket,
  mending: [Push],
  found: [Overshoot],
  miss: Color,
) -> Color {
  if @would_have_passed(ticket) { return @miss_without }
  change = miss.minus(@miss).minus(total_change(mending))
  others = found.filter(each => not mending.any(push => push.colorant == each.push.colorant))
  @miss_without.plus(change).minus(total_excess(others))
}

// Cuts the excesses down to the parts that best account for `whole`.
fn parts_left(ticket: Ticket, excesses: [Excess], whole: Color) -> List<Excess> {
  fractions =
    overshoots.fractions_to_leave_out(ticket, excesses.map(excess => excess.change), whole)
  List.filled_by(excesses.size, i => {
    Excess { ..excesses[i], change: excesses[i].change.times(fractions[i]) }
  })
}

// Returns as much of `whole` as `color` has in it, from none to all.
fn part_along(color: Color, whole: Color) -> Color {
  if whole.dot(whole) == 0.0 { return no_change }
  whole.times((color.dot(whole) / whole.dot(whole)).clamp(0.0, 1.0))
}

// A detour is over when what's still wrong with the batch isn't the excess.
fn Detour.is_over(self, ticket: Ticket) -> Bool {
  not @would_have_passed(ticket)
    and part_along(@miss, @excess()).length() <= ticket.half_tolerance()
}
