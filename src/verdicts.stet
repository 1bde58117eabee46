// Judges each round of a batch by the colorants' effects.
import ./batches { Ticket, by_colorant }
import ./color { Color }
import ./detours { Detour }
import ./effects { Effects }
import ./overshoots { Overshoot }
import ./pushes { Push, expected_change, pushes_of }
import ./rounds { Round }

// Mending that points against a colorant that was too much in the round at `overshoot_round`.
pub type Undo { pub readonly push: Push, pub readonly overshoot_round: Int }

// What a round owes to an earlier overshoot. `is_whole_round` says that had the batch not overshot,
// nothing would have been added in this round. That can be so with no undo, as when the round only
// takes back mending that went too far.
pub data Repair { undos: List<Undo>, is_whole_round: Bool }

// `miss` is how far from the target the round left the paint, once well stirred, if that's known.
pub data Verdict { miss: Color?, overshoots: List<Overshoot>, repair: Repair? }

// Something was added, but there's no well-stirred color in which to look for an overshoot.
pub fn is_unchecked(round: Round, verdict: Verdict) -> Bool {
  verdict.miss is none and not round.additions.is_empty()
}

pub fn unjudged_colorants(round: Round, learned: Effects) -> List<Text> {
  by_colorant(round.additions.filter(addition => learned.of(addition.colorant) is none)).keys()
}

pub fn is_fully_judged(round: Round, verdict: Verdict, learned: Effects) -> Bool {
  not is_unchecked(round, verdict) and unjudged_colorants(round, learned).is_empty()
}

spec fn has_overshot(verdicts: [Verdict], round: Int) -> Bool {
  0 <= round < verdicts.size and not verdicts[round].overshoots.is_empty()
}

spec fn opposes_its_overshoot(undo: Undo, verdicts: [Verdict]) -> Bool {
  verdicts.get(undo.overshoot_round) is some(named)
    and named.overshoots.any(each => each.push.change.dot(undo.push.change) < 0.0)
}

pub fn judge(ticket: Ticket, history: [Round], learned: Effects) -> List<Verdict> {
  // Each round has a verdict, and one with a trusted reading is judged by that reading.
  claim result.size == history.size
  claim every i, round in history {
    if round.trusted_color() is some(color) { identical(result[i].miss, some(ticket.miss(color))) }
  }

  // A repair always follows an overshoot, and an undo points to an earlier round that's marked as
  // one.
  claim every i, verdict in result {
    if verdict.repair is some(repair) {
      (any k in 0..i { has_overshot(result, k) }) and every undo in repair.undos {
        undo.overshoot_round < i and has_overshot(result, undo.overshoot_round)
      }
    }
  }

  // An undo is more than a right angle from a colorant that was too much in the round that it
  // names.
  claim every verdict in result {
    if verdict.repair is some(repair) {
      every undo in repair.undos { opposes_its_overshoot(undo, result) }
    }
  }

  var verdicts = List<Verdict>()
  var detour: Detour? = none
  for i, miss in settled_misses(ticket, history, learned) {
    invariant if detour is some(open) {
      open.excesses.size > 0 and open.excesses.all(excess => has_overshot(verdicts, excess.round))
    }

    round = history[i]
    pushes = pushes_of(ticket, round.additions, learned)
    repair = if detour is some(open) {
      repair_in(ticket, round, pushes, open, verdicts)
    } else {
      none
    }

    is_tinted = not round.additions.is_empty()
    (found, next) = detours.follow(detour, ticket, i, is_tinted, pushes, miss)
    detour = next
    verdicts.push(Verdict { miss, overshoots: found, repair })
  }

  verdicts
}

fn repair_in(
  ticket: Ticket,
  round: Round,
  pushes: [Push],
  detour: Detour,
  earlier: [Verdict],
) -> Repair? {
  if round.additions.is_empty() { return none }
  mending = detour.mending_among(ticket, pushes)
  undos = mending.filter_map(push => undo_by(push, detour, earlier))
  is_whole_round =
    detour.would_have_passed(ticket) or mending.size == by_colorant(round.additions).size
  if undos.is_empty() and not is_whole_round { return none }
  Repair { undos, is_whole_round }
}

// Returns none for mending that only takes back other mending.
fn undo_by(mending: Push, detour: Detour, earlier: [Verdict]) -> Undo? {
  overshoot_round = detour.round_mended_by(mending)
  too_much = earlier[overshoot_round].overshoots
  if not too_much.any(each => each.push.change.opposes(mending.change)) { return none }
  Undo { push: mending, overshoot_round }
}

spec fn keeps_readings(misses: [Color?], ticket: Ticket, history: [Round]) -> Bool {
  misses.size == history.size and every i, round in history {
    if round.trusted_color() is some(color) { identical(misses[i], some(ticket.miss(color))) }
  }
}

// A round with no trusted reading gets an estimate from the one before it or the one after,
// whichever has less tinting in between, since a batch's colorants may be off their usual strength.
fn settled_misses(ticket: Ticket, history: [Round], learned: Effects) -> List<Color?> {
  claim keeps_readings(result, ticket, history)

  var misses = history.map(round => round.trusted_color().map(color => ticket.miss(color)))
  changes = history.map(round => expected_change(ticket, round.additions, learned))

  // How much predicted change each miss rests on, in ΔE.
  var doubts = List.filled(history.size, 0.0)
  for i in 1..history.size {
    invariant keeps_readings(misses, ticket, history)

    if misses[i] is none and misses[i - 1] is some(before) and changes[i] is some(change) {
      misses[i] = before.plus(change)
      doubts[i] = doubts[i - 1] + change.length()
    }
  }

  for i in reverse 1..history.size {
    invariant keeps_readings(misses, ticket, history)

    if history[i - 1].trusted_color() is not none { continue }
    (some(after), some(change)) = (misses[i], changes[i]) else continue
    doubt = doubts[i] + change.length()
    if misses[i - 1] is none or doubt < doubts[i - 1] {
      misses[i - 1] = after.minus(change)
      doubts[i - 1] = doubt
    }
  }

  misses
}
