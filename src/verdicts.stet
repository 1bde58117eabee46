// Judges each round of a batch by the colorants' effects.
import ./batches { Ticket }
import ./color { Color }
import ./effects { Effects }
import ./overshoots { Overshoot, pushes_of, total_change }
import ./rounds { Round }

// `miss` is how far from the target the round left the paint, once well stirred, if that's known.
pub data Verdict { miss: Color?, overshoots: List<Overshoot> = [] }

pub fn judge(ticket: Ticket, history: [Round], learned: Effects) -> List<Verdict> {
  var verdicts = List<Verdict>()
  for i, miss in settled_misses(ticket, history, learned) {
    var verdict = Verdict { miss }
    if miss is some(after) {
      pushes = pushes_of(ticket, history[i].additions, learned)
      verdict.overshoots = overshoots.find(ticket, pushes, after)
    }

    verdicts.push(verdict)
  }

  verdicts
}

// A round with no trusted reading gets an estimate from the round before it, or else the one after.
fn settled_misses(ticket: Ticket, history: [Round], learned: Effects) -> List<Color?> {
  var misses = history.map(round => round.trusted_color().map(color => ticket.miss(color)))
  changes = history.map(round => expected_change(ticket, round, learned))
  for i in 1..history.size {
    if misses[i] is none and misses[i - 1] is some(before) and changes[i] is some(change) {
      misses[i] = before.plus(change)
    }
  }

  for i in reverse 1..history.size {
    if misses[i - 1] is none and misses[i] is some(after) and changes[i] is some(change) {
      misses[i - 1] = after.minus(change)
    }
  }

  misses
}

fn expected_change(ticket: Ticket, round: Round, learned: Effects) -> Color? {
  if round.additions.any(addition => learned.of(addition.colorant) is none) { return none }
  total_change(pushes_of(ticket, round.additions, learned))
}
