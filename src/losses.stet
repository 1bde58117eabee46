// Decides which rounds could have been avoided, and how much mixer time each one cost.
import ./batches { Ticket }
import ./rounds { Round }
import ./verdicts { Verdict }

pub table Cause  | label: Str {
  overshoot      | "mending an overshoot"
  premature      | "following up a premature sample"
  already_passed | "tinting paint that was already within tolerance"
}

pub data Loss { cause: Cause, time: Duration }

// Returns a loss for each avoidable round, and none for the others.
pub fn count(ticket: Ticket, history: [Round], judged: [Verdict]) -> List<Loss?> {
  require judged.size == history.size
  require every round in history { round.start <= round.end and round.stirring_owed >= 0s }

  // A round never loses more time than it took.
  claim result.size == history.size
  claim every i, loss in result {
    if loss is some(lost) { 0s <= lost.time <= history[i].end - history[i].start }
  }

  var losses = List<Loss?>()

  // The stirring that the last needed round still lacked. It would have taken mixer time anyway.
  var owed = 0s
  for i, round in history {
    if i > 0 and cause_of(ticket, history[i - 1], judged[i - 1], round, judged[i]) is some(cause) {
      took = round.end - round.start
      needed = min(owed, took)
      owed -= needed
      losses.push(Loss { cause, time: took - needed })
    } else {
      owed = round.stirring_owed
      losses.push(none)
    }
  }

  losses
}

fn cause_of(
  ticket: Ticket,
  previous: Round,
  before: Verdict,
  round: Round,
  verdict: Verdict,
) -> Cause? {
  if round.additions.is_empty() {
    return if previous.is_premature() { :premature } else { none }
  }

  if before.miss is some(miss) and ticket.allows(miss) {
    return if previous.is_premature() { :premature } else { :already_passed }
  }

  if verdict.repair is some(repair) and repair.is_whole_round { :overshoot } else { none }
}
