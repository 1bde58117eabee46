// All that's been worked out about one batch, for the report to put into words.
import ./batches { Batch }
import ./effects { Effects }
import ./losses { Cause, Loss }
import ./rounds { Round }
import ./verdicts { Verdict }

// There's one verdict and one entry of `losses` for each round.
pub data Review { batch: Batch, rounds: List<Round>, verdicts: List<Verdict>, losses: List<Loss?> }

pub fn Review.new(batch: Batch, learned: Effects) -> Review {
  history = rounds.split(batch)
  judged = verdicts.judge(batch.ticket, history, learned)
  Review {
    batch,
    rounds: history,
    verdicts: judged,
    losses: losses.count(batch.ticket, history, judged),
  }
}

pub fn Review.time_lost(self) -> Duration { @losses.sum(loss => loss?.time else 0s) }

pub fn Review.time_lost_to(self, cause: Cause) -> Duration {
  @losses.sum(loss => if loss is some(lost) and lost.cause == cause { lost.time } else { 0s })
}
