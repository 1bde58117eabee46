// All that's been worked out about one batch, for the report to put into words.
import ./batches { Batch, Grams }
import ./effects { Effects }
import ./losses { Cause, Loss }
import ./rounds { Round }
import ./verdicts { Verdict }

part proofs/review

// A total of many batches' time. A Duration would silently stop growing at 36,000 years, which a
// few batches reach if a log gives 9999 as the year they were unloaded.
pub type Micros = i128

pub type Review {
  pub readonly batch: Batch,
  pub readonly rounds: List<Round>,
  pub readonly verdicts: List<Verdict>,
  pub readonly losses: List<Loss?>,
}
  claim @verdicts.size == @rounds.size and @losses.size == @rounds.size
  claim @rounds.flat_map(round => round.additions) == @batch.additions
  // A batch never loses more time than it spent in the mixer.
  claim every loss in @losses { micros_of(loss) >= 0 }
  claim micros_lost(@losses) <= micros_in_mixer(@batch)

spec fn micros_of(loss: Loss?) -> Int {
  if loss is some(lost) { lost.time.micros() } else { 0 }
}

spec fn micros_lost(losses: [Loss?]) -> Int { losses.sum(loss => micros_of(loss)) }

spec fn micros_lost_to(losses: [Loss?], cause: Cause) -> Int {
  losses.sum(loss => if loss?.cause == cause { micros_of(loss) } else { 0 })
}

spec fn micros_in_mixer(batch: Batch) -> Int { batch.last_seen().micros() - batch.loaded.micros() }

pub fn Review.new(batch: Batch, learned: Effects) -> Review {
  claim identical(result.batch, batch)

  history = rounds.split(batch)
  judged = verdicts.judge(batch.ticket, history, learned)
  lost = losses.count(batch.ticket, history, judged)
  proof losses_fit(history, lost, batch.loaded, batch.last_seen())
  Review { batch, rounds: history, verdicts: judged, losses: lost }
}

pub fn Review.grams(self) -> Grams {
  claim result == @batch.additions.sum(addition => addition.grams) by { grams_add_up(@rounds) }

  @rounds.sum(round => round.additions.sum(addition => addition.grams))
}

pub fn Review.rounds_not_fully_judged(self, learned: Effects) -> Int {
  var count = 0
  for i, round in @rounds {
    if not verdicts.is_fully_judged(round, @verdicts[i], learned) { count += 1 }
  }

  count
}

pub fn Review.time_lost(self) -> Duration {
  claim result.micros() == micros_lost(@losses) by {
    durations_add_exactly(@losses, loss => loss?.time else 0s)
  }

  @losses.sum(loss => loss?.time else 0s)
}

fn Review.time_lost_to(self, cause: Cause) -> Duration {
  claim result.micros() == micros_lost_to(@losses, cause) by {
    durations_add_exactly(@losses, loss => if loss is some(lost) and lost.cause == cause {
      lost.time
    } else {
      0s
    })
  }

  @losses.sum(loss => if loss is some(lost) and lost.cause == cause { lost.time } else { 0s })
}

pub fn total_lost(reviews: [Review]) -> Micros {
  // Each round's loss counts once, and together they fit in the batches' time in their mixers.
  claim result == reviews.sum(review => micros_lost(review.losses))
  claim 0 <= result <= reviews.sum(review => micros_in_mixer(review.batch))

  reviews.sum(review => i128(review.time_lost().micros()))
}

pub fn total_lost_to(reviews: [Review], cause: Cause) -> Micros {
  claim result == reviews.sum(review => micros_lost_to(review.losses, cause))

  reviews.sum(review => i128(review.time_lost_to(cause).micros()))
}

// No time is put down to two causes, or to none.
pub proof fn causes_add_up(reviews: [Review]) {
  claim total_lost(reviews)
    == total_lost_to(reviews, :overshoot)
      + total_lost_to(reviews, :premature)
      + total_lost_to(reviews, :already_passed)

  prove every review in reviews {
    micros_lost(review.losses)
      == micros_lost_to(review.losses, :overshoot)
        + micros_lost_to(review.losses, :premature)
        + micros_lost_to(review.losses, :already_passed)
  }
}
