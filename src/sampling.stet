// Works out when a batch can next give a trusted sample.
import ./batches { Batch, Run, ticks_running }
import ./rounds { is_stirred_in }

pub type Sampling =
  | from(Moment)
  | after_stirring(Duration)  // The mixer is stopped, and has to run for this much longer.

const end_of_time = Moment.checked_from_micros(1 << 59) else panic("it's the latest Moment")

fn last_disturbed(batch: Batch) -> Moment { batch.additions.last()?.at else batch.loaded }

// A mixer that's still running is taken to keep running.
pub fn earliest(batch: Batch) -> Sampling {
  // A sample that's drawn from the given time on is never premature.
  claim if result is :from(at) {
    every drawn: Moment {
      if drawn >= at { is_stirred_in(batch, drawn) }
    }
  }

  // Nobody waits or stirs a whole minute longer than they have to.
  spec required = batch.ticket.required_stirring.micros()
  claim match result {
    :from(at) => every drawn: Moment {
      if drawn >= last_disturbed(batch) and at - drawn >= 1m {
        ticks_running(batch.runs, last_disturbed(batch), drawn) < required
      }
    }
    :after_stirring(time) => ticks_running(batch.runs, last_disturbed(batch), end_of_time)
        + (time - 1m).micros()
      < required
  }

  since = last_disturbed(batch)
  lacking = batch.ticket.required_stirring - batch.stirring_between(since, end_of_time)
  if lacking > 0s { return :after_stirring(lacking.round_up(1m)) }
  :from(batch.end_of_stirring(since, end_of_time).round_up(1m))
}

// If the mixer is started again and runs for as long as advised, no later sample is premature.
pub proof fn advised_stirring_is_enough(batch: Batch, restarted: Batch, run: Run, drawn: Moment) {
  require identical(restarted.ticket, batch.ticket), restarted.loaded == batch.loaded
  require restarted.additions == batch.additions, restarted.runs == batch.runs + [run]
  require batch.loaded <= run.start, every addition in batch.additions { addition.at <= run.start }
  claim if earliest(batch) is :after_stirring(time)
      and min(run.stop else drawn, drawn) - run.start >= time {
    is_stirred_in(restarted, drawn)
  }

  if last_disturbed(batch) <= run.start <= drawn {
    batches.last_run_adds_its_time(batch.runs, run, last_disturbed(batch), drawn, end_of_time)
  }
}
