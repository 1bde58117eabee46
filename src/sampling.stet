// Works out when a batch can next give a trusted sample.
import ./batches { Batch }

pub type Sampling =
  | from(Moment)
  | after_stirring(Duration)  // The mixer is stopped, and has to run for this much longer.

const end_of_time = Moment.checked_from_micros(1 << 59) else panic("it's the latest Moment")

// A mixer that's still running is taken to keep running.
pub fn earliest(batch: Batch) -> Sampling {
  since = batch.additions.last()?.at else batch.loaded
  lacking = batch.ticket.required_stirring - batch.stirring_between(since, end_of_time)
  if lacking > 0s { return :after_stirring(lacking.round_up(1m)) }
  :from(batch.end_of_stirring(since, end_of_time).round_up(1m))
}
