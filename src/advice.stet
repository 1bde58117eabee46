// Decides what the technician should do next with each batch that's waiting.
import ./batches { Batch, Ticket }
import ./checks { Check }
import ./color { Color }
import ./effects { Effects }
import ./lessons { Lesson }
import ./mixers
import ./mixes { Mix }
import ./rounds
import ./sampling { Sampling }
import ./strengths

pub type Step =
  | sample(Sampling)
  | check_reading
  | unload(miss: Color)
  | add(Mix, strength: F64?)
  | out_of_reach

// Each step comes with the position of its batch.
pub data Advice { checks: List<Check>, steps: List<(Int, Step)> }

pub fn give(batches: [Batch]) -> Advice {
  learned = effects.learn(batches)
  found = checks.find(batches)
  in_doubt = Set.of(found.map(check => check.batch))
  steps = mixers.waiting(batches).map(i => (i, step_for(batches[i], in_doubt.has(i), learned)))
  Advice { checks: found, steps }
}

fn step_for(batch: Batch, has_check: Bool, learned: Effects) -> Step {
  color = rounds.split(batch).last()?.trusted_color() else return :sample(sampling.earliest(batch))
  if has_check { return :check_reading }
  step_from(batch.ticket, color, lessons.find(batch), learned)
}

fn step_from(ticket: Ticket, color: Color, taught: [Lesson], learned: Effects) -> Step {
  miss = ticket.miss(color)
  if ticket.allows(miss) { return :unload(miss) }
  strength = strengths.find(ticket, taught, learned)
  mix = mixes.best(ticket, miss, learned, strength else 1.0) else return :out_of_reach
  :add(mix, strength)
}
