// Decides what the technician should do next with each batch that's waiting.
import ./batches { Batch, Ticket }
import ./checks { Check }
import ./color { Color }
import ./effects { Effects }
import ./holding_back
import ./lessons { Interval }
import ./mix_search
import ./mixers
import ./mixes { Mix, Need, Share }
import ./rounds { is_stirred_in }
import ./sampling { Sampling }
import ./strengths

part proofs/advice

pub type Step =
  | sample(Sampling)
  | sample_again(gap: Color)  // The last two samples are of the same paint, but differ by this.
  | check_reading
  | unload(miss: Color)
  | add(Mix, strength: F64?)
  | out_of_reach

// Each step comes with the position of its batch.
pub data Advice { checks: List<Check>, steps: List<(Int, Step)> }

// The batch's last sample, if it's trusted and contains everything that was dispensed.
spec fn settled_color(batch: Batch) -> Color? {
  sample = try batch.samples.last()
  has_everything = batch.additions.all(addition => addition.at < sample.drawn)
  if has_everything and is_stirred_in(batch, sample.drawn) { sample.color } else { none }
}

// How the last trusted sample differs from the trusted one before it, if nothing was added between.
spec fn repeat_gap(batch: Batch) -> Color? {
  trusted = lessons.trusted_samples(batch)
  if trusted.size < 2 { return none }
  (before, last) = (trusted[trusted.size - 2], trusted[trusted.size - 1])
  is_repeat = lessons.added_between(batch, before.drawn, last.drawn).is_empty()
  if is_repeat { last.color.minus(before.color) } else { none }
}

// What each step may rest on.
spec fn is_founded(step: Step, batch: Batch, has_check: Bool, learned: Effects) -> Bool {
  color = settled_color(batch) else return step is :sample(_)
  ticket = batch.ticket
  is_believed = if repeat_gap(batch) is some(gap) { ticket.allows(gap) } else { not has_check }
  match step {
    :sample(_) => false
    :sample_again(gap) => identical(repeat_gap(batch), some(gap)) and not ticket.allows(gap)
    :check_reading => has_check and repeat_gap(batch) is none
    :unload(miss) => is_believed and identical(miss, ticket.miss(color)) and ticket.allows(miss)
    :add(mix, strength) => is_believed
      and not ticket.allows(ticket.miss(color))
      and mixes.is_usable(mix, Need { ticket, miss: ticket.miss(color), learned, strength })
    :out_of_reach => is_believed and not ticket.allows(ticket.miss(color))
  }
}

// A batch that has no lesson yet is advised `share` of its mix.
pub fn give(batches: [Batch], share: Share) -> Advice {
  claim identical(result.checks, checks.find(batches))
  claim result.steps.map(((i, _)) => i) == mixers.waiting(batches)
  claim every (i, step) in result.steps {
    is_founded(
      step,
      batches[i],
      result.checks.any(check => check.batch == i),
      effects.learn(batches),
    ) and if step is :sample(when) { when == sampling.earliest(batches[i]) } else { true }
  }

  learned = effects.learn(batches)
  found = checks.find(batches)
  in_doubt = Set.of(found.map(check => check.batch))
  steps =
    mixers.waiting(batches).map(i => (i, step_for(batches[i], in_doubt.has(i), learned, share)))
  Advice { checks: found, steps }
}

// If nothing has gone in since the last sample but one, and that's trusted, nobody is told to add
// or unload unless the last sample agrees with it.
pub proof fn no_action_on_a_contradicted_sample(batches: [Batch], share: Share) {
  claim if give(batches, share) returns given {
    every (i, step) in given.steps {
      if step is :add(_, _) | :unload(_) and batches[i].samples is [.., before, last] {
        not is_stirred_in(batches[i], before.drawn)
          or batches[i].additions.any(addition => addition.at >= before.drawn)
          or batches[i].ticket.allows(last.color.minus(before.color))
      }
    }
  }

  prove every batch in batches { has_gap_if_repeated(batch) } by { last_two_give_the_gap(batch) }
}

// A batch that's told to sample again has been stirred enough already.
pub proof fn sampling_again_is_never_premature(batches: [Batch], share: Share, drawn: Moment) {
  claim if give(batches, share) returns given {
    every (i, step) in given.steps {
      if step is :sample_again(_)
          and batches[i].samples.last() is some(last)
          and drawn >= last.drawn {
        is_stirred_in(batches[i], drawn)
      }
    }
  }

  prove every batch in batches {
    if settled_color(batch) is not none
        and batch.samples.last() is some(last)
        and drawn >= last.drawn {
      is_stirred_in(batch, drawn)
    }
  }
}

// Whatever the premature samples read, and however late any sample was measured, the advice is the
// same.
pub proof fn premature_readings_change_no_advice(batches: [Batch], others: [Batch], share: Share) {
  require batches.size == others.size
  require every i, batch in batches {
    lessons.agree_when_stirred(batch, others[i]) and batch.unloaded == others[i].unloaded
  }

  claim if give(batches, share) returns given and give(others, share) returns other_given {
    identical(given, other_given)
  }

  effects.premature_readings_teach_nothing(batches, others)
  checks.premature_readings_change_no_check(batches, others)
  mixers.the_same_batches_wait(batches, others)
  prove every i, batch in batches {
    identical(lessons.intervals_of(batch), lessons.intervals_of(others[i]))
      and identical(settled_color(batch), settled_color(others[i]))
      and sampling.earliest(batch) == sampling.earliest(others[i])
  } by {
    lessons.teach_alike(batch, others[i])
  }
}

// The same colorants, each above 0 g and no more than in the other mix.
spec fn is_part_of(mix: Mix, other: Mix) -> Bool {
  mix.shots.size == other.shots.size and every i, shot in mix.shots {
    shot.colorant == other.shots[i].colorant and 0 < shot.grams <= other.shots[i].grams
  }
}

spec fn differs_only_in_grams(step: Step, plain: Step) -> Bool {
  :add(plain_mix, plain_strength) = plain else return identical(step, plain)
  step is :add(mix, strength) and is_part_of(mix, plain_mix) and identical(strength, plain_strength)
}

// A share never changes a batch's step or its colorants, and no amount is 0 g or more than without
// it.
pub proof fn a_share_only_lessens_grams(batches: [Batch], share: Share) {
  claim if give(batches, share) returns given and give(batches, mixes.whole) returns plain {
    identical(given.checks, plain.checks)
      and given.steps.size == plain.steps.size
      and every i, (position, step) in given.steps {
        position == plain.steps[i].0 and differs_only_in_grams(step, plain.steps[i].1)
      }
  }
}

spec fn follows_share(
  step: Step,
  plain: Step,
  batch: Batch,
  learned: Effects,
  share: Share,
) -> Bool {
  :add(plain_mix, strength) = plain else return identical(step, plain)
  color = settled_color(batch) else return false
  if lessons.has_lesson(batch) { return plain_mix.share == 100 and identical(step, plain) }
  need = Need { ticket: batch.ticket, miss: batch.ticket.miss(color), learned, strength }
  plain_mix.share == 100
    and step is :add(mix, _)
    and holding_back.is_least_that_passes(mix, plain_mix, share, need)
}

// A batch with no lesson gets the least percentage, from the share up, that should pass. Any other
// gets its whole mix.
pub proof fn only_first_corrections_are_held_back(batches: [Batch], share: Share) {
  claim if give(batches, share) returns given and give(batches, mixes.whole) returns plain {
    given.steps.size == plain.steps.size and every i, (position, step) in given.steps {
      follows_share(step, plain.steps[i].1, batches[position], effects.learn(batches), share)
    }
  }

  prove every batch in batches {
    lessons.has_lesson(batch) == not lessons.taught_by(batch).is_empty()
  } by {
    lessons.additions_make_a_lesson(batch)
  }
}

fn step_for(batch: Batch, has_check: Bool, learned: Effects, share: Share) -> Step {
  claim is_founded(result, batch, has_check, learned)
  claim identical(result, match settled_color(batch) {
    none => :sample(sampling.earliest(batch))
    some(color) =>
      step_from(batch.ticket, color, lessons.intervals_of(batch), has_check, learned, share)
  })

  color = rounds.split(batch).last()?.trusted_color() else return :sample(sampling.earliest(batch))
  proof last_interval_gives_the_gap(batch)
  step_from(batch.ticket, color, lessons.find_intervals(batch), has_check, learned, share)
}

fn step_from(
  ticket: Ticket,
  color: Color,
  take intervals: List<Interval>,
  has_check: Bool,
  learned: Effects,
  share: Share,
) -> Step {
  // A repeat that agrees settles the color, whatever the fit says.
  if intervals.last() is some(:repeat(gap)) {
    if not ticket.allows(gap) { return :sample_again(gap) }
  } else if has_check {
    return :check_reading
  }

  miss = ticket.miss(color)
  if ticket.allows(miss) { return :unload(miss) }
  taught = lessons.among(intervals)
  strength = strengths.find(ticket, taught, learned)
  need = Need { ticket, miss, learned, strength }
  mix = mix_search.best(need) else return :out_of_reach
  if not taught.is_empty() { return :add(mix, strength) }
  :add(holding_back.held_back(mix, share, need), strength)
}
