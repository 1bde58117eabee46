// Why adding up the runs gives the same time as counting the microseconds one by one.
part of batches

proof fn run_is_counted(run: Run, from: Int, to: Int) {
  decreases to - from

  spec end = if run.stop is some(stop) { min(stop.micros(), to) } else { to }
  claim range_list(from, to).count(tick => run.covers(tick))
    == max(end - max(run.start.micros(), from), 0)

  if from < to { run_is_counted(run, from, to - 1) }
}

proof fn earlier_runs_have_stopped(runs: [Run], at: Int) {
  require are_in_sequence(runs), 0 <= at < runs.size
  claim every i in 0..at { runs[i].stop is some(stop) and stop <= runs[at].start }

  if at > 0 { earlier_runs_have_stopped(runs, at - 1) }
}

proof fn runs_add_up(runs: [Run], from: Moment, to: Moment) {
  require are_in_sequence(runs)
  claim runs.sum(run => run.time_between(from, to)).micros() == ticks_running(runs, from, to)

  if runs.last() is some(last) {
    earlier = runs[..runs.size - 1]
    runs_add_up(earlier, from, to)
    earlier_runs_have_stopped(runs, runs.size - 1)
    run_is_counted(last, from.micros(), to.micros())
  }
}

proof fn other_runs_add_nothing(runs: [Run], first: Int, end: Int, from: Moment, to: Moment) {
  require are_in_sequence(runs), 0 <= first <= end <= runs.size
  require if first > 0 { runs[first - 1].stop is some(stop) and stop <= from }
  require if end < runs.size { runs[end].start >= to }
  claim runs[first..end].sum(run => run.time_between(from, to))
    == runs.sum(run => run.time_between(from, to))

  last = runs.size - 1
  if last >= 0 {
    other_runs_add_nothing(runs[..last], min(first, last), min(end, last), from, to)
  }
}

pub proof fn ticks_join_up(runs: [Run], from: Moment, middle: Moment, to: Moment) {
  require from <= middle <= to
  claim ticks_running(runs, from, middle) + ticks_running(runs, middle, to)
    == ticks_running(runs, from, to)
}

proof fn ticks_only_grow(runs: [Run], from: Moment, to: Moment) {
  claim every at: Moment {
    if from <= at <= to {
      ticks_running(runs, from, at) <= ticks_running(runs, from, to)
    }
  }
}

// Partway through a run, the earlier ones count in full and the later ones not at all.
proof fn ticks_into_run(runs: [Run], i: Int, from: Moment, at: Moment, to: Moment) {
  require are_in_sequence(runs), 0 <= i < runs.size
  require max(runs[i].start, from) <= at <= min(runs[i].stop else to, to)
  claim ticks_running(runs, from, at)
    == ticks_running(runs[..i], from, to) + at.micros() - max(runs[i].start, from).micros()

  earlier_runs_have_stopped(runs, i)
  runs_add_up(runs, from, at)
  runs_add_up(runs[..i], from, to)
  other_runs_add_nothing(runs, 0, i + 1, from, at)
  prove runs[..i].sum(run => run.time_between(from, at))
    == runs[..i].sum(run => run.time_between(from, to))
}

// The earlier runs have stopped when the last one starts, so they count in full from then on.
pub proof fn last_run_adds_its_time(
  runs: [Run],
  last: Run,
  from: Moment,
  to: Moment,
  later: Moment,
) {
  require are_in_sequence(runs + [last]), from <= last.start <= to <= later
  claim ticks_running(runs + [last], from, to)
    == ticks_running(runs, from, later) + min(last.stop else to, to).micros() - last.start.micros()

  ticks_into_run(runs + [last], runs.size, from, min(last.stop else to, to), later)
  earlier_runs_have_stopped(runs + [last], runs.size)
  runs_add_up(runs + [last], from, to)
  runs_add_up(runs, from, to)
  runs_add_up(runs, from, later)
  prove runs.sum(run => run.time_between(from, to))
    == runs.sum(run => run.time_between(from, later))
}
