// Tells one batch's story, round by round.
import printf
import ./batches { Batch, Sample }
import ./effects { Effects }
import ./overshoots { Overshoot }
import ./review { Review }
import ./rounds { Round }
import ./verdicts { Verdict, is_unchecked, unjudged_colorants }
import ./wording {
  color_text, date_text, duration_text, grams_text, hours_text, number_text, time_text,
}

pub fn tell(review: Review, learned: Effects) -> Text {
  batch = review.batch
  history = review.rounds
  var lines = opening(batch)
  for i, round in history {
    lines.push("  Round {i + 1}")
    previous = if i > 0 { history[i - 1].sample } else { none }
    for line in events(batch, round, previous) { lines.push("    {line}") }
    for line in findings(round, review.verdicts[i], learned) { lines.push("    {line}") }
    if review.losses[i] is some(loss) {
      lines.push("    AVOIDABLE: {hours_text(loss.time.micros())} h lost {loss.cause.label}")
    }
  }

  lines.push("  {ending(batch, history)}")
  lines.map(line => "{printf.replace_control_chars(line)}\n").join("")
}

fn opening(batch: Batch) -> List<Text> {
  ticket = batch.ticket
  paint = ticket.paint.text().without_trailing_zeros()
  loaded = "{date_text(batch, batch.loaded)} {time_text(batch, batch.loaded)}"
  stirring = duration_text(ticket.required_stirring)
  [
    "Batch {batch.name}: {paint} kg in mixer {ticket.mixer}, loaded {loaded}",
    "  Target {color_text(ticket.target)} within ΔE {ticket.tolerance}, after {stirring} of stirring",
  ]
}

fn events(batch: Batch, round: Round, previous: Sample?) -> List<Text> {
  var lines = List<Text>()
  for addition in round.additions {
    var line =
      "{time_text(batch, addition.at)}  added {grams_text(addition.grams)} of {addition.colorant}"
    if previous is some(waiting) and addition.at < waiting.measured {
      line.add(" (not in the {time_text(batch, waiting.drawn)} sample, which was still in the lab)")
    }

    lines.push(line)
  }

  sample = round.sample else {
    lines.push("never sampled")
    return lines
  }

  lines.push(sample_line(batch, sample))
  if round.is_premature() {
    required = duration_text(batch.ticket.required_stirring)
    lines.push("PREMATURE: stirred for {duration_text(round.stirred)} of the required {required}")
  }

  lines
}

fn sample_line(batch: Batch, sample: Sample) -> Text {
  distance = number_text(batch.ticket.miss(sample.color).length())
  mean = if sample.readings > 1 { ", mean of {sample.readings} readings" } else { "" }
  reading = "{color_text(sample.color)}, ΔE {distance}{mean}"
  "{time_text(batch, sample.drawn)}  sampled {reading}, measured {time_text(batch, sample.measured)}"
}

fn findings(round: Round, verdict: Verdict, learned: Effects) -> List<Text> {
  var lines = List<Text>()
  if round.trusted_color() is none and verdict.miss is some(miss) {
    lines.push("well stirred, it would have read about ΔE {number_text(miss.length(), 1)}")
  }

  if is_unchecked(round, verdict) {
    lines.push("not checked for overshoots, as its well-stirred color can't be estimated")
  }

  if verdict.repair is some(repair) {
    for undo in repair.undos {
      added = "the {grams_text(undo.push.grams)} of {undo.push.colorant}"
      lines.push("UNDO: {added} only worked against round {undo.overshoot_round + 1}'s overshoot")
    }
  }

  for overshoot in verdict.overshoots { lines.push(overshoot_line(overshoot)) }
  unknown = unjudged_colorants(round, learned)
  if not unknown.is_empty() {
    lines.push("not judged, for lack of a known effect: {unknown.join(", ")}")
  }

  lines
}

fn overshoot_line(overshoot: Overshoot) -> Text {
  push = overshoot.push
  excess = overshoot.fraction * F64(push.grams.units) / 1000.0
  amount = if overshoot.fraction > 0.99 {
    "all"
  } else {
    "about {number_text(excess, if excess < 10.0 { 2 } else { 0 })} g"
  }

  "OVERSHOOT: {amount} of the {grams_text(push.grams)} of {push.colorant} was too much"
}

fn ending(batch: Batch, history: [Round]) -> Text {
  shade = match history.last()?.trusted_color() {
    none => "with no trusted reading of its final color"
    some(color) if batch.ticket.allows(batch.ticket.miss(color)) => "within tolerance"
    some(_) => "out of tolerance"
  }

  unloaded = batch.unloaded else return "Still in the mixer, {shade}"
  "Unloaded {time_text(batch, unloaded)} after {duration_text(unloaded - batch.loaded)}, {shade}"
}
