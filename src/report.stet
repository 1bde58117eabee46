// Puts the report together: the colorants' effects, each batch's story, and the totals.
import unicode
import ./batches { Batch }
import ./effects { Effect, Effects }
import ./losses { Cause }
import ./review { Review }
import ./story
import ./wording { grams_text, hours_text, number_text }

pub fn write(batches: [Batch], learned: Effects) -> Text {
  var sections: List<Text> = [effects_section(learned)]
  reviews = batches.map(batch => Review(batch, learned))
  for review in reviews { sections.push(story.tell(review, learned)) }
  if not reviews.is_empty() { sections.push(summary_section(reviews)) }
  sections.join("\n")
}

fn effects_section(learned: Effects) -> Text {
  if learned.colorants.is_empty() { return "No colorant was dispensed.\n" }
  var rows: List<List<Text>> = [["colorant", "lessons", "ΔL", "Δa", "Δb", "error"]]
  for name, effect in learned.colorants {
    rows.push([name, "{effect.lessons}"] + effect_cells(effect))
  }

  var text = "Effect of 1 g of colorant in each kg of paint\n"
  text.add(unicode.format_table(rows, [:left, :right, :right, :right, :right, :left]))
  if learned.scatter is some(scatter) {
    text.add("A lesson is typically ΔE {number_text(scatter)} from what these effects predict.\n")
  }

  text
}

fn effect_cells(effect: Effect) -> List<Text> {
  match effect.knowledge {
    :known(estimate) => [
      number_text(estimate.value.l, 3),
      number_text(estimate.value.a, 3),
      number_text(estimate.value.b, 3),
      estimate.error.map(error => "±{number_text(error, 3)}") else "too few lessons to say",
    ]
    :unseen => unknown_cells("never added between two trusted samples")
    :entangled => unknown_cells("can't be told apart from colorants added with it")
    :too_faint => unknown_cells("lost in the scatter of the readings")
  }
}

fn unknown_cells(reason: Str) -> List<Text> { ["?", "?", "?", reason] }

fn summary_section(reviews: [Review]) -> Text {
  var rows: List<List<Text>> = [
    ["batch", "colorant", "rounds", "premature", "overshot", "undoing", "avoidable", "hours lost"],
  ]

  for review in reviews { rows.push(summary_row(review)) }

  var text = "Summary\n"
  text.add(unicode.format_table(rows, [
    :left,
    :right,
    :right,
    :right,
    :right,
    :right,
    :right,
    :right,
  ]))
  text.add("{hours_text(reviews.sum(review => review.time_lost()))} h lost to avoidable rounds\n")
  for cause in Cause.all {
    lost = reviews.sum(review => review.time_lost_to(cause))
    if lost > 0s { text.add("  {hours_text(lost)} h {cause.label}\n") }
  }

  text
}

fn summary_row(review: Review) -> List<Text> {
  counts = [
    review.rounds.size,
    review.rounds.count(round => round.is_premature()),
    review.verdicts.count(verdict => not verdict.overshoots.is_empty()),
    review.verdicts.count(verdict => verdict.repair is some(repair) and repair.undoing.size > 0),
    review.losses.count(loss => loss is not none),
  ]

  grams = review.rounds.sum(round => round.additions.sum(addition => addition.grams))
  var row: List<Text> = [review.batch.name, grams_text(grams)]
  for count in counts { row.push("{count}") }
  row.push(hours_text(review.time_lost()))
  row
}
