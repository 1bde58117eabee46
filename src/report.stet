// Puts the report together: the effects, the readings to check, each batch's story, and the totals.
import unicode
import ./batches { Batch }
import ./checks
import ./effects { Effect, Effects }
import ./losses { Cause }
import ./review { Review, total_lost, total_lost_to }
import ./story
import ./wording { check_line, grams_text, hours_text, number_text }

pub fn write(batches: [Batch], learned: Effects) -> Text {
  // The effects and the totals are the same whichever readings get a CHECK.
  claim result.starts_with(effects_section(learned))
  claim if not batches.is_empty() {
    result.ends_with(totals_text(review_all(batches, learned), learned))
  }

  var text = effects_section(learned)
  for check in checks.find(batches) { text.add(check_line(batches[check.batch], check)) }
  reviews = review_all(batches, learned)
  for review in reviews { text.add("\n{story.tell(review, learned)}") }
  if not reviews.is_empty() {
    text.add("\nSummary\n{summary_table(reviews)}")
    text.add(totals_text(reviews, learned))
  }

  text
}

fn review_all(batches: [Batch], learned: Effects) -> List<Review> {
  // Each batch is reviewed once.
  claim identical(result.map(review => review.batch), batches)

  batches.map(batch => Review(batch, learned))
}

fn effects_section(learned: Effects) -> Text {
  if learned.colorants.is_empty() { return "No colorant was dispensed.\n" }
  var rows: List<List<Text>> = [["colorant", "lessons", "ΔL", "Δa", "Δb", "error"]]
  for name, effect in learned.colorants {
    rows.push([name, "{effect.lessons}"] + effect_cells(effect))
  }

  var text = "Effect of 1 g of colorant in each kg of paint\n"
  text.add(unicode.format_table(rows, [:left, :right, :right, :right, :right, :left]))
  if learned.scatter is some(scatter) {
    text.add("A lesson is typically ΔE {number_text(scatter)} from what these effects predict.\n")
  }

  text
}

fn effect_cells(effect: Effect) -> List<Text> {
  match effect.knowledge {
    :known(estimate) => [
      number_text(estimate.value.l, 3),
      number_text(estimate.value.a, 3),
      number_text(estimate.value.b, 3),
      estimate.error.map(error => "±{number_text(error, 3)}") else "too few lessons to say",
    ]
    :unseen => unknown_cells("never added between two trusted samples")
    :entangled => unknown_cells("can't be told apart from colorants added with it")
    :too_faint => unknown_cells("lost in the scatter of the readings")
  }
}

fn unknown_cells(reason: Str) -> List<Text> { ["?", "?", "?", reason] }

fn summary_table(reviews: [Review]) -> Text {
  var rows: List<List<Text>> = [
    ["batch", "colorant", "rounds", "premature", "overshot", "undoing", "avoidable", "hours lost"],
  ]

  for review in reviews { rows.push(summary_row(review)) }

  unicode.format_table(rows, [:left, :right, :right, :right, :right, :right, :right, :right])
}

fn totals_text(reviews: [Review], learned: Effects) -> Text {
  claim result.starts_with("{hours_text(total_lost(reviews))} h lost to avoidable rounds\n")

  var causes = ""
  for cause in Cause.all {
    lost = total_lost_to(reviews, cause)
    if lost > 0 { causes.add("  {hours_text(lost)} h {cause.label}\n") }
  }

  caveat = unjudged_text(reviews, learned)
  "{hours_text(total_lost(reviews))} h lost to avoidable rounds\n{causes}{caveat}"
}

fn unjudged_text(reviews: [Review], learned: Effects) -> Text {
  count = reviews.sum(review => review.rounds_not_fully_judged(learned))
  if count == 0 { return "" }
  "Rounds not fully judged: {count}, so more hours may have been lost\n"
}

fn summary_row(review: Review) -> List<Text> {
  // The row gives all the grams that went into the batch, and all the time that it lost.
  claim result[1] == grams_text(review.grams())
  claim result.last() == hours_text(review.time_lost().micros())

  counts = [
    review.rounds.size,
    review.rounds.count(round => round.is_premature()),
    review.verdicts.count(verdict => not verdict.overshoots.is_empty()),
    review.verdicts.count(verdict => verdict.repair is some(repair) and repair.undos.size > 0),
    review.losses.count(loss => loss is not none),
  ]

  var row: List<Text> = [review.batch.name, grams_text(review.grams())]
  for count in counts { row.push("{count}") }
  row.push(hours_text(review.time_lost().micros()))
  row
}
