// Puts the report together: the colorants' effects, and then each batch's story.
import unicode
import ./batches { Batch }
import ./effects { Effect, Effects }
import ./story
import ./wording { number_text }

pub fn write(batches: [Batch], learned: Effects) -> Text {
  var sections: List<Text> = [effects_section(learned)]
  for batch in batches { sections.push(story.tell(batch, learned)) }
  sections.join("\n")
}

fn effects_section(learned: Effects) -> Text {
  if learned.colorants.is_empty() { return "No colorant was dispensed.\n" }
  var rows: List<List<Text>> = [["colorant", "lessons", "ΔL", "Δa", "Δb", "error"]]
  for name, effect in learned.colorants {
    rows.push([name, "{effect.lessons}"] + effect_cells(effect))
  }

  var text = "Effect of 1 g of colorant in each kg of paint\n"
  text.add(unicode.format_table(rows, [:left, :right, :right, :right, :right, :left]))
  if learned.scatter is some(scatter) {
    text.add("A lesson is typically ΔE {number_text(scatter)} from what these effects predict.\n")
  }

  text
}

fn effect_cells(effect: Effect) -> List<Text> {
  match effect.knowledge {
    :known(estimate) => [
      number_text(estimate.value.l, 3),
      number_text(estimate.value.a, 3),
      number_text(estimate.value.b, 3),
      estimate.error.map(error => "±{number_text(error, 3)}") else "too few lessons to say",
    ]
    :unseen => unknown_cells("never added between two trusted samples")
    :entangled => unknown_cells("can't be told apart from colorants added with it")
    :too_faint => unknown_cells("lost in the scatter of the readings")
  }
}

fn unknown_cells(reason: Str) -> List<Text> { ["?", "?", "?", reason] }
