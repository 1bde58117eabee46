// Puts the advice into words, for `--next`.
import printf
import ./advice { Step }
import ./batches { Batch }
import ./mixes { Share }
import ./wording { check_line, coming_time_text, grams_text, number_text }

pub fn write(batches: [Batch], share: Share = mixes.whole) -> Text {
  given = advice.give(batches, share)
  var text = ""
  for check in given.checks { text.add(check_line(batches[check.batch], check)) }
  for (position, step) in given.steps {
    batch = batches[position]
    line = "{batch.name} in {batch.ticket.mixer}: {step_text(batch, step)}"
    text.add("{printf.replace_control_chars(line)}\n")
  }

  if given.steps.is_empty() { text.add("No batch is in a mixer.\n") }
  text
}

fn step_text(batch: Batch, step: Step) -> Text {
  match step {
    :sample(:from(at)) => "sample from {coming_time_text(batch, at)}"
    :sample(:after_stirring(lacking)) => "start the mixer, stir for {lacking / 1m} min, then sample"
    :sample_again(gap) =>
      "sample again, as its last two samples are ΔE {number_text(gap.length())} apart"
    :check_reading => "no advice until its reading is checked"
    :unload(miss) => "unload, as it passed at ΔE {number_text(miss.length())}"
    :add(mix, strength) => {
      shots = mix.shots.map(shot => "{grams_text(shot.grams)} of {shot.colorant}").join(" + ")
      note = strength.map(factor => " (strength {number_text(factor)})") else ""
      ending = if mix.share == mixes.whole { "" } else { " ({mix.share}% of the mix)" }
      "add {shots}, for a predicted ΔE {number_text(mix.miss.length())}{note}{ending}"
    }
    :out_of_reach => "no advice, as no known mix reaches the target"
  }
}
