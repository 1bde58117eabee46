// Learns what each colorant does to the color, for each gram in a kilogram of paint.
import ./batches { Batch, by_colorant }
import ./color { Color }
import ./fit { Equation, Estimate, Term }
import ./rounds { Round }

pub type Knowledge =
  | known(Estimate)
  | unseen     // It was never added between two trusted samples.
  | entangled  // It only came with other colorants, in much the same proportions.
  | too_faint  // What it did is lost in the scatter of the readings.

pub data Effect { knowledge: Knowledge, lessons: Int }

// `colorants` has every colorant that was dispensed, in order of name. `scatter` is how far a
// lesson typically is from what the effects predict.
pub data Effects { colorants: Map<Text, Effect>, scatter: F64? }

// The change between the samples of two rounds, which the additions after the first one caused.
data Lesson { from: Int, to: Int, change: Color }

// An effect whose standard error is above this share of its size isn't used.
const most_relative_error = 0.5

pub fn Effects.of(self, colorant: Str) -> Color? {
  if @colorants.get(colorant)?.knowledge is some(:known(estimate)) { estimate.value } else { none }
}

// A lesson reaches across premature samples, so the additions in their rounds still count.
fn lessons_in(history: [Round]) -> List<Lesson> {
  // A lesson is the difference between two trusted readings.
  claim every lesson in result {
    0 <= lesson.from < lesson.to < history.size
      and history[lesson.from].trusted_color() is some(before)
      and history[lesson.to].trusted_color() is some(after)
      and identical(lesson.change, after.minus(before))
  }

  var lessons = List<Lesson>()
  var latest: (Int, Color)? = none
  for to, round in history {
    invariant if latest is some((at, color)) {
      0 <= at < to and identical(history[at].trusted_color(), some(color))
    }

    after = round.trusted_color() else continue
    if latest is some((from, before)) {
      lessons.push(Lesson { from, to, change: after.minus(before) })
    }

    latest = (to, after)
  }

  lessons
}

pub fn learn(batches: [Batch]) -> Effects {
  var unknowns = Map<Text, Int>(), lesson_counts = Map<Text, Int>()
  var equations = List<Equation>()
  for batch in batches {
    history = rounds.split(batch)
    for lesson in lessons_in(history) {
      additions = history[lesson.from + 1..lesson.to + 1].flat_map(round => round.additions)
      var terms = List<Term>()
      for colorant, grams in by_colorant(additions) {
        if not unknowns.has(colorant) { unknowns[colorant] = unknowns.size }
        terms.push(Term { unknown: unknowns[colorant], amount: batch.ticket.dose(grams) })
        lesson_counts.increment(colorant)
      }

      if not terms.is_empty() { equations.push(Equation { terms, change: lesson.change }) }
    }
  }

  solution = fit.solve(unknowns.size, equations)
  var colorants = Map<Text, Effect>()
  for name in colorant_names(batches) {
    colorants[name] = if unknowns.get(name) is some(unknown) {
      Effect {
        knowledge: knowledge_from(solution.estimates[unknown]),
        lessons: lesson_counts[name],
      }
    } else {
      Effect { knowledge: :unseen, lessons: 0 }
    }
  }

  Effects { colorants, scatter: solution.scatter }
}

fn colorant_names(batches: [Batch]) -> List<Text> {
  var names = Set<Text>()
  for batch in batches {
    for addition in batch.additions { names.add(addition.colorant) }
  }

  names.keys().sorted()
}

fn knowledge_from(fitted: Estimate?) -> Knowledge {
  estimate = fitted else return :entangled
  error = estimate.error else 0.0
  if error >= most_relative_error * estimate.value.length() { :too_faint } else { :known(estimate) }
}
