// Learns what each colorant does to the color, for each gram in a kilogram of paint.
import ./batches { Addition, Batch }
import ./color { Color }
import ./equations { Problem }
import ./fit { Estimate }
import ./lessons { Lesson }

pub type Knowledge =
  | known(Estimate)
  | unseen     // It was never added between two trusted samples.
  | entangled  // It only came with other colorants, in much the same proportions.
  | too_faint  // What it did is lost in the scatter of the readings.

pub data Effect { knowledge: Knowledge, lessons: Int }

// `colorants` has every colorant that was dispensed, in order of name. `scatter` is how far a
// lesson typically is from what the effects predict.
pub data Effects { colorants: Map<Text, Effect>, scatter: F64? }

// An effect whose standard error is above this fraction of its size isn't used.
const most_relative_error = 0.5

pub fn Effects.of(self, colorant: Str) -> Color? {
  if @colorants.get(colorant)?.knowledge is some(:known(estimate)) { estimate.value } else { none }
}

pub fn learn(batches: [Batch]) -> Effects {
  // The effects depend on nothing but the batches' lessons and the colorants' names.
  spec taught = batches.flat_map(batch => lessons.taught_by(batch))
  spec dispensed = batches.flat_map(batch => batch.additions)
  claim identical(result, learn_from(taught, colorant_names(dispensed)))

  names = colorant_names(batches.flat_map(batch => batch.additions))
  learn_from(batches.flat_map(batch => lessons.find(batch)), names)
}

// Whatever the premature samples read, and however late any sample was measured, the same is
// learned.
pub proof fn premature_readings_teach_nothing(batches: [Batch], others: [Batch]) {
  require batches.size == others.size
  require every i, batch in batches { lessons.agree_when_stirred(batch, others[i]) }
  claim if learn(batches) returns learned and learn(others) returns other_learned {
    identical(learned, other_learned)
  }

  prove every i, batch in batches {
    identical(lessons.taught_by(batch), lessons.taught_by(others[i]))
  } by {
    lessons.teach_alike(batch, others[i])
  }

  flat_map_same(batches, batch => batch.additions, others, batch => batch.additions)
}

fn learn_from(taught: [Lesson], names: [Text]) -> Effects {
  // An effect that's given is the fit's estimate for that colorant, and not for another.
  spec posed = Problem(taught)
  claim every name, effect in result.colorants {
    if effect.knowledge is :known(estimate) {
      posed.unknowns.get(name) is some(unknown)
        and fit.solve(posed.unknowns.size, posed.equations).estimates.get(unknown) is some(fitted)
        and identical(fitted, some(estimate))
    }
  }

  // No colorant is left out, and one is unseen just when it has no unknown in the equations.
  claim every name in names {
    result.colorants.get(name) is some(effect)
      and (effect.knowledge is :unseen) == not posed.unknowns.has(name)
  }

  problem = Problem(taught)
  solution = fit.solve(problem.unknowns.size, problem.equations)
  var colorants = Map<Text, Effect>()
  for name in names {
    colorants[name] = if problem.unknowns.get(name) is some(unknown) {
      Effect {
        knowledge: knowledge_from(solution.estimates[unknown]),
        lessons: problem.lesson_counts[name],
      }
    } else {
      Effect { knowledge: :unseen, lessons: 0 }
    }
  }

  Effects { colorants, scatter: solution.scatter }
}

fn colorant_names(additions: [Addition]) -> List<Text> {
  Set.of(additions.map(addition => addition.colorant)).keys().sorted()
}

fn knowledge_from(fitted: Estimate?) -> Knowledge {
  estimate = fitted else return :entangled
  error = estimate.error else 0.0
  if error >= most_relative_error * estimate.value.length() { :too_faint } else { :known(estimate) }
}
