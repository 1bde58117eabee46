// Turns lessons into the equations that the fit solves.
import ./batches { by_colorant, dose, milligrams_of }
import ./fit { Equation, Term }
import ./lessons { Lesson }

// `unknowns` gives each colorant's number in the equations.
pub type Problem {
  pub readonly unknowns: Map<Text, Int> = Map(),
  pub readonly lesson_counts: Map<Text, Int> = Map(),
  pub readonly equations: List<Equation> = [],
}
  claim is_numbered(@unknowns)

// The colorants are numbered from 0, so no two share a number.
spec fn is_numbered(unknowns: Map<Text, Int>) -> Bool {
  every i, entry in unknowns.entry_list() { entry.value == i }
}

// There's just one term for each of the lesson's colorants, and its amount is all the grams of that
// colorant for each kilogram of paint.
spec fn are_doses(terms: [Term], lesson: Lesson, unknowns: Map<Text, Int>) -> Bool {
  terms.all_distinct(term => term.unknown)
    and lesson.additions.all(
      addition => terms.any(term => unknowns.get(addition.colorant) == term.unknown)
    )
    and terms.all(
      term => lesson.additions.any(addition => is_dose(term, addition.colorant, lesson, unknowns))
    )
}

spec fn is_dose(term: Term, colorant: Str, lesson: Lesson, unknowns: Map<Text, Int>) -> Bool {
  milligrams = milligrams_of(colorant, lesson.additions)
  unknowns.get(colorant) == term.unknown
    and Int.min_value() <= milligrams <= Int.max_value()
    and identical(term.amount, F64(milligrams) / F64(lesson.paint.units))
}

spec fn is_equation_of(equation: Equation, lesson: Lesson, unknowns: Map<Text, Int>) -> Bool {
  identical(equation.change, lesson.change) and are_doses(equation.terms, lesson, unknowns)
}

pub fn Problem.new(taught: [Lesson]) -> Problem {
  // Each lesson gives one equation, with its own change and doses.
  claim result.equations.size == taught.size
  claim every i, equation in result.equations {
    is_equation_of(equation, taught[i], result.unknowns)
  }

  var problem = Problem {}
  for at, lesson in taught {
    invariant problem.equations.size == at
    invariant every i, equation in problem.equations {
      is_equation_of(equation, taught[i], problem.unknowns)
    }

    _ = problem.add(lesson)
  }

  problem
}

// Returns the number of the lesson's equation.
pub fn Problem.add(edit self, lesson: Lesson) -> Int {
  claim result == (old @equations).size and @equations.size == result + 1
  claim is_equation_of(@equations[result], lesson, @unknowns)

  terms = terms_of(lesson, edit @unknowns, edit @lesson_counts)
  @equations.push(Equation { terms, change: lesson.change })
  @equations.size - 1
}

fn terms_of(
  lesson: Lesson,
  edit unknowns: Map<Text, Int>,
  edit lesson_counts: Map<Text, Int>,
) -> List<Term> {
  proved require is_numbered(unknowns)
  claim is_numbered(unknowns) and are_doses(result, lesson, unknowns)
  claim every colorant, unknown in old unknowns { unknowns.get(colorant) == unknown }

  totals = by_colorant(lesson.additions)
  var terms = List<Term>()
  for at, total in totals.entry_list() {
    invariant is_numbered(unknowns) and terms.size == at
    invariant every i, term in terms { is_dose(term, totals.entry_list()[i].key, lesson, unknowns) }

    colorant = total.key
    if not unknowns.has(colorant) { unknowns[colorant] = unknowns.size }
    terms.push(Term { unknown: unknowns[colorant], amount: dose(total.value, lesson.paint) })
    lesson_counts.increment(colorant)
  }

  terms
}
