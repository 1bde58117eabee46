// Turns lessons into the equations that the fit solves.
import ./batches { by_colorant, dose, milligrams_of }
import ./fit { Equation, Term }
import ./lessons { Lesson }

// `unknowns` gives each colorant's number in the equations.
pub data Problem {
  unknowns: Map<Text, Int>,
  lesson_counts: Map<Text, Int>,
  equations: List<Equation>,
}

// The colorants are numbered from 0, so no two share a number.
spec fn is_numbered(unknowns: Map<Text, Int>) -> Bool {
  every i, entry in unknowns.entry_list() { entry.value == i }
}

// There's just one term for each of the lesson's colorants, and its amount is all the grams of that
// colorant for each kilogram of paint.
spec fn are_doses(terms: [Term], lesson: Lesson, unknowns: Map<Text, Int>) -> Bool {
  terms.all_distinct(term => term.unknown)
    and lesson.additions.all(
      addition => terms.any(term => unknowns.get(addition.colorant) == term.unknown)
    )
    and terms.all(
      term => lesson.additions.any(addition => is_dose(term, addition.colorant, lesson, unknowns))
    )
}

spec fn is_dose(term: Term, colorant: Str, lesson: Lesson, unknowns: Map<Text, Int>) -> Bool {
  milligrams = milligrams_of(colorant, lesson.additions)
  unknowns.get(colorant) == term.unknown
    and Int.min_value() <= milligrams <= Int.max_value()
    and identical(term.amount, F64(milligrams) / F64(lesson.paint.units))
}

pub fn Problem.new(taught: [Lesson]) -> Problem {
  // Each lesson in which something was added gives one equation, with its own change and doses.
  spec tinted = taught.filter(lesson => not lesson.additions.is_empty())
  claim is_numbered(result.unknowns) and result.equations.size == tinted.size
  claim every i, equation in result.equations {
    identical(equation.change, tinted[i].change)
      and are_doses(equation.terms, tinted[i], result.unknowns)
  }

  var unknowns = Map<Text, Int>(), lesson_counts = Map<Text, Int>()
  var equations = List<Equation>()
  for at, lesson in taught {
    spec done = taught[..at].filter(each => not each.additions.is_empty())

    invariant is_numbered(unknowns) and equations.size == done.size
    invariant every i, equation in equations {
      identical(equation.change, done[i].change) and are_doses(equation.terms, done[i], unknowns)
    }

    if lesson.additions.is_empty() { continue }
    terms = terms_of(lesson, edit unknowns, edit lesson_counts)
    equations.push(Equation { terms, change: lesson.change })
  }

  Problem { unknowns, lesson_counts, equations }
}

fn terms_of(
  lesson: Lesson,
  edit unknowns: Map<Text, Int>,
  edit lesson_counts: Map<Text, Int>,
) -> List<Term> {
  proved require is_numbered(unknowns)
  claim is_numbered(unknowns) and are_doses(result, lesson, unknowns)
  claim every colorant, unknown in old unknowns { unknowns.get(colorant) == unknown }

  totals = by_colorant(lesson.additions)
  var terms = List<Term>()
  for at, total in totals.entry_list() {
    invariant is_numbered(unknowns) and terms.size == at
    invariant every i, term in terms { is_dose(term, totals.entry_list()[i].key, lesson, unknowns) }

    colorant = total.key
    if not unknowns.has(colorant) { unknowns[colorant] = unknowns.size }
    terms.push(Term { unknown: unknowns[colorant], amount: dose(total.value, lesson.paint) })
    lesson_counts.increment(colorant)
  }

  terms
}
