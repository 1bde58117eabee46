// Works out how much better the fit would be if one reading were different, without fitting again.
//
// Shifting a reading adds the shift to one equation's change and takes it from another's. The
// unknowns would absorb part of that, and the rest would go into the misses. So the sum of squared
// misses would grow by
//   2 × slope · shift + curvature × |shift|²
// which is least when the shift is -slope / curvature.
import ./color { Color, no_change }
import ./fit { Equation, Reduced }

// `sign` is 1 if the equation's change ends at the reading, and -1 if it starts from it.
pub data Part { equation: Int, sign: F64 }

// Adding `shift` to the reading lowers the sum of squared misses by `gain`, which is the most that
// any shift does. The fit's scatter would then be `scatter`.
pub data Correction { shift: Color, gain: F64, scatter: F64 }

data Parabola { slope: Color, curvature: F64 }

// A curvature below this is rounding error. The unknowns absorb any shift, so none is the best.
const least_curvature = 1.0e-14

// Beyond either limit, rounding may spoil what `quick_parabola` gives. The careful way visits every
// equation, but in a long log only a few readings for each unknown can be beyond them.
const least_quick_curvature = 0.1
const most_quick_error = 1.0e-7

// Returns each reading's best correction, or none if it has no single best.
pub fn best_corrections(
  unknowns: Size,
  equations: [Equation],
  readings: [List<Part>],
) -> List<Correction?> {
  fitted = fit.reduce(unknowns, equations)
  total = fitted.misses.sum(miss => miss.dot(miss))
  readings.map(parts => parabola_of(parts, equations, fitted).map(parabola => {
    gain = parabola.slope.dot(parabola.slope) / parabola.curvature
    Correction {
      shift: parabola.slope.times(-1.0 / parabola.curvature),
      gain,
      // If the correction leaves no miss at all, rounding can put its gain just above the total.
      scatter: (max(total - gain, 0.0) / F64(fitted.spare)).sqrt(),
    }
  }))
}

fn parabola_of(parts: [Part], equations: [Equation], fitted: Reduced) -> Parabola? {
  if fitted.spare <= 0 { return none }
  quick = quick_parabola(parts, equations, fitted)
  if parts.all(own => rounding_error(equations[own.equation], fitted) <= most_quick_error) {
    if quick.curvature >= least_quick_curvature { return quick }
    if quick.curvature.abs() < least_curvature { return none }
  }

  careful_parabola(parts, equations, fitted)
}

// Says roughly how far off an equation's `influence` may be. That's up to 0.0001 if two unknowns'
// amounts nearly follow each other.
fn rounding_error(equation: Equation, fitted: Reduced) -> F64 {
  F64.epsilon()
    * equation.terms.sum(term => term.amount.powi(2) * fitted.inverse[term.unknown][term.unknown])
}

// Looks only at the reading's own equations, and subtracts what the unknowns absorb.
fn quick_parabola(parts: [Part], equations: [Equation], fitted: Reduced) -> Parabola {
  var slope = no_change, curvature = 0.0
  for own in parts {
    slope = slope.plus(fitted.misses[own.equation].times(own.sign))
    curvature += 1.0
    for other in parts {
      absorbed = influence(equations[own.equation], equations[other.equation], fitted)
      curvature -= own.sign * other.sign * absorbed
    }
  }

  Parabola { slope, curvature }
}

// Returns how far the fit's prediction for one equation moves, if another's change grows by 1.
fn influence(equation: Equation, other: Equation, fitted: Reduced) -> F64 {
  equation.terms.sum(term => {
    row = fitted.inverse[term.unknown]
    term.amount * other.terms.sum(each => row[each.unknown] * each.amount)
  })
}

// Finds what a shift of 1 would add to every equation's miss. Each pass mends the last's rounding.
fn careful_parabola(parts: [Part], equations: [Equation], fitted: Reduced) -> Parabola? {
  var added = List.filled(equations.size, 0.0), curvature = 0.0
  for own in parts { added[own.equation] = own.sign }
  for _ in 0..3 {
    remove_absorbed(edit added, equations, fitted)
    curvature = added.sum(each => each * each)
    if curvature < least_curvature { return none }
  }

  var slope = no_change
  for i, miss in fitted.misses { slope = slope.plus(miss.times(added[i])) }
  Parabola { slope, curvature }
}

// Fits the unknowns to `changes`, which has a number for each equation, and leaves just the misses.
fn remove_absorbed(edit changes: List<F64>, equations: [Equation], fitted: Reduced) {
  var right = List.filled(fitted.inverse.size, 0.0)
  for i, equation in equations {
    for term in equation.terms { right[term.unknown] += term.amount * changes[i] }
  }

  var values = List.filled(right.size, 0.0)
  for k, weight in right {
    if weight == 0.0 { continue }
    for j, cell in fitted.inverse[k] { values[j] += weight * cell }
  }

  for i, equation in equations {
    changes[i] -= equation.terms.sum(term => term.amount * values[term.unknown])
  }
}
