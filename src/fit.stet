// Least squares that also says which unknowns the data can't determine. It uses the sweep operator
// on the normal equations, which gives the answers and their variances in one pass.
import ./color { Color, no_change }

// The sum of `amount` times each unknown should be `change`. An unknown has at most one term.
pub data Equation { terms: List<Term>, change: Color }
pub data Term { unknown: Int, amount: F64 } where amount != 0.0

// `error` is the standard error, as a length. It's none if no equation was left over to check by.
pub data Estimate { value: Color, error: F64? }

// An estimate is none if its unknown can't be told apart from others. `scatter` is how far an
// equation typically misses.
pub data Solution { estimates: List<Estimate?>, scatter: F64? }

// A fit that leaves out each unknown whose amounts are a combination of others'. That changes no
// miss, and keeps huge numbers out of `inverse`, which inverts the normal equations of the rest.
// `spare` is how many more equations there are than unknowns that were kept.
pub data Reduced { misses: List<Color>, inverse: List<List<F64>>, spare: Int }

// A pivot below this is rounding error, and its column is a combination of earlier ones. Sweeping
// with this in its place gives every unknown in the combination a huge variance. Each equation
// that's added up brings a little more error.
fn least_pivot(equation_count: Int) -> F64 { 1.0e-12 + 4.0 * F64(equation_count) * F64.epsilon() }

// An unknown whose amounts nearly follow others' has a variance many times what it would have
// alone. Beyond this factor, its estimate is mostly noise.
const most_variance_inflation = 100.0

// Beyond this factor, an unknown is open however the equations are weighted.
const open_variance_inflation = 1.0e9

// The normal equations, scaled so that the matrix starts with ones on its diagonal. `rank` counts
// the swept columns that weren't a combination of earlier ones.
data System { matrix: List<List<F64>>, right: List<Color>, scales: List<F64>, rank: Int = 0 }

// Every unknown has to have a term in some equation.
pub fn solve(unknowns: Size, equations: [Equation]) -> Solution {
  system = solved_system(unknowns, equations)
  values = system.values()
  spare = equations.size - system.rank
  scatter = if spare > 0 {
    some((squared_misses(equations, values) / F64(spare)).sqrt())
  } else {
    none
  }

  evened = solved_system(unknowns, evenly_weighted(equations))
  estimates = List.filled_by(unknowns, k => {
    (inflation, even_inflation) = (system.matrix[k][k], evened.matrix[k][k])
    is_told_apart = min(inflation, even_inflation) <= most_variance_inflation
      and max(inflation, even_inflation) <= open_variance_inflation
    error = scatter.map(size => size * inflation.sqrt() / system.scales[k])
    if is_told_apart { some(Estimate { value: values[k], error }) } else { none }
  })

  Solution { estimates, scatter }
}

pub fn reduce(unknowns: Size, equations: [Equation]) -> Reduced {
  system = solved_system(unknowns, equations, drops_combinations: true)
  values = system.values()
  Reduced {
    misses: equations.map(equation => equation.miss(values)),
    inverse: List.filled_by(unknowns, i => {
      List.filled_by(unknowns, j => system.matrix[i][j] / (system.scales[i] * system.scales[j]))
    }),
    spare: equations.size - system.rank,
  }
}

// Gives each set of unknowns the same weight, shared equally among its equations. Otherwise large
// or frequent equations in one proportion would drown out the few that tell their unknowns apart.
fn evenly_weighted(equations: [Equation]) -> List<Equation> {
  sets = equations.map(equation => equation.terms.map(term => term.unknown).sorted())
  var repeats = Map<List<Int>, Int>()
  for set in sets { repeats.increment(set) }
  List.filled_by(equations.size, i => {
    equation = equations[i]
    square = equation.terms.sum(term => term.amount * term.amount)
    weight = 1.0 / (square * F64(repeats[sets[i]])).sqrt()
    Equation {
      terms: equation.terms.map(term => Term { ..term, amount: term.amount * weight }),
      change: equation.change.times(weight),
    }
  })
}

// Afterward, the diagonal has the factor by which each unknown's variance is inflated.
fn solved_system(
  unknowns: Size,
  equations: [Equation],
  drops_combinations: Bool = false,
) -> System {
  var system = system_of(unknowns, equations)
  least = least_pivot(equations.size)

  // The smallest pivots come last, as they magnify the rounding errors in all that follow them.
  var waiting = List.filled_by(unknowns, k => k)
  while waiting.find_max_by(k => system.matrix[k][k]) is some(at) {
    k = waiting.remove(at)
    if drops_combinations and system.matrix[k][k] <= least {
      system.leave_out(k)
    } else {
      system.sweep(k, least)
    }
  }

  system
}

fn system_of(unknowns: Size, equations: [Equation]) -> System {
  var squares = List.filled(unknowns, 0.0)
  for equation in equations {
    for term in equation.terms { squares[term.unknown] += term.amount * term.amount }
  }

  scales = squares.map(square => square.sqrt())
  var matrix = List.filled(unknowns, List.filled(unknowns, 0.0))
  var right = List.filled(unknowns, no_change)
  for equation in equations {
    for term in equation.terms {
      weight = term.amount / scales[term.unknown]
      right[term.unknown] = right[term.unknown].plus(equation.change.times(weight))
      for other in equation.terms {
        matrix[term.unknown][other.unknown] += weight * other.amount / scales[other.unknown]
      }
    }
  }

  System { matrix, right, scales }
}

// Solves for unknown k, and leaves the matrix's inverse in the rows and columns swept so far.
fn System.sweep(edit self, k: Int, least: F64) {
  pivot = max(@matrix[k][k], least)
  if pivot > least { @rank += 1 }
  @matrix[k][k] = 1.0
  pivot_row = @matrix[k].map(cell => cell / pivot)
  @matrix[k] = pivot_row
  @right[k] = @right[k].times(1.0 / pivot)
  for i in 0..@matrix.size {
    if i == k { continue }
    edit row = @matrix[i]
    factor = replace(edit row[k], 0.0)
    for j, cell in pivot_row { row[j] -= factor * cell }
    @right[i] = @right[i].minus(@right[k].times(factor))
  }
}

fn System.leave_out(edit self, k: Int) {
  for edit row in @matrix { row[k] = 0.0 }
  for edit cell in @matrix[k] { cell = 0.0 }
  @right[k] = no_change
}

fn System.values(self) -> List<Color> {
  List.filled_by(@right.size, k => @right[k].times(1.0 / @scales[k]))
}

fn Equation.miss(self, values: [Color]) -> Color {
  var miss = @change
  for term in @terms { miss = miss.minus(values[term.unknown].times(term.amount)) }
  miss
}

fn squared_misses(equations: [Equation], values: [Color]) -> F64 {
  var total = 0.0
  for equation in equations {
    miss = equation.miss(values)
    total += miss.dot(miss)
  }

  total
}
