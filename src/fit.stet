// Least squares that also says which unknowns the data can't determine. It uses the sweep operator
// on the normal equations, which gives the answers and their variances in one pass.
import ./color { Color, no_change }

// The sum of `amount` times each unknown should be `change`. An unknown has at most one term.
pub data Equation { terms: List<Term>, change: Color }
pub data Term { unknown: Int, amount: F64 }

// `error` is the standard error, as a length. It's none if no equation was left over to check by.
pub data Estimate { value: Color, error: F64? }

// An estimate is none if its unknown can't be told apart from others. `scatter` is how far an
// equation typically misses.
pub data Solution { estimates: List<Estimate?>, scatter: F64? }

// A pivot below this is rounding error, and its column is a combination of earlier ones.
const least_pivot = 1.0e-9

// A column that has more than this share in such a combination is entangled with it.
const least_share = 1.0e-6

// An unknown whose amounts nearly follow others' has a variance many times what it would have
// alone. Beyond this factor, its estimate is mostly noise.
const most_variance_inflation = 100.0

// The normal equations, scaled so that the matrix starts with ones on its diagonal.
data System { matrix: List<List<F64>>, right: List<Color>, scales: List<F64> }

// Every unknown has to have a nonzero amount in some equation.
pub fn solve(unknowns: Size, equations: [Equation]) -> Solution {
  var system = system_of(unknowns, equations)
  var swept = List.filled(unknowns, false)
  for k in 0..unknowns {
    if system.matrix[k][k] < least_pivot { continue }
    system.sweep(k)
    swept[k] = true
  }

  values = List.filled_by(unknowns, k => {
    if swept[k] { system.right[k].times(1.0 / system.scales[k]) } else { no_change }
  })

  spare = equations.size - swept.count(each => each)
  scatter = if spare > 0 {
    some((squared_misses(equations, values) / F64(spare)).sqrt())
  } else {
    none
  }

  var estimates = List<Estimate?>()
  for k, row in system.matrix {
    is_entangled =
      not swept[k] or (any j in 0..unknowns { not swept[j] and row[j].abs() > least_share })
    if is_entangled or row[k] > most_variance_inflation {
      estimates.push(none)
    } else {
      error = scatter.map(size => size * row[k].sqrt() / system.scales[k])
      estimates.push(Estimate { value: values[k], error })
    }
  }

  Solution { estimates, scatter }
}

fn system_of(unknowns: Size, equations: [Equation]) -> System {
  var squares = List.filled(unknowns, 0.0)
  for equation in equations {
    for term in equation.terms { squares[term.unknown] += term.amount * term.amount }
  }

  scales = squares.map(square => square.sqrt())
  var matrix = List.filled(unknowns, List.filled(unknowns, 0.0))
  var right = List.filled(unknowns, no_change)
  for equation in equations {
    for term in equation.terms {
      weight = term.amount / scales[term.unknown]
      right[term.unknown] = right[term.unknown].plus(equation.change.times(weight))
      for other in equation.terms {
        matrix[term.unknown][other.unknown] += weight * other.amount / scales[other.unknown]
      }
    }
  }

  System { matrix, right, scales }
}

// Solves for unknown k, and leaves the matrix's inverse in the rows and columns swept so far.
fn System.sweep(edit self, k: Int) {
  pivot = @matrix[k][k]
  @matrix[k][k] = 1.0
  pivot_row = @matrix[k].map(cell => cell / pivot)
  @matrix[k] = pivot_row
  @right[k] = @right[k].times(1.0 / pivot)
  for i in 0..@matrix.size {
    if i == k { continue }
    edit row = @matrix[i]
    factor = replace(edit row[k], 0.0)
    for j, cell in pivot_row { row[j] -= factor * cell }
    @right[i] = @right[i].minus(@right[k].times(factor))
  }
}

fn squared_misses(equations: [Equation], values: [Color]) -> F64 {
  var total = 0.0
  for equation in equations {
    var miss = equation.change
    for term in equation.terms { miss = miss.minus(values[term.unknown].times(term.amount)) }
    total += miss.dot(miss)
  }

  total
}
