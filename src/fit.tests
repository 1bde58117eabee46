import ./fixtures { lab }

const truth = [lab(-4.0, 0.5, -1.0), lab(1.0, 6.0, 2.0), lab(0.5, -1.0, 7.0)]

// Solves the equations that these amounts give when there's no noise.
fn solve_exact(rows: [[F64; 3]]) -> Solution {
  var equations = List<Equation>()
  for row in rows {
    var terms = List<Term>(), change = no_change
    for unknown, amount in row {
      terms.push(Term { unknown, amount })
      change = change.plus(truth[unknown].times(amount))
    }

    equations.push(Equation { terms, change })
  }

  solve(3, equations)
}

fn known(rows: [[F64; 3]]) -> List<Bool> {
  solve_exact(rows).estimates.map(estimate => estimate is not none)
}

test "unknowns that always come in the same proportion have no estimate" {
  expect known([[1.0, 2.0, 0.0], [2.0, 4.0, 1.0], [0.0, 0.0, 3.0]]) == [false, false, true]
  expect known([[1.0, 2.0, 0.0], [2.0, 4.01, 0.0], [0.0, 0.0, 3.0]]) == [false, false, true]
  expect known([[1.0, 2.0, 0.0], [2.0, 1.0, 0.0], [0.0, 0.0, 3.0]]) == [true, true, true]
  expect known([[1.0, 1.0, 1.0]]) == [false, false, false]
}

test "the size of the amounts doesn't matter" {
  expect known([[1.0e-6, 0.0, 0.0], [0.0, 1.0e6, 0.0], [0.0, 0.0, 1.0]]) == [true, true, true]
}

test "equations that disagree give the mean and its standard error" {
  terms: List<Term> = [Term { unknown: 0, amount: 2.0 }]
  solution = solve(1, [2.0, 6.0].map(l => Equation { terms, change: lab(l, 0.0, 0.0) }))
  estimate = solution.estimates[0] else panic("there's an estimate")
  expect estimate.value.l.to_fixed(6) == "2.000000"
  expect estimate.error.map(error => error.to_fixed(6)) == "1.000000"
  expect solution.scatter.map(size => size.to_fixed(3)) == "2.828"
  expect solve(1, [Equation { terms, change: no_change }]).scatter is none
}

// Among these are many sets of equations that leave some unknowns open.
test "without noise, every estimate that's given is right" {
  for code in 0..3.pow(9) {
    rows = List.filled_by(3, row => {
      digits = code / 27.pow(row)
      [F64(digits % 3), F64(digits / 3 % 3), F64(digits / 9 % 3)]
    })

    if not [0, 1, 2].all(unknown => rows.any(row => row[unknown] > 0.0)) { continue }
    for unknown, estimate in solve_exact(rows).estimates {
      if estimate is some(given) { expect given.value.minus(truth[unknown]).length() < 1.0e-9 }
    }
  }
}
