import random
import ./fixtures { lab }

const truth = [lab(-4.0, 0.5, -1.0), lab(1.0, 6.0, 2.0), lab(0.5, -1.0, 7.0)]

// Solves the equations that these amounts give when there's no noise.
fn solve_exact(rows: [[F64; 3]]) -> Solution {
  var equations = List<Equation>()
  for row in rows {
    var terms = List<Term>(), change = no_change
    for unknown, amount in row {
      if amount == 0.0 { continue }
      terms.push(Term { unknown, amount })
      change = change.plus(truth[unknown].times(amount))
    }

    equations.push(Equation { terms, change })
  }

  solve(3, equations)
}

fn known(rows: [[F64; 3]]) -> List<Bool> {
  solve_exact(rows).estimates.map(estimate => estimate is not none)
}

test "unknowns that always come in the same proportion have no estimate" {
  expect known([[1.0, 2.0, 0.0], [2.0, 4.0, 1.0], [0.0, 0.0, 3.0]]) == [false, false, true]
  expect known([[1.0, 2.0, 0.0], [2.0, 4.01, 0.0], [0.0, 0.0, 3.0]]) == [false, false, true]
  expect known([[1.0, 2.0, 0.0], [2.0, 1.0, 0.0], [0.0, 0.0, 3.0]]) == [true, true, true]
  expect known([[1.0, 1.0, 1.0]]) == [false, false, false]
}

test "the size of the amounts doesn't matter" {
  expect known([[1.0e-6, 0.0, 0.0], [0.0, 1.0e6, 0.0], [0.0, 0.0, 1.0]]) == [true, true, true]
}

// In the recipe, the first two unknowns keep their ratio, but for rounding or a little jitter.
test "an unknown that comes alone is always estimated, and a pair that never parts never is" (
  seed: u64,
) {
  var rng = random.new(seed), rows = List<[F64; 3]>()
  (ratio, size) = (0.2 + rng.float(), [1.0, 10.0, 50.0][rng.below(3)])
  jitter = [0.0, 1.0e-6, 1.0e-5, 1.0e-4, 1.0e-2][rng.below(5)]
  for _ in 0..[1, 4, 300][rng.below(3)] {
    amount = size * (1.0 + rng.float())
    rows.push([amount, amount * ratio * (1.0 + jitter * rng.float()), size * (0.1 + rng.float())])
  }

  is_alone = [rng.chance(0.3), rng.chance(0.3), true]
  for unknown in 0..3 {
    var row = [0.0, 0.0, 0.0]
    row[unknown] = 1.0 + rng.float()
    if is_alone[unknown] { rows.push(row) }
  }

  is_parted = is_alone[0] or is_alone[1]
  expect known(rows) == [is_parted, is_parted, true]
  for unknown, estimate in solve_exact(rows).estimates {
    if estimate is some(given) { expect given.value.minus(truth[unknown]).length() < 1.0e-3 }
  }
}

test "a nearly fixed ratio doesn't spoil an estimate when other unknowns are open too" {
  rows: List<List<(Int, F64)>> = [
    [(0, 1.40206), (1, 1.98207), (2, 0.2069)],
    [(0, 1.65117), (1, 2.33423)],
    [(0, 0.01536), (1, 0.02171), (3, 3.13369), (4, 3.42282)],
  ]

  equations = rows.map(row => Equation {
    terms: row.map(((unknown, amount)) => Term { unknown, amount }),
    change: lab(row.sum(((unknown, amount)) => F64(unknown) * amount), 0.0, 0.0),
  })

  expect solve(5, equations).estimates.map(each => each.map(given => given.value.l.to_fixed(3)))
    == [none, none, "2.000", none, none]
}

test "equations that disagree give the mean and its standard error" {
  terms: List<Term> = [Term { unknown: 0, amount: 2.0 }]
  solution = solve(1, [2.0, 6.0].map(l => Equation { terms, change: lab(l, 0.0, 0.0) }))
  estimate = solution.estimates[0] else panic("there's an estimate")
  expect estimate.value.l.to_fixed(6) == "2.000000"
  expect estimate.error.map(error => error.to_fixed(6)) == "1.000000"
  expect solution.scatter.map(size => size.to_fixed(3)) == "2.828"
  expect solve(1, [Equation { terms, change: no_change }]).scatter is none
}

test "an unknown that comes with an open one is open, however small its equation is" {
  expect known([[1.0e7, 1.0e7, 0.0], [0.0, 1.0, 1.0]]) == [false, false, false]
}

test "an error includes what's unsure of other unknowns, and an open pair counts as one unknown" {
  alone: List<Term> = [Term { unknown: 0, amount: 1.0 }]
  both = alone + [Term { unknown: 1, amount: 1.0 }]
  parted = [(alone, 0.0), (alone, 2.0), (both, 5.0)].map(((terms, l)) => Equation {
    terms,
    change: lab(l, 0.0, 0.0),
  })

  expect solve(2, parted).estimates.map(each => each?.error.map(error => error.to_fixed(3)))
    == ["1.000", "1.732"]

  together = [0.0, 2.0].map(l => Equation { terms: both, change: lab(l, 0.0, 0.0) })
  expect solve(2, together).scatter.map(size => size.to_fixed(3)) == "1.414"
}

// Among these are many sets of equations that leave some unknowns open.
test "without noise, every estimate that's given is right" {
  for code in 0..3.pow(9) {
    rows = List.filled_by(3, row => {
      digits = code / 27.pow(row)
      [F64(digits % 3), F64(digits / 3 % 3), F64(digits / 9 % 3)]
    })

    if not [0, 1, 2].all(unknown => rows.any(row => row[unknown] > 0.0)) { continue }
    for unknown, estimate in solve_exact(rows).estimates {
      if estimate is some(given) { expect given.value.minus(truth[unknown]).length() < 1.0e-9 }
    }
  }
}

fn dot(u: [Int; 3], v: [Int; 3]) -> Int { u[0] * v[0] + u[1] * v[1] + u[2] * v[2] }

fn cross(u: [Int; 3], v: [Int; 3]) -> [Int; 3] {
  [u[1] * v[2] - u[2] * v[1], u[2] * v[0] - u[0] * v[2], u[0] * v[1] - u[1] * v[0]]
}

// An unknown is open if it has a part in some shift of the answers that no equation notices. Such a
// shift is at right angles to two of the rows or axes, so whole numbers find it exactly.
fn is_open(unknown: Int, rows: [[Int; 3]]) -> Bool {
  lines = rows + [[1, 0, 0], [0, 1, 0], [0, 0, 1]]
  lines.any(u => lines.any(v => {
    shift = cross(u, v)
    shift[unknown] != 0 and rows.all(row => dot(row, shift) == 0)
  }))
}

// Says whether the other two columns make an unknown's variance grow more than a hundredfold, when
// each row's weight is one over its divisor.
fn is_inflated(unknown: Int, rows: [[Int; 3]], divisors: [Int]) -> Bool {
  columns = [0, 1, 2].map(step => {
    at = (unknown + step) % 3
    [rows[0][at], rows[1][at], rows[2][at]]
  })

  (own, normal) = (columns[0], cross(columns[1], columns[2]))
  common = divisors[0] * divisors[1] * divisors[2]
  own_square = [0, 1, 2].sum(i => own[i].pow(2) * common / divisors[i])
  normal_square = [0, 1, 2].sum(i => normal[i].pow(2) * divisors[i])
  own_square * normal_square > 100 * common * dot(own, normal).pow(2)
}

fn is_told_apart(unknown: Int, rows: [[Int; 3]]) -> Bool {
  even = rows.map(row => {
    max(dot(row, row), 1) * rows.count(other => [0, 1, 2].all(i => (other[i] > 0) == (row[i] > 0)))
  })

  not is_open(unknown, rows)
    and not (is_inflated(unknown, rows, [1, 1, 1]) and is_inflated(unknown, rows, even))
}

test "an unknown has an estimate just when the equations determine it" {
  for code in 0..3.pow(9) {
    rows = List.filled_by(3, row => {
      digits = code / 27.pow(row)
      [digits % 3, digits / 3 % 3, digits / 9 % 3]
    })

    if not [0, 1, 2].all(unknown => rows.any(row => row[unknown] > 0)) { continue }
    given = known(rows.map(row => [F64(row[0]), F64(row[1]), F64(row[2])]))
    expect (rows, given) == (rows, [0, 1, 2].map(unknown => is_told_apart(unknown, rows)))
  }
}

test "the rounding errors of a very long log don't spoil an estimate" {
  set_time_limit(120s)
  for seed in 0..3 {
    var rng = random.new(seed)
    terms =
      List.filled_by(13, unknown => Term { unknown, amount: F64(rng.between(10, 900)) / 100.0 })
    recipe = Equation { terms, change: lab(9.0, 0.0, 0.0) }
    alone = Equation { terms: [Term { unknown: 0, amount: 2.0 }], change: lab(-2.0, 0.0, 0.0) }
    solution = solve(13, List.filled(200_000, recipe) + [alone])
    given = solution.estimates.filter_map(each => each).map(each => each.value.l.to_fixed(3))
    expect (seed, given, solution.scatter.map(size => size.to_fixed(3)))
      == (seed, ["-1.000"], some("0.000"))
  }
}
