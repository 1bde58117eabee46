import random
import ./fit { Term }
import ./fixtures { lab }

fn equation_of(amounts: [F64], change: Color) -> Equation {
  var terms = List<Term>()
  for unknown, amount in amounts {
    if amount != 0.0 { terms.push(Term { unknown, amount }) }
  }

  Equation { terms, change }
}

// In a chain, each row of amounts leads from one reading to the next.
fn chain(rows: [List<F64>], readings: [Color]) -> List<Equation> {
  List.filled_by(rows.size, i => equation_of(rows[i], readings[i + 1].minus(readings[i])))
}

fn corrections_along(rows: [List<F64>], readings: [Color]) -> List<Correction?> {
  parts = List.filled_by(readings.size, i => {
    [Part { equation: i - 1, sign: 1.0 }, Part { equation: i, sign: -1.0 }].filter(
      own => 0 <= own.equation < rows.size
    )
  })

  best_corrections(rows[0].size, chain(rows, readings), parts)
}

fn shifts(rows: [List<F64>], lightnesses: [F64]) -> List<Text> {
  corrections_along(rows, lightnesses.map(l => lab(l, 0.0, 0.0)))
    .map(found => found.map(best => best.shift.l.to_fixed(2)) else "none")
}

test "a reading has no best correction if an unknown would absorb any" {
  expect shifts([[1.0]], [0.0, 5.0]) == ["none", "none"]
  expect shifts([[1.0, 0.0], [1.0, 0.0], [0.0, 0.7]], [0.0, 5.0, 2.0, 9.0])
    == ["8.00", "-4.00", "8.00", "none"]
}

test "a reading that only a tiny amount contradicts still has a best correction" {
  expect shifts([[10.0], [0.0001]], [0.0, 10.0, 10.0002]) == ["-10.00", "0.00", "-0.00"]
}

fn dot(u: [F64], v: [F64]) -> F64 { List.filled_by(u.size, i => u[i] * v[i]).sum() }

// Takes away a vector's part along each of some unit vectors, and then again for the rounding.
fn without(vector: [F64], basis: [List<F64>]) -> List<F64> {
  var left = copy vector
  for unit in basis + basis {
    along = dot(left, unit)
    for i, cell in unit { left[i] -= along * cell }
  }

  left
}

// A slow model, which fits from scratch by Gram-Schmidt and calls none of the program's fit.
fn least_squared_misses(rows: [List<F64>], readings: [Color]) -> F64 {
  var basis = List<List<F64>>()
  for unknown in 0..rows[0].size {
    left = without(rows.map(row => row[unknown]), basis)
    length = dot(left, left).sqrt()
    if length > 1.0e-9 { basis.push(left.map(cell => cell / length)) }
  }

  changes = chain(rows, readings).map(equation => equation.change)
  [changes.map(each => each.l), changes.map(each => each.a), changes.map(each => each.b)]
    .map(axis => without(axis, basis))
    .sum(misses => dot(misses, misses))
}

fn shifted(readings: [Color], at: Int, shift: Color) -> List<Color> {
  var changed = copy readings
  changed[at] = changed[at].plus(shift)
  changed
}

fn expect_as_refitting(rows: [List<F64>], readings: [Color], margin: F64) {
  total = least_squared_misses(rows, readings)
  for at, found in corrections_along(rows, readings) {
    corrected = shifted(readings, at, found?.shift else no_change)
    least = least_squared_misses(rows, corrected)

    // At the bottom of a parabola, a step either way climbs the same. Only a flat one doesn't
    // climb.
    for step in [lab(10.0, 0.0, 0.0), lab(0.0, 10.0, 0.0), lab(0.0, 0.0, 10.0)] {
      climbs = [step, step.times(-1.0)].map(
        each => least_squared_misses(rows, shifted(corrected, at, each)) - least
      )
      expect (climbs[0] - climbs[1]).abs() < margin
      expect (climbs[0] > 1.0e-8) == (found is not none)
    }

    best = found else continue
    expect (total - least - best.gain).abs() < margin
    scatter = fit.solve(rows[0].size, chain(rows, corrected)).scatter else panic("one is spare")
    expect (scatter.powi(2) - best.scatter.powi(2)).abs() < margin
  }
}

// With so few amounts to choose from, many unknowns are open or have just one equation.
test "each correction is what fitting again would find" (seed: u64) {
  var rng = random.new(seed)
  (unknowns, size) = (1 + rng.below(5), 1 + rng.below(7))
  var rows = List.filled_by(size, _ => {
    List.filled_by(unknowns, _ => [0.0, 0.0, 0.0, 0.3, 0.6][rng.below(5)])
  })

  for unknown in 0..unknowns { rows[rng.below(size)][unknown] = 0.3 }
  if rng.chance(0.3) {
    for edit row in rows { row.push(row[0] * 0.7) }
  }

  readings = List.filled_by(size + 1, _ => lab(rng.float(), rng.float(), rng.float()).times(10.0))
  expect_as_refitting(rows, readings, 1.0e-6)
}

test "a pair whose ratio is fixed but for rounding doesn't invent a best correction, or hide one" {
  rows: List<List<F64>> = [
    [1.0, 0.33333, 1.0],
    [0.5, 0.16667, 4.0],
    [0.0, 0.0, 3.0],
    [0.0, 0.0, 2.0],
  ]
  lightnesses = [58.0, 66.0, 53.0, 50.0, 47.0]
  expect shifts(rows, lightnesses) == ["none", "none", "1.50", "-0.60", "1.00"]
  expect_as_refitting(rows, lightnesses.map(l => lab(l, 0.0, 0.0)), 1.0e-3)
}

fn expect_sharp_correction(seed: u64) {
  var rng = random.new(seed)
  rows: List<List<F64>> = List.filled_by(8, _ => {
    grams = F64(10 * rng.between(1, 30))
    [grams / 100.0, (grams * 1000.0 / 3.0).round() / 100_000.0, rng.float(), rng.float()]
  })

  var readings: List<Color> = [no_change]
  for i, row in rows {
    readings.push(readings[i].plus(lab(20.0 * row.sum(), 0.0, 0.0)))
  }

  best = corrections_along(rows, shifted(readings, 4, lab(2.0, 0.0, 0.0)))[4] else return
  expect (best.shift.l + 2.0).abs() < 0.005
}

test "a pair whose ratio is fixed but for rounding doesn't blur a best correction" (seed: u64) {
  expect_sharp_correction(seed)
}

test "a correction that the quick way would miss by 0.005 is sharp" {
  expect_sharp_correction(18296490089520952743)
}
