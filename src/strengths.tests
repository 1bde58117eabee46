import ./batches { Addition }
import ./color { Color }
import ./fixtures { add, batch_of, lab, palette }

fn lesson(additions: [Addition], change: Color) -> Lesson {
  Lesson { additions, paint: 100, change }
}

// 100 g of black is expected to take 1 from the lightness.
fn darkened(grams: Int, drop: F64) -> Lesson {
  lesson([add(1, "black", grams)], lab(-drop, 0.0, 0.0))
}

fn strength_of(taught: [Lesson]) -> Text {
  find(batch_of([], []).ticket, taught, palette()).map(strength => strength.to_fixed(3)) else "none"
}

test "a strength is used from 1.1 up" {
  expect strength_of([darkened(100, 2.0)]) == "2.000"
  expect strength_of([darkened(100, each(1.1, 51.1 - 50.0, 61.3 - 60.2))]) == "1.100"
  expect strength_of([darkened(100, each(1.099, 1.0, 0.5, 0.0, -2.0))]) == "none"
}

test "the strength is fitted by least squares, so a larger lesson counts for more" {
  expect strength_of([darkened(100, 1.0), darkened(300, 6.0)]) == "1.900"
}

test "a lesson's colorants add up, and a change in another direction doesn't count" {
  shots = [add(1, "black", 50), add(2, "red", 100), add(3, "black", 50)]
  expect strength_of([lesson(shots, lab(-1.0, 2.0, 9.0))]) == "1.500"
}

test "a lesson is left out if a colorant is unknown, or nothing was expected of it" {
  shots: List<List<Addition>> = [
    [add(1, "black", 100), add(2, "pink", 1)],
    [],
    [add(1, "black", 100), add(2, "white", 100)],
    [add(1, "navy", 35), add(2, "white", 28), add(3, "yellow", 21)],
  ]

  left_out = lesson(shots[each(0..4)], lab(1.0, 1.0, 1.0).times(each(-9.0, 9.0)))
  expect strength_of([]) == "none" and strength_of([left_out]) == "none"
  expect strength_of([left_out, darkened(100, 2.0)]) == "2.000"
}
