import random
import ./batches { Addition }
import ./color { Color }
import ./fixtures { add, batch_of, lab, palette }
import ./log_book { LogBook, example_with }

fn lesson(additions: [Addition], change: Color) -> Lesson {
  Lesson { additions, paint: 100, change }
}

// 100 g of black is expected to take 1 from the lightness.
fn darkened(grams: Int, drop: F64) -> Lesson {
  lesson([add(1, "black", grams)], lab(-drop, 0.0, 0.0))
}

fn strength_of(taught: [Lesson]) -> Text {
  find(batch_of([], []).ticket, taught, palette()).map(strength => strength.to_fixed(3)) else "none"
}

test "a strength is used from 1.1 up" {
  expect strength_of([darkened(100, 2.0)]) == "2.000"
  expect strength_of([darkened(100, each(1.1, 51.1 - 50.0, 61.3 - 60.2))]) == "1.100"
  expect strength_of([darkened(100, each(1.099, 1.0, 0.5, 0.0, -2.0))]) == "none"
}

test "a strong batch gets less, and a weak one no more" {
  var book = LogBook {}
  for suffix in ["", "1"] { book.teach("black", "52,0,0", suffix) }
  book.sample_each([(100, "54.8,0,0"), (100, "53.6,0,0"), (100, "54.04,0,0")])
  for i, batch in ["A", "B", "C"] {
    book.add("01:3{5 + i}", batch, "black", 10)
    book.sample("01:5{i}", "01:5{5 + i}", batch, "53.2,0,0")
  }

  expect book.advice() == [
    "A in M1: add 20 g of black, for a predicted ΔE 0.00 (strength 1.99)",
    "B in M2: add 39.9 g of black, for a predicted ΔE 0.00",
    "C in M3: add 39.9 g of black, for a predicted ΔE 0.00",
  ]
}

test "the strength is fitted by least squares, so a larger lesson counts for more" {
  expect strength_of([darkened(100, 1.0), darkened(300, 6.0)]) == "1.900"
}

test "a lesson's colorants add up, and a change in another direction doesn't count" {
  shots = [add(1, "black", 50), add(2, "red", 100), add(3, "black", 50)]
  expect strength_of([lesson(shots, lab(-1.0, 2.0, 9.0))]) == "1.500"
}

test "a lesson is left out if a colorant is unknown, or nothing was expected of it" {
  shots: List<List<Addition>> = [
    [add(1, "black", 100), add(2, "pink", 1)],
    [add(1, "black", 100), add(2, "white", 100)],
    [add(1, "navy", 35), add(2, "white", 28), add(3, "yellow", 21)],
  ]

  left_out = lesson(shots[each(0..3)], lab(1.0, 1.0, 1.0).times(each(-9.0, 9.0)))
  expect strength_of([]) == "none" and strength_of([left_out]) == "none"
  expect strength_of([left_out, darkened(100, 2.0)]) == "2.000"
}

test "a lesson has to be expected to move the color by more than half the tolerance" {
  expect strength_of([darkened(50, 1.0)]) == "none"
  expect strength_of([darkened(51, 1.02)]) == "2.000"
  expect strength_of([darkened(50, 9.0), darkened(100, 2.0)]) == "2.000"
}

test "a tiny shot gives no strength" {
  book = example_with([
    ["14:20 74,0,0", "15:00 black,1", "15:20 73.92,0,0"],
    ["14:20 74,0,0", "15:00 black,30", "15:20 73.28,-0.01,-0.02"],
    ["14:20 74,0,0", "15:00 black,33", "15:20 73.21,-0.01,-0.03"],
  ])

  expect book.advice() == [
    "B in M1: add 244.7 g of black, for a predicted ΔE 0.14",
    "C in M2: add 204.7 g of black, for a predicted ΔE 0.14",
    "D in M3: add 133.8 g of black, for a predicted ΔE 0.15 (strength 1.50)",
  ]
}

// 77 was typed for 74, so the batch really needs 125.8 g.
test "a reading with a CHECK still sets the strength once a repeat agrees" {
  book = example_with([
    ["14:20 77,0,0", "15:00 black,125", "15:20 72.01,-0.02,-0.07", "15:40 72.01,-0.02,-0.07"],
  ])

  expect book.advice() == [
    "CHECK: batch B's 14:20 sample read (77.00, 0.00, 0.00), but (74.00, 0.00, 0.00) would fit best",
    "CHECK: batch B's 15:20 sample read (72.01, -0.02, -0.07), but (75.01, -0.02, -0.07) would fit best",
    "B in M1: add 50.3 g of black, for a predicted ΔE 0.14 (strength 2.29)",
  ]
}

// The shots run from far too small to see up to ten times the tolerance, and some nearly cancel.
test "readings that are a tenth of the tolerance off never put the strength out by a fifth" (
  seed: u64,
) {
  var rng = random.new(seed)
  for _ in 0..20 {
    (scale, truth) = ([1, 10, 40][rng.below(3)], 1.0 + 2.0 * rng.float())
    ticket = Ticket { ..batch_of([], []).ticket, tolerance: F64(scale) / 10.0 }
    var taught = List<Lesson>(), is_visible = false
    for _ in 0..rng.between(1, 4) {
      net = rng.between(1, scale * [1, 10, 100][rng.below(3)])
      white: List<Addition> = if rng.chance(0.3) { [add(1, "white", 500)] } else { [] }
      shots = white + [add(1, "black", net + 500 * white.size)]
      noise = (2.0 * rng.float() - 1.0) * ticket.tolerance / 10.0
      taught.push(lesson(shots, lab(noise - truth * F64(net) / 100.0, 0.0, 0.0)))
      if net > 5 * scale { is_visible = true }
    }

    found = find(ticket, taught, palette())
    if found is some(strength) { expect (strength - truth).abs() < 0.2 }

    // A paint that's clearly strong is still found out, by any lesson above half the tolerance.
    if truth > 1.3 { expect (found is not none) == is_visible }
  }
}
