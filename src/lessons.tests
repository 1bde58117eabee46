import ./fixtures { add, batch_of, draw, lab }

test "lessons run from each trusted sample to the next, and a shot at a draw goes in the later one" {
  shots = [
    add(0, "blue", 1),
    add(10, "red", 2),
    add(16, "red", 3),
    add(30, "black", 4),
    add(40, "red", 5),
  ]
  samples = [
    draw(10),
    draw(15, lab(99.0, 0.0, 0.0)),
    draw(30, lab(49.0, 2.0, 0.0)),
    draw(40, lab(46.0, 2.0, 1.0)),
    draw(41),
  ]

  expect find(batch_of(shots, samples)) == [
    Lesson { additions: shots[1..3], paint: 100, change: lab(-1.0, 2.0, 0.0) },
    Lesson { additions: shots[3..4], paint: 100, change: lab(-3.0, 0.0, 1.0) },
  ]
}

test "a sample of the same paint again is a repeat, and teaches nothing" {
  shots = [add(20, "red", 2)]
  batch = batch_of(shots, [draw(10), draw(20, lab(50.5, 0.0, 0.0)), draw(40), draw(50)])
  lesson = Lesson { additions: shots, paint: 100, change: lab(-0.5, 0.0, 0.0) }
  expect find_intervals(batch)
    == [:repeat(lab(0.5, 0.0, 0.0)), :lesson(lesson), :repeat(lab(0.0, 0.0, 0.0))]
  expect find(batch) == [lesson]
}
