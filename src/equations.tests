import ./fixtures { add, lab }

test "a colorant's shots make one dose, and it keeps its number from lesson to lesson" {
  (first, second) = (lab(1.0, 2.0, 3.0), lab(4.0, 5.0, 6.0))
  problem = Problem([
    Lesson {
      additions: [add(1, "red", 30), add(2, "blue", 25), add(3, "red", 20)],
      paint: 100,
      change: first,
    },
    Lesson { additions: [add(1, "blue", 5)], paint: 2.5, change: second },
  ])

  expect problem.unknowns == Map.of_pairs([("red", 0), ("blue", 1)])
  expect problem.lesson_counts == Map.of_pairs([("red", 1), ("blue", 2)])
  expect problem.equations == [
    Equation {
      terms: [Term { unknown: 0, amount: 0.5 }, Term { unknown: 1, amount: 0.25 }],
      change: first,
    },
    Equation { terms: [Term { unknown: 1, amount: 2.0 }], change: second },
  ]
}
