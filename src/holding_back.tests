import ./log_book { example_with }

test "a share that wouldn't pass is raised to the least percent that would" {
  book = example_with([
    ["14:20 76,0,0"],
    ["14:20 74,0,0"],
    ["14:20 90,0,0"],
    ["14:20 77,1.5,5"],
    ["14:20 74,-0.95,0"],
  ])

  expect book.advice(share: 80) == [
    "B in M1: add 315.9 g of black, for a predicted ΔE 0.98 (84% of the mix)",
    "C in M2: add 200.6 g of black, for a predicted ΔE 0.81 (80% of the mix)",
    "D in M3: add 1200.1 g of black + 83.3 g of yellow, for a predicted ΔE 0.82 (96% of the mix)",
    "E in M4: add 258.6 g of black + 528 g of blue, for a predicted ΔE 0.92 (90% of the mix)",
    "F in M5: add 238.9 g of black + 25.9 g of yellow, for a predicted ΔE 0.99 (96% of the mix)",
  ]
}
