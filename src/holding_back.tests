import ./effects { Effects }
import ./fixtures { batch_of, knowing, lab, palette }
import ./log_book { LogBook, example_with, five_known_colorants }
import ./mix_search

fn held_back_for(miss: Color, share: Share, learned: Effects = palette()) -> Mix {
  ticket = batch_of([], []).ticket
  need = Need { ticket, miss, learned, strength: none }
  mix = mix_search.best(need) else panic("the miss is in reach")
  held_back(mix, share, need)
}

test "a share is taken of each amount, and the color is predicted from what's left" {
  expect held_back_for(lab(-2.0, -3.0, 0.0), 75) == Mix {
    shots: [Shot { colorant: "red", grams: 225 }, Shot { colorant: "white", grams: 150 }],
    miss: lab(-0.5, -0.75, 0.0),
    share: 75,
  }
}

test "a share is rounded to the nearest 0.1 g, and halfway goes up" {
  expect share_of(90.2, 80) == 72.2 and share_of(150.3, 80) == 120.2
  expect share_of(100.3, 50) == 50.2 and share_of(100.1, 50) == 50.1
  expect share_of(0.1, each(50, 99)) == 0.1
  expect share_of(9_223_372_036_854_775.8, 100) == 9_223_372_036_854_775.8
  expect share_of(9_223_372_036_854_775.8, 50) == 4_611_686_018_427_387.9
}

test "a share has to be predicted to pass, as it's rounded" {
  expect held_back_for(lab(5.0, 0.0, 0.0), 80).shots == [Shot { colorant: "black", grams: 400 }]
  expect held_back_for(lab(5.0, 0.0, 0.0), each(50, 79)) == held_back_for(lab(5.0, 0.0, 0.0), 80)

  // Exactly 80% would fail for both, but 400.08 g is rounded up by enough to pass.
  expect held_back_for(lab(5.001, 0.0, 0.0), 80).shots == [Shot { colorant: "black", grams: 400.1 }]
  expect held_back_for(lab(5.004, 0.0, 0.0), 80).shots == [Shot { colorant: "black", grams: 405.3 }]
}

test "a share goes up as far as 99, and then the mix stays whole" {
  expect held_back_for(lab(100.0, 0.0, 0.0), 50).share == 99

  black = knowing([("black", lab(-2.0, 0.0, 0.0))])
  expect held_back_for(lab(101.0, 0.0, 0.0), 50, black)
    == Mix { shots: [Shot { colorant: "black", grams: 5050 }], miss: lab(0.0, 0.0, 0.0) }
}

test "a first correction is held back to its share, unless that's 100" {
  var book = five_known_colorants()
  book.sample_each([(500, "52.4,0.1,0.2"), (500, "53,1.1,3.2"), (800, "52,-1.2,-2")])
  expect book.advice(share: 80) == [
    "A in M1: add 120.2 g of black, for a predicted ΔE 0.50 (80% of the mix)",
    "B in M2: add 72.2 g of black + 311.4 g of blue, for a predicted ΔE 0.91 (80% of the mix)",
    "C in M3: add 111.4 g of black + 139.3 g of red + 276.2 g of yellow, for a predicted ΔE 0.61 (80% of the mix)",
  ]

  expect book.advice(share: 100) == [
    "A in M1: add 150.3 g of black, for a predicted ΔE 0.13",
    "B in M2: add 90.2 g of black + 389.2 g of blue, for a predicted ΔE 0.09",
    "C in M3: add 139.2 g of black + 174.1 g of red + 345.2 g of yellow, for a predicted ΔE 0.00",
  ]
}

test "half of a printed amount rounds up, so it's never 0 g" {
  var book = five_known_colorants()
  book.sample_each([(500, "51.6,0.1,0.2"), (0.5, "51.6,0,0")])
  book.load_and_start("01:02", "C", "M3", tolerance: 1.2)
  book.sample("01:22", "01:32", "C", "48.5,0,-0.1")
  expect book.advice(share: 50) == [
    "A in M1: add 50.2 g of black, for a predicted ΔE 0.82 (50% of the mix)",
    "B in M2: add 0.1 g of black, for a predicted ΔE 0.06 (50% of the mix)",
    "C in M3: add 93.8 g of white, for a predicted ΔE 0.75 (50% of the mix)",
  ]
}

test "a share changes no other step, and nor a strong batch's mix" {
  var book = five_known_colorants()
  for i, batch in ["A", "B", "C", "D"] { book.load_and_start("01:0{i}", batch, "M{i + 1}") }
  book.sample("01:20", "01:25", "A", "55.6,0.1,0.2")
  book.add("01:30", "A", "black", 10)
  book.sample("01:45", "01:50", "A", "54,0.08,0.14")
  book.sample("01:21", "01:30", "B", "50.3,0.2,-0.1")
  book.add("01:10", "C", "black", 20)
  book.sample("01:23", "01:30", "D", "20,0,0")
  book.load_and_start("01:04", "E", "M5", tolerance: 2.0)
  book.sample("01:24", "01:30", "E", "55,0.1,0.2")
  expect book.advice(share: 75) == [
    "A in M1: add 25 g of black, for a predicted ΔE 0.03 (strength 1.98)",
    "B in M2: unload, as it passed at ΔE 0.37",
    "C in M3: sample from 01:20",
    "D in M4: no advice, as no known mix reaches the target",
    "E in M5: add 46.4 g of black, for a predicted ΔE 1.25 (75% of the mix)",
  ]
}

test "a batch gets more than its share if that isn't predicted to pass" {
  var book = LogBook {}
  book.teach("black", "52,0,0")
  book.sample_each([(100, "55,0,0"), (100, "55.2,0,0"), (100, "52,0,0.95"), (100, "52,0,1")])
  expect book.advice(share: 80) == [
    "A in M1: add 50 g of black, for a predicted ΔE 1.00 (80% of the mix)",
    "B in M2: add 52.7 g of black, for a predicted ΔE 0.98 (81% of the mix)",
    "C in M3: add 21.3 g of black, for a predicted ΔE 1.00 (85% of the mix)",
    "D in M4: add 25 g of black, for a predicted ΔE 1.00",
  ]
}

test "a share that wouldn't pass is raised to the least percent that would" {
  book = example_with([
    ["14:20 76,0,0"],
    ["14:20 74,0,0"],
    ["14:20 90,0,0"],
    ["14:20 77,1.5,5"],
    ["14:20 74,-0.95,0"],
  ])

  expect book.advice(share: 80) == [
    "B in M1: add 315.9 g of black, for a predicted ΔE 0.98 (84% of the mix)",
    "C in M2: add 200.6 g of black, for a predicted ΔE 0.81 (80% of the mix)",
    "D in M3: add 1200.1 g of black + 83.3 g of yellow, for a predicted ΔE 0.82 (96% of the mix)",
    "E in M4: add 258.6 g of black + 528 g of blue, for a predicted ΔE 0.92 (90% of the mix)",
    "F in M5: add 238.9 g of black + 25.9 g of yellow, for a predicted ΔE 0.99 (96% of the mix)",
  ]
}

test "a mix that barely passes is held back if a share passes too, and else stays whole" {
  book = example_with([["14:20 70,2,0"], ["14:20 70,1.1,0"], ["14:20 74,-0.944,0"]])
  expect book.advice(share: 80) == [
    "B in M1: add 724.8 g of blue + 2280 g of white + 701.8 g of yellow, for a predicted ΔE 0.40 (80% of the mix)",
    "C in M2: add 66.7 g of blue + 54.4 g of yellow, for a predicted ΔE 1.00 (80% of the mix)",
    "D in M3: add 250 g of black, for a predicted ΔE 1.00",
  ]
}
