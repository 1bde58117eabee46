// From the rows of the logs to the printed lines.
import ./log_book { LogBook, five_known_colorants }

test "a batch gets one, two or three colorants, or is unloaded" {
  var book = five_known_colorants()
  book.sample_each([
    (500, "52.4,0.1,0.2"),
    (500, "53,1.1,3.2"),
    (800, "54,-2,-3"),
    (100, "50.3,0.2,-0.1"),
    (100, "46,0,-0.1"),
    (100, "53,0,-0.7"),
  ])

  expect book.advice() == [
    "A in M1: add 150.3 g of black, for a predicted ΔE 0.13",
    "B in M2: add 90.2 g of black + 389.2 g of blue, for a predicted ΔE 0.09",
    "C in M3: add 300.6 g of black + 295.3 g of red + 511.8 g of yellow, for a predicted ΔE 0.00",
    "D in M4: unload, as it passed at ΔE 0.37",
    "E in M5: add 498.8 g of white, for a predicted ΔE 0.15",
    "F in M6: add 36.5 g of black + 20.2 g of yellow, for a predicted ΔE 0.02",
  ]
}

test "a batch with no trusted sample of all its colorant is told when to sample" {
  var book = LogBook {}
  book.load_and_start("00:00", "A", "M1")
  book.add("00:05", "A", "black", 10)

  book.load_and_start("00:01", "B", "M2")
  book.sample("00:21", "00:25", "B", "52,0,0")
  book.add("00:30", "B", "black", 10)
  book.event("00:33", "B", "stop")
  book.sample("00:34", "00:38", "B", "50,0,0")
  book.event("00:45", "B", "start")

  book.load_and_start("00:02", "C", "M3")
  book.sample("00:22", "00:50", "C", "50,0,0")
  book.add("00:30", "C", "black", 10)
  book.event("00:33:30", "C", "stop")

  book.load("00:03", "D", "M4", stir_minutes: 75)

  book.load_and_start("00:04", "E", "M5")
  book.sample("00:24", "00:30", "E", "50,0,0")
  book.add("00:24", "E", "black", 10)
  book.event("01:00", "E", "stop")

  book.load_and_start("23:20", "F", "M6")
  book.add("23:55:15", "F", "black", 10)
  expect book.advice() == [
    "A in M1: sample from 00:15",
    "B in M2: sample from 00:52",
    "C in M3: start the mixer, stir for 7 min, then sample",
    "D in M4: start the mixer, stir for 75 min, then sample",
    "E in M5: sample from 00:34",
    "F in M6: sample from 2027-01-05 00:06",
  ]
}

test "a strong batch gets less, and a weak one no more" {
  var book = LogBook {}
  for suffix in ["", "1"] { book.teach("black", "52,0,0", suffix) }
  book.sample_each([(100, "54.8,0,0"), (100, "53.6,0,0"), (100, "54.04,0,0")])
  for i, batch in ["A", "B", "C"] {
    book.add("01:3{5 + i}", batch, "black", 10)
    book.sample("01:5{i}", "01:5{5 + i}", batch, "53.2,0,0")
  }

  expect book.advice() == [
    "A in M1: add 20 g of black, for a predicted ΔE 0.00 (strength 1.99)",
    "B in M2: add 39.9 g of black, for a predicted ΔE 0.00",
    "C in M3: add 39.9 g of black, for a predicted ΔE 0.00",
  ]
}

test "there's no advice if it would miss, take too much or need an unknown colorant" {
  var book = LogBook {}
  book.teach("black", "52,0,0")
  book.teach("carbon", "52,0,0")
  book.teach("white", "60.2,0,0")
  book.sample_each([
    (100, "52,0,0.8"),
    (100, "52,0,1.2"),
    (100, "31,0,0"),
    (100, "28,0,0"),
    (100, "50,-3,0"),
  ])

  book.add("01:06", "E", "red", 50)
  expect book.advice() == [
    "A in M1: add 25 g of black, for a predicted ΔE 0.80",
    "B in M2: no advice, as no known mix reaches the target",
    "C in M3: add 9500 g of white, for a predicted ΔE 0.00",
    "D in M4: no advice, as no known mix reaches the target",
    "E in M5: no advice, as no known mix reaches the target",
  ]
}

test "a CHECK of any of its samples holds back a batch's advice, and no other's" {
  var book = LogBook {}
  for suffix in ["", "1", "2", "3"] { book.teach("black", "52,0,0", suffix) }
  book.sample_each([(100, "60,0,0"), (100, "52,0,0")])
  book.add("01:25", "A", "black", 50)
  book.sample("01:50", "01:52", "A", "65,0,0")
  book.add("01:55", "A", "black", 50)
  book.sample("02:20", "02:22", "A", "52,0,0")
  expect book.advice() == [
    "CHECK: batch A's 01:50 sample read (65.00, 0.00, 0.00), but (56.00, 0.00, 0.00) would fit best",
    "A in M1: no advice until its reading is checked",
    "B in M2: add 25 g of black, for a predicted ΔE 0.00",
  ]
}

test "a batch whose unloading wasn't logged is gone once its mixer is loaded again" {
  var book = LogBook {}
  book.load_and_start("01:00", "A", "M1")
  book.sample("01:20", "01:30", "A", "53,0,0")
  book.load_and_start("03:20", "B", "M1")
  book.sample("03:40", "03:50", "B", "50.6,0,0.8")
  book.load_and_start("01:01", "C", "M2")
  book.sample("01:21", "01:31", "C", "53,0,0")
  book.load_and_start("05:00", "D", "M2")
  book.event("05:30", "D", "unload")
  expect book.advice() == ["B in M1: unload, as it passed at ΔE 1.00"]
}

test "names, times and the order of the batches are as in the stories" {
  var book = LogBook {}
  book.teach("k\u{1b}", "52,0,0")
  book.sample_each([(100, "52,0,0")])
  book.load_and_start("2027-01-04T06:00:00+05:30", "Z\u{1b}", "M\u{7}")
  expect book.advice() == [
    "Z\u{fffd} in M\u{fffd}: sample from 06:10",
    "A in M1: add 25 g of k\u{fffd}, for a predicted ΔE 0.00",
  ]
}

test "stirring that ends after the year 9999 doesn't get an earlier time" {
  var book = LogBook {}
  book.load_and_start("9999-12-31T23:55:00+01:00", "A", "M1")
  book.load_and_start("9999-12-31T22:55:00-01:00", "B", "M2")
  book.load_and_start("9999-12-31T23:55:00Z", "C", "M3")
  book.load_and_start("9999-12-31T23:49:00Z", "D", "M4")
  expect book.advice() == [
    "A in M1: sample from 10000-01-01 00:05",
    "D in M4: sample from 23:59",
    "B in M2: sample from 9999-12-31 23:05",
    "C in M3: sample from 10000-01-01 00:05",
  ]
}

test "a first correction is held back to its share, unless that's 100" {
  var book = five_known_colorants()
  book.sample_each([(500, "52.4,0.1,0.2"), (500, "53,1.1,3.2"), (800, "52,-1.2,-2")])
  expect book.advice(share: 80) == [
    "A in M1: add 120.2 g of black, for a predicted ΔE 0.50 (80% of the mix)",
    "B in M2: add 72.2 g of black + 311.4 g of blue, for a predicted ΔE 0.91 (80% of the mix)",
    "C in M3: add 111.4 g of black + 139.3 g of red + 276.2 g of yellow, for a predicted ΔE 0.61 (80% of the mix)",
  ]

  expect book.advice(share: 100) == [
    "A in M1: add 150.3 g of black, for a predicted ΔE 0.13",
    "B in M2: add 90.2 g of black + 389.2 g of blue, for a predicted ΔE 0.09",
    "C in M3: add 139.2 g of black + 174.1 g of red + 345.2 g of yellow, for a predicted ΔE 0.00",
  ]
}

test "half of a printed amount rounds up, so it's never 0 g" {
  var book = five_known_colorants()
  book.sample_each([(500, "51.6,0.1,0.2"), (0.5, "51.6,0,0")])
  book.load_and_start("01:02", "C", "M3", tolerance: 1.2)
  book.sample("01:22", "01:32", "C", "48.5,0,-0.1")
  expect book.advice(share: 50) == [
    "A in M1: add 50.2 g of black, for a predicted ΔE 0.82 (50% of the mix)",
    "B in M2: add 0.1 g of black, for a predicted ΔE 0.06 (50% of the mix)",
    "C in M3: add 93.8 g of white, for a predicted ΔE 0.75 (50% of the mix)",
  ]
}

test "only two trusted samples with an addition between them end the holding back" {
  var book = five_known_colorants()
  for i, batch in ["A", "B", "C", "D", "E"] { book.load_and_start("01:0{i}", batch, "M{i + 1}") }
  book.sample("01:20", "01:25", "A", "56,0.1,0.2")
  book.add("01:30", "A", "black", 45)
  book.sample("01:45", "01:50", "A", "52.4,0.055,0.065")

  // B is tinted before its first sample, C is only sampled again, and D's first is premature.
  book.add("01:05", "B", "black", 50)
  book.sample("01:25", "01:30", "B", "52.4,0.1,0.2")
  book.sample("01:20", "01:25", "C", "52.4,0.1,0.2")
  book.sample("01:40", "01:45", "C", "52.4,0.1,0.2")
  book.sample("01:10", "01:15", "D", "57,0,0")
  book.add("01:20", "D", "black", 50)
  book.sample("01:40", "01:45", "D", "52.4,0.1,0.2")

  book.sample("01:20", "01:25", "E", "54,0,0")
  book.add("01:30", "E", "green", 40)
  book.sample("01:45", "01:50", "E", "52.4,0.1,0.2")
  expect book.advice(share: 90) == [
    "A in M1: add 30 g of black, for a predicted ΔE 0.04",
    "B in M2: add 27.1 g of black, for a predicted ΔE 0.27 (90% of the mix)",
    "C in M3: add 27.1 g of black, for a predicted ΔE 0.27 (90% of the mix)",
    "D in M4: add 27.1 g of black, for a predicted ΔE 0.27 (90% of the mix)",
    "E in M5: add 30.1 g of black, for a predicted ΔE 0.13",
  ]
}

test "a share changes no other step, and nor a strong batch's mix" {
  var book = five_known_colorants()
  for i, batch in ["A", "B", "C", "D"] { book.load_and_start("01:0{i}", batch, "M{i + 1}") }
  book.sample("01:20", "01:25", "A", "55.6,0.1,0.2")
  book.add("01:30", "A", "black", 10)
  book.sample("01:45", "01:50", "A", "54,0.08,0.14")
  book.sample("01:21", "01:30", "B", "50.3,0.2,-0.1")
  book.add("01:10", "C", "black", 20)
  book.sample("01:23", "01:30", "D", "20,0,0")
  book.load_and_start("01:04", "E", "M5", tolerance: 2.0)
  book.sample("01:24", "01:30", "E", "55,0.1,0.2")
  expect book.advice(share: 75) == [
    "A in M1: add 25 g of black, for a predicted ΔE 0.03 (strength 1.98)",
    "B in M2: unload, as it passed at ΔE 0.37",
    "C in M3: sample from 01:20",
    "D in M4: no advice, as no known mix reaches the target",
    "E in M5: add 46.4 g of black, for a predicted ΔE 1.25 (75% of the mix)",
  ]
}

test "a batch gets more than its share if that isn't predicted to pass" {
  var book = LogBook {}
  book.teach("black", "52,0,0")
  book.sample_each([(100, "55,0,0"), (100, "55.2,0,0"), (100, "52,0,0.95"), (100, "52,0,1")])
  expect book.advice(share: 80) == [
    "A in M1: add 50 g of black, for a predicted ΔE 1.00 (80% of the mix)",
    "B in M2: add 52.7 g of black, for a predicted ΔE 0.98 (81% of the mix)",
    "C in M3: add 21.3 g of black, for a predicted ΔE 1.00 (85% of the mix)",
    "D in M4: add 25 g of black, for a predicted ΔE 1.00",
  ]
}
