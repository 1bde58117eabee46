// From the rows of the logs to the printed lines.
import ./batches { Kilograms }
import ./logs

data Rows { mixer: Text = "", dispenser: Text = "", lab: Text = "" }

// A time such as 10:25 or 10:25:30 is on 4 January 2027.
fn stamp(clock: Str) -> Text {
  if clock.contains("T") { return clock }
  "2027-01-04T{clock}{if clock.size == 5 { ":00" } else { "" }}+00:00"
}

fn Rows.load(
  edit self,
  at: Str,
  batch: Str,
  mixer: Str,
  kg: Kilograms = 100,
  stir_minutes: Int = 10,
  target: Str = "50,0,0",
  tolerance: F64 = 1.0,
) {
  @mixer.add("{stamp(at)},{batch},load,{mixer},{kg},{stir_minutes},{target},{tolerance}\n")
}

fn Rows.event(edit self, at: Str, batch: Str, event: Str) {
  @mixer.add("{stamp(at)},{batch},{event},,,,,,,\n")
}

fn Rows.load_and_start(
  edit self,
  at: Str,
  batch: Str,
  mixer: Str,
  kg: Kilograms = 100,
  tolerance: F64 = 1.0,
) {
  @load(at, batch, mixer, kg, tolerance: tolerance)
  @event(at, batch, "start")
}

fn Rows.add(edit self, at: Str, batch: Str, colorant: Str, grams: Int) {
  @dispenser.add("{stamp(at)},{batch},{colorant},{grams}\n")
}

fn Rows.sample(edit self, drawn: Str, measured: Str, batch: Str, color: Str) {
  @lab.add("{stamp(drawn)},{stamp(measured)},{batch},{color}\n")
}

// A finished batch, in which 1 g of the colorant in each kg takes (60, 0, 0) to this color.
fn Rows.teach(edit self, colorant: Str, color: Str, suffix: Str = "") {
  batch = "T-{colorant}{suffix}"
  @load("00:00", batch, "M{batch}", target: color)
  @event("00:00", batch, "start")
  @sample("00:20", "00:25", batch, "60,0,0")
  @add("00:26", batch, colorant, 100)
  @sample("00:40", "00:45", batch, color)
  @event("00:50", batch, "unload")
}

fn Rows.lines(self, share: Share = 100) -> List<Text> {
  batches = logs.read_batches(
    "time,batch,event,mixer,kg,stir_minutes,target_l,target_a,target_b,tolerance\n{@mixer}",
    "time,batch,colorant,grams\n{@dispenser}",
    "drawn,measured,batch,l,a,b\n{@lab}",
  )

  write(batches, share).lines().map(line => "{line}")
}

// Loads batches A, B and so on a minute apart from 01:00, and samples each 20 minutes later.
fn Rows.sample_each(edit self, batches: [(Kilograms, Str)]) {
  for i, (kg, color) in batches {
    batch = "ABCDEF"[i..i + 1]
    @load_and_start("01:0{i}", batch, "M{i + 1}", kg)
    @sample("01:2{i}", "01:3{i}", batch, color)
  }
}

fn five_known_colorants() -> Rows {
  var rows = Rows {}
  rows.teach("black", "52,-0.1,-0.3")
  rows.teach("white", "60.8,0,0.05")
  rows.teach("red", "58,5,1.5")
  rows.teach("yellow", "59.6,0.3,4")
  rows.teach("blue", "58,-1.5,-4")
  rows
}

test "a batch gets one, two or three colorants, or is unloaded" {
  var rows = five_known_colorants()
  rows.sample_each([
    (500, "52.4,0.1,0.2"),
    (500, "53,1.1,3.2"),
    (800, "54,-2,-3"),
    (100, "50.3,0.2,-0.1"),
    (100, "46,0,-0.1"),
    (100, "53,0,-0.7"),
  ])

  expect rows.lines() == [
    "A in M1: add 150.3 g of black, for a predicted ΔE 0.13",
    "B in M2: add 90.2 g of black + 389.2 g of blue, for a predicted ΔE 0.09",
    "C in M3: add 300.6 g of black + 295.3 g of red + 511.8 g of yellow, for a predicted ΔE 0.00",
    "D in M4: unload, as it passed at ΔE 0.37",
    "E in M5: add 498.8 g of white, for a predicted ΔE 0.15",
    "F in M6: add 36.5 g of black + 20.2 g of yellow, for a predicted ΔE 0.02",
  ]
}

test "a batch with no trusted sample of all its colorant is told when to sample" {
  var rows = Rows {}
  rows.load_and_start("00:00", "A", "M1")
  rows.add("00:05", "A", "black", 10)

  rows.load_and_start("00:01", "B", "M2")
  rows.sample("00:21", "00:25", "B", "52,0,0")
  rows.add("00:30", "B", "black", 10)
  rows.event("00:33", "B", "stop")
  rows.sample("00:34", "00:38", "B", "50,0,0")
  rows.event("00:45", "B", "start")

  rows.load_and_start("00:02", "C", "M3")
  rows.sample("00:22", "00:50", "C", "50,0,0")
  rows.add("00:30", "C", "black", 10)
  rows.event("00:33:30", "C", "stop")

  rows.load("00:03", "D", "M4", stir_minutes: 75)

  rows.load_and_start("00:04", "E", "M5")
  rows.sample("00:24", "00:30", "E", "50,0,0")
  rows.add("00:24", "E", "black", 10)
  rows.event("01:00", "E", "stop")

  rows.load_and_start("23:20", "F", "M6")
  rows.add("23:55:15", "F", "black", 10)
  expect rows.lines() == [
    "A in M1: sample from 00:15",
    "B in M2: sample from 00:52",
    "C in M3: start the mixer, stir for 7 min, then sample",
    "D in M4: start the mixer, stir for 75 min, then sample",
    "E in M5: sample from 00:34",
    "F in M6: sample from 2027-01-05 00:06",
  ]
}

test "a strong batch gets less, and a weak one no more" {
  var rows = Rows {}
  for suffix in ["", "1"] { rows.teach("black", "52,0,0", suffix) }
  rows.sample_each([(100, "54.8,0,0"), (100, "53.6,0,0"), (100, "54.04,0,0")])
  for i, batch in ["A", "B", "C"] {
    rows.add("01:3{5 + i}", batch, "black", 10)
    rows.sample("01:5{i}", "01:5{5 + i}", batch, "53.2,0,0")
  }

  expect rows.lines() == [
    "A in M1: add 20 g of black, for a predicted ΔE 0.00 (strength 1.99)",
    "B in M2: add 39.9 g of black, for a predicted ΔE 0.00",
    "C in M3: add 39.9 g of black, for a predicted ΔE 0.00",
  ]
}

test "there's no advice if it would miss, take too much or need an unknown colorant" {
  var rows = Rows {}
  rows.teach("black", "52,0,0")
  rows.teach("carbon", "52,0,0")
  rows.teach("white", "60.2,0,0")
  rows.sample_each([
    (100, "52,0,0.8"),
    (100, "52,0,1.2"),
    (100, "31,0,0"),
    (100, "28,0,0"),
    (100, "50,-3,0"),
  ])

  rows.add("01:06", "E", "red", 50)
  expect rows.lines() == [
    "A in M1: add 25 g of black, for a predicted ΔE 0.80",
    "B in M2: no advice, as no known mix reaches the target",
    "C in M3: add 9500 g of white, for a predicted ΔE 0.00",
    "D in M4: no advice, as no known mix reaches the target",
    "E in M5: no advice, as no known mix reaches the target",
  ]
}

test "a CHECK of any of its samples holds back a batch's advice, and no other's" {
  var rows = Rows {}
  for suffix in ["", "1", "2", "3"] { rows.teach("black", "52,0,0", suffix) }
  rows.sample_each([(100, "60,0,0"), (100, "52,0,0")])
  rows.add("01:25", "A", "black", 50)
  rows.sample("01:50", "01:52", "A", "65,0,0")
  rows.add("01:55", "A", "black", 50)
  rows.sample("02:20", "02:22", "A", "52,0,0")
  expect rows.lines() == [
    "CHECK: batch A's 01:50 sample read (65.00, 0.00, 0.00), but (56.00, 0.00, 0.00) would fit best",
    "A in M1: no advice until its reading is checked",
    "B in M2: add 25 g of black, for a predicted ΔE 0.00",
  ]
}

test "a batch whose unloading wasn't logged is gone once its mixer is loaded again" {
  var rows = Rows {}
  rows.load_and_start("01:00", "A", "M1")
  rows.sample("01:20", "01:30", "A", "53,0,0")
  rows.load_and_start("03:20", "B", "M1")
  rows.sample("03:40", "03:50", "B", "50.6,0,0.8")
  rows.load_and_start("01:01", "C", "M2")
  rows.sample("01:21", "01:31", "C", "53,0,0")
  rows.load_and_start("05:00", "D", "M2")
  rows.event("05:30", "D", "unload")
  expect rows.lines() == ["B in M1: unload, as it passed at ΔE 1.00"]
}

test "names, times and the order of the batches are as in the stories" {
  var rows = Rows {}
  rows.teach("k\u{1b}", "52,0,0")
  rows.sample_each([(100, "52,0,0")])
  rows.load_and_start("2027-01-04T06:00:00+05:30", "Z\u{1b}", "M\u{7}")
  expect rows.lines() == [
    "Z\u{fffd} in M\u{fffd}: sample from 06:10",
    "A in M1: add 25 g of k\u{fffd}, for a predicted ΔE 0.00",
  ]
}

test "stirring that ends after the year 9999 doesn't get an earlier time" {
  var rows = Rows {}
  rows.load_and_start("9999-12-31T23:55:00+01:00", "A", "M1")
  rows.load_and_start("9999-12-31T22:55:00-01:00", "B", "M2")
  rows.load_and_start("9999-12-31T23:55:00Z", "C", "M3")
  rows.load_and_start("9999-12-31T23:49:00Z", "D", "M4")
  expect rows.lines() == [
    "A in M1: sample from 10000-01-01 00:05",
    "D in M4: sample from 23:59",
    "B in M2: sample from 9999-12-31 23:05",
    "C in M3: sample from 10000-01-01 00:05",
  ]
}

test "a first correction is held back to its share, unless that's 100" {
  var rows = five_known_colorants()
  rows.sample_each([(500, "52.4,0.1,0.2"), (500, "53,1.1,3.2"), (800, "52,-1.2,-2")])
  expect rows.lines(share: 80) == [
    "A in M1: add 120.2 g of black, for a predicted ΔE 0.50 (80% of the mix)",
    "B in M2: add 72.2 g of black + 311.4 g of blue, for a predicted ΔE 0.91 (80% of the mix)",
    "C in M3: add 111.4 g of black + 139.3 g of red + 276.2 g of yellow, for a predicted ΔE 0.61 (80% of the mix)",
  ]

  expect rows.lines(share: 100) == [
    "A in M1: add 150.3 g of black, for a predicted ΔE 0.13",
    "B in M2: add 90.2 g of black + 389.2 g of blue, for a predicted ΔE 0.09",
    "C in M3: add 139.2 g of black + 174.1 g of red + 345.2 g of yellow, for a predicted ΔE 0.00",
  ]
}

test "half of a printed amount rounds up, so it's never 0 g" {
  var rows = five_known_colorants()
  rows.sample_each([(500, "51.6,0.1,0.2"), (0.5, "51.6,0,0")])
  rows.load_and_start("01:02", "C", "M3", tolerance: 1.2)
  rows.sample("01:22", "01:32", "C", "48.5,0,-0.1")
  expect rows.lines(share: 50) == [
    "A in M1: add 50.2 g of black, for a predicted ΔE 0.82 (50% of the mix)",
    "B in M2: add 0.1 g of black, for a predicted ΔE 0.06 (50% of the mix)",
    "C in M3: add 93.8 g of white, for a predicted ΔE 0.75 (50% of the mix)",
  ]
}

test "only two trusted samples with an addition between them end the holding back" {
  var rows = five_known_colorants()
  for i, batch in ["A", "B", "C", "D", "E"] { rows.load_and_start("01:0{i}", batch, "M{i + 1}") }
  rows.sample("01:20", "01:25", "A", "56,0.1,0.2")
  rows.add("01:30", "A", "black", 45)
  rows.sample("01:45", "01:50", "A", "52.4,0.055,0.065")

  // B is tinted before its first sample, C is only sampled again, and D's first is premature.
  rows.add("01:05", "B", "black", 50)
  rows.sample("01:25", "01:30", "B", "52.4,0.1,0.2")
  rows.sample("01:20", "01:25", "C", "52.4,0.1,0.2")
  rows.sample("01:40", "01:45", "C", "52.4,0.1,0.2")
  rows.sample("01:10", "01:15", "D", "57,0,0")
  rows.add("01:20", "D", "black", 50)
  rows.sample("01:40", "01:45", "D", "52.4,0.1,0.2")

  rows.sample("01:20", "01:25", "E", "54,0,0")
  rows.add("01:30", "E", "green", 40)
  rows.sample("01:45", "01:50", "E", "52.4,0.1,0.2")
  expect rows.lines(share: 90) == [
    "A in M1: add 30 g of black, for a predicted ΔE 0.04",
    "B in M2: add 27.1 g of black, for a predicted ΔE 0.27 (90% of the mix)",
    "C in M3: add 27.1 g of black, for a predicted ΔE 0.27 (90% of the mix)",
    "D in M4: add 27.1 g of black, for a predicted ΔE 0.27 (90% of the mix)",
    "E in M5: add 30.1 g of black, for a predicted ΔE 0.13",
  ]
}

test "a share changes no other step, and nor a strong batch's mix" {
  var rows = five_known_colorants()
  for i, batch in ["A", "B", "C", "D"] { rows.load_and_start("01:0{i}", batch, "M{i + 1}") }
  rows.sample("01:20", "01:25", "A", "55.6,0.1,0.2")
  rows.add("01:30", "A", "black", 10)
  rows.sample("01:45", "01:50", "A", "54,0.08,0.14")
  rows.sample("01:21", "01:30", "B", "50.3,0.2,-0.1")
  rows.add("01:10", "C", "black", 20)
  rows.sample("01:23", "01:30", "D", "20,0,0")
  rows.load_and_start("01:04", "E", "M5", tolerance: 2.0)
  rows.sample("01:24", "01:30", "E", "55,0.1,0.2")
  expect rows.lines(share: 75) == [
    "A in M1: add 25 g of black, for a predicted ΔE 0.03 (strength 1.98)",
    "B in M2: unload, as it passed at ΔE 0.37",
    "C in M3: sample from 01:20",
    "D in M4: no advice, as no known mix reaches the target",
    "E in M5: add 46.4 g of black, for a predicted ΔE 1.25 (75% of the mix)",
  ]
}

test "a batch gets more than its share if that isn't predicted to pass" {
  var rows = Rows {}
  rows.teach("black", "52,0,0")
  rows.sample_each([(100, "55,0,0"), (100, "55.2,0,0"), (100, "52,0,0.95"), (100, "52,0,1")])
  expect rows.lines(share: 80) == [
    "A in M1: add 50 g of black, for a predicted ΔE 1.00 (80% of the mix)",
    "B in M2: add 52.7 g of black, for a predicted ΔE 0.98 (81% of the mix)",
    "C in M3: add 21.3 g of black, for a predicted ΔE 1.00 (85% of the mix)",
    "D in M4: add 25 g of black, for a predicted ΔE 1.00",
  ]
}
