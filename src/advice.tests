import ./fixtures { add, batch_of, draw, lab, minute, palette }
import ./log_book { LogBook, example_with, five_known_colorants }
import ./mixes { Shot }

fn step(batch: Batch, has_check: Bool = false, share: Share = 100) -> Step {
  step_for(batch, has_check, palette(), share)
}

fn light(lightness: F64) -> Color { lab(lightness, 0.0, 0.0) }

fn black(shot: Shot) -> Mix { Mix { shots: [shot], miss: light(0.0) } }

test "a batch is sampled first, unless a trusted sample has all that was dispensed" {
  (color, has_check) = (light(each(50.0, 53.0)), each(false, true))
  shots = [add(20, "black", 100)]
  expect step(batch_of([], []), has_check) == :sample(:from(minute(10)))
  expect step(batch_of([], [draw(9, color)]), has_check) == :sample(:from(minute(10)))
  for last in [15, 20, 29] {
    expect step(batch_of(shots, [draw(10, color), draw(last, color)]), has_check)
      == :sample(:from(minute(30)))
  }
}

test "a CHECK holds back both adding and unloading" {
  batch = batch_of([], [draw(10, light(each(50.0, 53.0, 999.0)))])
  expect step(batch, has_check: true, share: each(100, 80)) == :check_reading
}

test "a CHECK of any of its samples holds back a batch's advice, and no other's" {
  var book = LogBook {}
  for suffix in ["", "1", "2", "3"] { book.teach("black", "52,0,0", suffix) }
  book.sample_each([(100, "60,0,0"), (100, "52,0,0")])
  book.add("01:25", "A", "black", 50)
  book.sample("01:50", "01:52", "A", "65,0,0")
  book.add("01:55", "A", "black", 50)
  book.sample("02:20", "02:22", "A", "52,0,0")
  expect book.advice() == [
    "CHECK: batch A's 01:50 sample read (65.00, 0.00, 0.00), but (56.00, 0.00, 0.00) would fit best",
    "A in M1: no advice until its reading is checked",
    "B in M2: add 25 g of black, for a predicted ΔE 0.00",
  ]
}

test "the last sample decides between unloading, adding and neither" {
  (earlier, shots) = (draw(10, light(each(50.0, 60.0))), [add(10, "violet", 100)])
  expect step(batch_of(shots, [earlier, draw(20, light(51.0))])) == :unload(light(1.0))
  expect step(batch_of(shots, [earlier, draw(20, light(53.0))]))
    == :add(black(Shot { colorant: "black", grams: 300 }), none)
  expect step(batch_of(shots, [earlier, draw(20, light(999.0))])) == :out_of_reach
}

fn repeated(before: F64, last: F64) -> Batch {
  batch_of([], [draw(10, light(before)), draw(20, light(last))])
}

test "a repeat decides if it's within the tolerance of the sample before, CHECK or no CHECK" {
  has_check = each(false, true)
  expect step(repeated(52.0, 51.0), has_check) == :unload(light(1.0))
  expect step(repeated(52.0, 53.0), has_check)
    == :add(black(Shot { colorant: "black", grams: 300 }), none)
  expect step(repeated(999.0, 999.0), has_check) == :out_of_reach
  expect step(repeated(50.75, 49.5), has_check) == :sample_again(light(-1.25))
  expect step(repeated(60.0, 999.0), has_check) == :sample_again(light(939.0))
}

test "a repeat sample that's farther than the tolerance from the one before is drawn again" {
  book = example_with([
    ["14:20 74,0,0", "15:00 black,125", "15:20 72.01,-0.02,-0.07", "15:40 70.21,-0.02,-0.07"],
    ["14:20 72,0,0", "15:00 black,125", "15:20 70.01,-0.02,-0.07", "15:40 79.01,-0.02,-0.07"],
    ["14:20 70.2,0,0", "14:40 72,0,0", "15:00 72.1,0,0"],
    ["14:20 71.5,0,0", "14:40 70.5,0,0"],
    ["14:05 75,0,0", "14:40 70.5,0,0"],
  ])

  expect book.advice() == [
    "B in M1: sample again, as its last two samples are ΔE 1.80 apart",
    "C in M2: sample again, as its last two samples are ΔE 9.00 apart",
    "D in M3: add 131.6 g of black, for a predicted ΔE 0.08",
    "E in M4: unload, as it passed at ΔE 0.50",
    "F in M5: unload, as it passed at ΔE 0.50",
  ]
}

test "a strong paint gets its advice once a repeat sample confirms the reading" {
  book = example_with([
    ["14:20 74,0,0", "15:00 black,200", "15:20 67.63,-0.07,-0.22", "15:40 67.6,-0.07,-0.22"],
  ])

  expect book.advice() == [
    "CHECK: batch B's 14:20 sample read (74.00, 0.00, 0.00), but (70.82, -0.03, -0.11) would fit best",
    "CHECK: batch B's 15:20 sample read (67.63, -0.07, -0.22), but (70.81, -0.04, -0.11) would fit best",
    "B in M1: add 860.5 g of white, for a predicted ΔE 0.12 (strength 1.75)",
  ]
}

test "a CHECK holds the advice again once more is added, until another repeat agrees" {
  confirmed: List<Str> = [
    "14:20 74,0,0",
    "15:00 black,200",
    "15:20 67.63,-0.07,-0.22",
    "15:40 67.6,-0.07,-0.22",
  ]

  mended = confirmed + ["16:00 white,860.5", "16:20 70.01,-0.02,-0.12"]
  book = example_with([mended, ["14:20 72,0,0", "14:40 75,0,0", "15:00 black,100"]])
  expect book.advice() == [
    "CHECK: batch B's 14:20 sample read (74.00, 0.00, 0.00), but (70.82, -0.03, -0.11) would fit best",
    "CHECK: batch B's 15:20 sample read (67.63, -0.07, -0.22), but (70.81, -0.04, -0.11) would fit best",
    "B in M1: no advice until its reading is checked",
    "C in M2: sample from 15:15",
  ]

  expect example_with([mended + ["16:40 70.01,-0.02,-0.12"]]).advice().last()
    == "B in M1: unload, as it passed at ΔE 0.12"
}

test "a premature sample or an earlier repeat neither contradicts nor confirms the last sample" {
  color = light(each(50.0, 60.0))
  after_premature = batch_of([], [draw(9, color), draw(20)])
  after_repeat = batch_of([add(20, "violet", 1)], [draw(10, color), draw(20), draw(30)])
  for batch in [after_premature, after_repeat] {
    expect step(batch) == :unload(light(0.0))
    expect step(batch, has_check: true) == :check_reading
  }
}

test "a shot since a repeat has to be sampled first" {
  samples = [draw(10, light(each(50.0, 60.0))), draw(20)]
  expect step(batch_of([add(20, "black", 1)], samples), each(false, true))
    == :sample(:from(minute(30)))
}

test "a batch's strength comes from its lessons, which reach across a premature sample" (
  wild: i16,
) {
  shots = [add(15, "black", 60), add(18, "black", 40)]
  samples = [draw(10, light(55.0)), draw(17, light(F64(wild))), draw(30, light(53.0))]
  expect step(batch_of(shots, samples)) == :add(black(Shot { colorant: "black", grams: 150 }), 2.0)
}

test "any lesson ends the holding back, even an earlier one whose colorants cancel out" {
  shots = [add(15, "black", 10), add(15, "white", 10)]
  samples = [draw(10, light(53.0)), draw(30, light(53.0)), draw(40, light(53.0))]
  expect step(batch_of(shots, samples), share: 80)
    == :add(black(Shot { colorant: "black", grams: 300 }), none)
}

test "a lesson that's too small for a strength still ends the holding back" {
  samples = [draw(10, light(53.05)), draw(30, light(53.0))]
  expect step(batch_of([add(15, "black", 1)], samples), share: 80)
    == :add(black(Shot { colorant: "black", grams: 300 }), none)
}

test "a shot at the very moment of a trusted draw makes a lesson, and an earlier one doesn't" {
  samples = [draw(20, light(53.0)), draw(40, light(53.0))]
  for (at, share) in [(5, 80), (20, 100)] {
    expect step(batch_of([add(at, "black", 10)], samples), share: 80) is :add(mix, _)
      and mix.share == share
  }
}

test "only two trusted samples with an addition between them end the holding back" {
  var book = five_known_colorants()
  for i, batch in ["A", "B", "C", "D", "E"] { book.load_and_start("01:0{i}", batch, "M{i + 1}") }
  book.sample("01:20", "01:25", "A", "56,0.1,0.2")
  book.add("01:30", "A", "black", 45)
  book.sample("01:45", "01:50", "A", "52.4,0.055,0.065")

  // B is tinted before its first sample, C is only sampled again, and D's first is premature.
  book.add("01:05", "B", "black", 50)
  book.sample("01:25", "01:30", "B", "52.4,0.1,0.2")
  book.sample("01:20", "01:25", "C", "52.4,0.1,0.2")
  book.sample("01:40", "01:45", "C", "52.4,0.1,0.2")
  book.sample("01:10", "01:15", "D", "57,0,0")
  book.add("01:20", "D", "black", 50)
  book.sample("01:40", "01:45", "D", "52.4,0.1,0.2")

  book.sample("01:20", "01:25", "E", "54,0,0")
  book.add("01:30", "E", "green", 40)
  book.sample("01:45", "01:50", "E", "52.4,0.1,0.2")
  expect book.advice(share: 90) == [
    "A in M1: add 30 g of black, for a predicted ΔE 0.04",
    "B in M2: add 27.1 g of black, for a predicted ΔE 0.27 (90% of the mix)",
    "C in M3: add 27.1 g of black, for a predicted ΔE 0.27 (90% of the mix)",
    "D in M4: add 27.1 g of black, for a predicted ΔE 0.27 (90% of the mix)",
    "E in M5: add 30.1 g of black, for a predicted ΔE 0.13",
  ]
}
