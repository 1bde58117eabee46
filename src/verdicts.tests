import random
import ./batches { Addition, Sample }
import ./fixtures { add, batch_of, draw, lab, palette }
import ./log_book { example_with }

fn judged(additions: [Addition], samples: [Sample]) -> List<Verdict> {
  batch = batch_of(additions, samples)
  judge(batch.ticket, rounds.split(batch), palette())
}

// Gives each round's marks, such as "black 40% over".
fn marks(additions: [Addition], samples: [Sample]) -> List<Text> {
  judged(additions, samples).map(verdict => {
    over =
      verdict.overshoots.map(each => "{each.push.colorant} {(each.fraction * 100.0).round()}% over")
    var undone = List<Text>()
    if verdict.repair is some(repair) {
      undone = repair.undos.map(undo => "{undo.push.colorant} undoes {undo.overshoot_round}")
      if repair.is_whole_round { undone.push("repair") }
    }

    (undone + over).join(", ")
  })
}

test "going past the target is an overshoot, and falling short or passing isn't" {
  black = [add(1, "black", 300), add(2, "black", 200)]
  expect marks(black, [draw(20, lab(48.0, 0.0, 0.0))]) == ["black 40% over"]
  expect marks(black, [draw(20, lab(52.0, 0.0, 0.0))]) == [""]
  expect marks(black, [draw(20, lab(49.0, 0.0, 0.0))]) == [""]
}

test "a miss in another direction isn't blamed on the colorant" {
  black = [add(1, "black", 500)]
  expect marks(black, [draw(20, lab(49.2, -4.0, 0.0))]) == [""]
  expect marks(black, [draw(20, lab(48.0, -4.0, 0.0))]) == ["black 40% over"]
}

test "a small excess counts if it's all that kept the batch from passing" {
  expect marks([add(1, "black", 400)], [draw(20, lab(49.2, -0.8, 0.0))]) == ["black 20% over"]
}

test "an excess has to be above exactly half the tolerance, with no margin" {
  black = [add(1, "black", 400)]
  expect marks(black, [draw(20, lab(49.5, -0.9, 0.0))]) == [""]
  expect marks(black, [draw(20, lab(49.5 - 1.0e-10, -0.9, 0.0))]) == ["black 13% over"]
}

test "a small excess counts if it's much of the miss, though the batch would have failed anyway" {
  additions = [add(1, "black", 300), add(21, "white", 90)]
  samples = [draw(20, lab(49.1, -1.2, 0.0)), draw(40, lab(50.0, -1.2, 0.0))]
  expect marks(additions, samples) == ["black 30% over", "white undoes 0, repair"]
}

test "of two colorants that both darken, the one that explains the miss is blamed" {
  both = [add(1, "black", 500), add(2, "navy", 500)]
  expect marks(both, [draw(20, lab(47.0, 0.0, 0.0))]) == ["black 60% over"]
  expect marks(both, [draw(20, lab(47.6, 0.0, -1.8))]) == ["navy 60% over"]
}

test "no more is too much than was added" {
  expect marks([add(1, "black", 200)], [draw(20, lab(40.0, 0.0, 0.0))]) == ["black 100% over"]
}

test "a colorant whose effect is unknown is never blamed" {
  expect marks([add(1, "violet", 500)], [draw(20, lab(40.0, 0.0, 0.0))]) == [""]
}

test "a premature reading is replaced by an estimate, from either side" (wild: i16) {
  streak = lab(F64(wild), 0.0, 0.0)
  additions = [add(20, "black", 400), add(30, "black", 200)]
  samples = [draw(10, lab(54.0, 0.0, 0.0)), draw(22, streak), draw(50, lab(48.0, 0.0, 0.0))]
  expect marks(additions, samples) == ["", "", "black 100% over"]
  expect judged(additions, samples)[1].miss == lab(0.0, 0.0, 0.0)
  expect judged(additions, samples[1..])[0].miss == lab(0.0, 0.0, 0.0)
  expect judged(additions, samples[1..2]).all(verdict => verdict.miss is none)
}

test "a trusted sample of the same paint overrules the estimate for a premature one" {
  (untinted, streaky) = (draw(10, lab(55.0, 0.0, 0.0)), draw(22, lab(53.0, 0.0, 0.0)))

  // This black is weaker than usual, so 620 g was just right.
  expect marks([add(20, "black", 620)], [untinted, streaky, draw(40)]) == ["", "", ""]

  // This one is stronger, so 500 g was too much.
  shots = [add(20, "black", 500), add(50, "white", 150)]
  expect marks(shots, [untinted, streaky, draw(40, lab(48.5, 0.0, 0.0)), draw(70)])
    == ["", "black 30% over", "", "white undoes 1, repair"]
}

// The black is up to 30% off its usual strength, and each round may or may not add some.
test "a round's color is only in doubt by what separates it from the nearest trusted reading" (
  seed: u64,
) {
  var rng = random.new(seed)
  strength = 0.7 + 0.6 * rng.float()
  var shots = List<Addition>(), samples = List<Sample>(), total = 0
  var totals = List<Int>(), trusted_totals = List<Int>()
  for hour in 0..rng.between(1, 8) {
    if rng.chance(0.7) {
      grams = rng.between(1, 1000)
      shots.push(add(hour * 60, "black", grams))
      total += grams
      for early in 0..rng.between(1, 3) {
        samples.push(draw(hour * 60 + 1 + early, lab(99.0, 0.0, 0.0)))
        totals.push(total)
      }
    }

    if rng.chance(0.4) {
      samples.push(draw(hour * 60 + 30, lab(50.0 - strength * F64(total) / 100.0, 0.0, 0.0)))
      totals.push(total)
      trusted_totals.push(total)
    }
  }

  for i, verdict in judged(shots, samples) {
    expect (verdict.miss is none) == trusted_totals.is_empty()
    miss = verdict.miss else continue
    error = (miss.l + strength * F64(totals[i]) / 100.0).abs()
    for trusted in trusted_totals {
      expect error <= ((strength - 1.0) * F64(totals[i] - trusted) / 100.0).abs() + 1.0e-9
    }
  }
}

test "additions that take an overshoot back only undo it, however many rounds they take" {
  additions = [add(1, "black", 900), add(21, "white", 200), add(41, "white", 200)]
  samples = [draw(20, lab(46.0, 0.0, 0.0)), draw(40, lab(48.0, 0.0, 0.0)), draw(60)]
  expect marks(additions, samples)
    == ["black 44% over", "white undoes 0, repair", "white undoes 0, repair"]
}

test "an undo that goes too far is an overshoot of its own" {
  additions = [add(1, "black", 600), add(21, "white", 500), add(41, "black", 200)]
  samples = [draw(20, lab(47.0, 0.0, 0.0)), draw(40, lab(52.0, 0.0, 0.0)), draw(60)]
  expect marks(additions, samples)
    == ["black 50% over", "white undoes 0, repair, white 40% over", "black undoes 1, repair"]
}

test "taking back mending that went too far is no undo, though its round is still lost" {
  shots = [add(1, "black", 600), add(21, "white", 360), add(41, "black", 60)]
  samples = [
    draw(20, lab(47.0, -4.0, 0.0)),
    draw(40, lab(50.6, -4.0, 0.0)),
    draw(60, lab(50.0, -4.0, 0.0)),
  ]
  expect marks(shots, samples) == ["black 50% over", "white undoes 0, repair", "repair"]
}

// Gives the marks in batch B's story, and its row of the summary.
fn told_marks(rows: List<Str>) -> List<Text> {
  (_, some(story)) = example_with([rows]).report().cut_text("Batch B") else panic("B has a story")
  story.lines()
    .map(line => line.words().list().join(" "))
    .filter(line => ["Round ", "OVER", "UNDO", "AVOID", "B "].any(word => line.starts_with(word)))
}

test "black doesn't undo an overshoot of black, after white that went too far" {
  told = told_marks([
    "14:20 72,0.95,0",
    "15:00 black,250",
    "15:20 68.02,0.9,-0.14",
    "16:00 white,1520",
    "16:20 70.45,0.95,-0.04",
    "17:00 black,28",
    "17:20 70,0.94,-0.06",
  ])

  expect told == [
    "Round 1",
    "Round 2",
    "OVERSHOOT: about 124 g of the 250 g of black was too much",
    "Round 3",
    "UNDO: the 1520 g of white only worked against round 2's overshoot",
    "AVOIDABLE: 1.00 h lost mending an overshoot",
    "Round 4",
    "AVOIDABLE: 1.00 h lost mending an overshoot",
    "B 1798 g 4 0 1 1 2 2.00",
  ]
}

const black_overshoot: List<Str> = ["14:20 72,0,0", "15:00 black,250", "15:20 68.02,-0.05,-0.14"]

test "black doesn't undo an overshoot of black, after unknown colorants" {
  told = told_marks(
    black_overshoot + [
      "16:00 chalk,1250",
      "16:00 zinc,1250",
      "16:20 72,0,0",
      "17:00 black,125",
      "17:20 70.01,-0.02,-0.07",
    ]
  )

  expect told == [
    "Round 1",
    "Round 2",
    "OVERSHOOT: about 124 g of the 250 g of black was too much",
    "Round 3",
    "AVOIDABLE: 1.00 h lost mending an overshoot",
    "Round 4",
    "AVOIDABLE: 1.00 h lost mending an overshoot",
    "B 2875 g 4 0 1 0 2 2.00",
  ]
}

test "yellow doesn't undo an overshoot of black, as it darkens too" {
  told = told_marks(
    black_overshoot + [
      "16:00 white,1240",
      "16:00 navy,300",
      "16:00 cyan,300",
      "16:20 70,0,-3",
      "17:00 yellow,370",
      "17:20 69.66,0.25,0.01",
    ]
  )

  expect told.last_items(3)
    == ["Round 4", "AVOIDABLE: 1.00 h lost mending an overshoot", "B 2460 g 4 0 1 1 2 2.00"]
}

test "an addition that was needed anyway isn't an undo" {
  too_dark = draw(20, lab(47.0, -4.0, 0.0))
  expect marks(
    [add(1, "black", 600), add(21, "white", 300), add(22, "red", 400)],
    [too_dark, draw(40)],
  ) == ["black 50% over", "white undoes 0"]

  additions = [add(1, "black", 600), add(21, "red", 400), add(41, "white", 300)]
  expect marks(additions, [too_dark, draw(40, lab(47.0, 0.0, 0.0)), draw(60)])
    == ["black 50% over", "", "white undoes 0, repair"]
}

test "white isn't an undo if the batch needed it with any amount of navy" {
  additions = [add(1, "navy", 1000), add(21, "white", 400)]
  expect marks(additions, [draw(20, lab(46.0, 0.0, 0.0)), draw(40)]) == ["navy 32% over", ""]
}

test "an undo is an undo even if another colorant is still far short" {
  additions = [add(1, "black", 520), add(21, "white", 120)]
  samples = [draw(20, lab(48.8, -8.0, 0.0)), draw(40, lab(50.0, -8.0, 0.0))]
  expect marks(additions, samples) == ["black 23% over", "white undoes 0, repair"]
}

test "white that was needed isn't an undo even if another colorant is still far short" {
  additions = [add(1, "navy", 1000), add(21, "white", 400)]
  samples = [draw(20, lab(46.0, -12.0, 0.0)), draw(40, lab(50.0, -12.0, 0.0))]
  expect marks(additions, samples) == ["navy 32% over", ""]
}

// With all the black in, 500 g of the navy turns out too much. Only 260 g was at the time.
test "an excess is sized by its own round, so what mends the rest was needed anyway" {
  shots = [
    add(1, "navy", 1000),
    add(21, "black", 300),
    add(41, "white", 400),
    add(42, "yellow", 300),
  ]
  samples = [draw(20, lab(49.0, 0.0, -3.0)), draw(40, lab(46.0, 0.0, -3.0)), draw(60)]
  expect marks(shots, samples) == ["navy 26% over", "black 64% over", "white undoes 0"]
}

test "lightening a base that came in dark undoes nothing" {
  additions = [add(1, "red", 300), add(21, "white", 400)]
  expect marks(additions, [draw(20, lab(46.0, 0.0, 0.0)), draw(40)]) == ["", ""]
}

test "an overshoot can take two colorants to undo" {
  additions = [add(1, "navy", 1000), add(21, "white", 400), add(41, "yellow", 300)]
  samples = [draw(20, lab(46.0, 0.0, -3.0)), draw(40, lab(50.0, 0.0, -3.0)), draw(60)]
  expect marks(additions, samples)
    == ["navy 50% over", "white undoes 0, repair", "yellow undoes 0, repair"]
}

test "undoing one part of an excess isn't an overshoot, unless it really passes the target" {
  shots = [add(1, "black", 800), add(2, "red", 600), add(21, "white", 500)]
  too_dark_and_red = draw(20, lab(45.1, 3.0, 0.0))
  expect marks(shots, [too_dark_and_red, draw(40, lab(50.1, 3.0, 0.0))])[1]
    == "white undoes 0, repair"

  // Here the white goes 1 past the target, which is 100 g of it.
  samples = [draw(20, lab(46.0, 3.0, 0.0)), draw(40, lab(51.0, 3.0, 0.0))]
  expect marks(shots, samples)[1] == "white undoes 0, repair, white 20% over"
}

test "an earlier round's excess isn't blamed on a later colorant" {
  black = add(1, "black", 1000)
  fair = [draw(20, lab(46.0, 0.0, 1.8)), draw(40, lab(44.8, 0.0, 0.9))]
  expect marks([black, add(21, "navy", 150)], fair) == ["black 40% over", ""]

  // Even without the excess black, 72 g of navy would have been best here.
  heavy = [draw(20, lab(46.6, 0.0, 1.2)), draw(40, lab(45.0, 0.0, 0.0))]
  expect marks([black, add(21, "navy", 200)], heavy) == ["black 34% over", "navy 64% over"]
}

test "once an overshoot is mended, later additions don't undo it" {
  additions = [add(1, "black", 600), add(21, "white", 300), add(61, "white", 200)]
  samples = [draw(20, lab(47.0, 0.0, 0.0)), draw(40), draw(60, lab(48.0, 0.0, 0.0)), draw(80)]
  expect marks(additions, samples) == ["black 50% over", "white undoes 0, repair", "", ""]
}

test "a repeat that passes, or shows that the miss isn't the excess, ends the blame" {
  shots = [add(1, "black", 600), add(41, "white", 45)]
  too_dark = draw(20, lab(47.0, -2.0, 0.0))
  after_repeat = [lab(47.0, -2.0, 0.0), lab(49.55, 0.0, 0.0), lab(49.55, -1.0, 0.0)].map(color => {
    marks(shots, [too_dark, draw(30, color)])[2]
  })

  expect after_repeat == ["white undoes 0, repair", "", ""]
}

test "a repeat sample doesn't erase a later undo, and only takes its own minute" {
  rows: List<Str> = [
    "14:20 68,-2,-3",
    "15:00 white,1850",
    "15:00 yellow,210",
    "15:20 70.76,-1.8,-1.18",
    "16:00 blue,230",
    "16:00 yellow,510",
    "16:20 69.34,-2.13,1.11",
    "17:00 white,570",
    "17:20 70.25,-2.12,1.15",
  ]

  expect told_marks(rows + ["16:21 69.34,-2.13,1.11"]) == [
    "Round 1",
    "Round 2",
    "OVERSHOOT: about 424 g of the 1850 g of white was too much",
    "Round 3",
    "OVERSHOOT: about 206 g of the 230 g of blue was too much",
    "OVERSHOOT: about 317 g of the 510 g of yellow was too much",
    "Round 4",
    "Round 5",
    "UNDO: the 570 g of white only worked against round 3's overshoot",
    "AVOIDABLE: 0.98 h lost mending an overshoot",
    "B 3370 g 5 0 2 1 1 0.98",
  ]

  // A real repeat seldom reads exactly the same.
  expect told_marks(rows + ["16:21 69.36,-2.12,1.09"]).last() == "B 3370 g 5 0 2 1 1 0.98"
}

test "an undo doesn't name an overshoot that's been mended already" {
  shots = [
    add(1, "black", 900),
    add(21, "red", 300),
    add(41, "white", 900),
    add(61, "navy", 500),
    add(81, "white", 400),
  ]

  samples = [
    draw(20, lab(41.0, 0.0, 0.0)),
    draw(40, lab(41.0, 3.0, 0.0)),
    draw(60, lab(50.0, 3.0, 0.0)),
    draw(80, lab(46.0, 3.0, -3.0)),
  ]

  expect marks(shots, samples).last() == "white undoes 3, repair"
}

test "an undo that was never sampled is still an undo" {
  expect marks([add(1, "black", 600), add(21, "white", 300)], [draw(20, lab(47.0, 0.0, 0.0))])
    == ["black 50% over", "white undoes 0, repair"]
}

test "nothing is blamed on an overshoot once the color can't be followed" {
  shots = [add(1, "black", 600), add(21, "violet", 9), add(30, "violet", 9), add(31, "white", 300)]
  expect marks(shots, [draw(20, lab(47.0, 0.0, 0.0)), draw(22), draw(50)])
    == ["black 50% over", "repair", ""]
}

test "an overshoot is mended once less than half the tolerance is left of it" {
  shots = [add(1, "black", 600), add(21, "white", 260), add(41, "red", 305), add(61, "red", 95)]
  samples = [
    draw(20, lab(47.0, -4.0, 0.0)),
    draw(40, lab(49.6, -4.0, 0.0)),
    draw(60, lab(49.6, -0.95, 0.0)),
  ]

  expect marks(shots, samples) == ["black 50% over", "white undoes 0, repair", "", ""]
}
