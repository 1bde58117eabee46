import ./batches { Ticket }
import ./fixtures { add, batch_of, draw, lab, minute }
import ./log_book { example }

// Gives each check's batch, the minute of its draw and its best lightness.
fn named(batches: [Batch]) -> List<Text> {
  find(batches).map(check => {
    "{check.batch} at {(check.drawn - minute(0)) / 1m}: {check.best.l.to_fixed(2)}"
  })
}

// It's sampled every 20 minutes, and gets 100 g of the colorant between each two samples.
fn stepped(colorant: Str, lightnesses: [F64], tolerance: F64 = 1.0) -> Batch {
  batch = batch_of(
    List.filled_by(lightnesses.size - 1, i => add(20 * i + 25, colorant, 100)),
    List.filled_by(lightnesses.size, i => draw(20 * i + 20, lab(lightnesses[i], 0.0, 0.0))),
  )

  Batch { ..batch, ticket: Ticket { ..batch.ticket, tolerance } }
}

// Its middle reading has this gain, and the other two tie with it unless other batches tell.
fn bent(colorant: Str, gain: F64, tolerance: F64 = 1.0) -> Batch {
  stepped(colorant, [52.0, 51.0 + (gain / 2.0).sqrt(), 50.0], tolerance)
}

fn straight(colorant: Str) -> Batch { bent(colorant, 0.0) }

test "a wild reading is named, whether it's a batch's first, its last or in between" {
  at = each(0..4)
  var lightnesses = [53.0, 52.0, 51.0, 50.0]
  lightnesses[at] += each(9.0, -2.0, 5000.0)
  expect named([straight("black"), batch_of([], []), stepped("black", lightnesses)])
    == ["2 at {20 * at + 20}: {53 - at}.00"]
}

test "nothing is named if the lessons agree, or if none is to spare" {
  expect named([]).is_empty()
  expect named([straight("black"), straight("black")]).is_empty()
  expect named([stepped("black", [50.0, 99.0])]).is_empty()
  expect named([straight("black"), stepped("red", [50.0, 99.0])]).is_empty()
}

test "readings that the logs can't choose between are all named, in order" {
  expect named([stepped("black", [52.0, 60.0, 50.0])])
    == ["0 at 20: 70.00", "0 at 40: 51.00", "0 at 60: 68.00"]
}

test "a gain has to be at least 99% of the greatest" {
  calm = List.filled(20, straight("black")) + List.filled(20, straight("red"))
  expect named([bent("black", 99.0), bent("red", 100.0)] + calm)
    == ["0 at 40: 51.00", "1 at 40: 51.00"]
  expect named([bent("black", 98.99), bent("red", 100.0)] + calm) == ["1 at 40: 51.00"]

  // The greatest gain counts even if its own batch's tolerance lets it off.
  expect named([bent("black", 98.99), bent("red", 100.0, 11.0)] + calm).is_empty()
}

test "a gain has to be above its own batch's tolerance squared" {
  tolerance = each(0.1, 0.7, 1.0, 3.0)
  square = tolerance * tolerance
  expect named([straight("black"), bent("black", square, tolerance)]).is_empty()
  expect named([straight("black"), bent("black", square * 1.0001, tolerance)]) == ["1 at 40: 51.00"]
}

test "a gain has to be above 25 times the square of the typical miss that would be left" {
  // Red leaves squared misses of 8, and four of the six lessons are to spare.
  others = [straight("black"), bent("red", 8.0)]
  expect named(others + [bent("black", 50.0)]).is_empty()
  expect named(others + [bent("black", 50.01)]) == ["2 at 40: 51.00"]
}

test "a premature sample is never named, and the lesson across it counts" (wild: i16) {
  shots = [add(25, "black", 60), add(28, "black", 40), add(45, "black", 100)]
  samples = [(20, 52.0), (27, F64(wild)), (40, 60.0), (60, 50.0)].map(
    ((at, l)) => draw(at, lab(l, 0.0, 0.0))
  )
  expect named([batch_of(shots, samples), straight("black")]) == ["0 at 40: 51.00"]
}

test "two samples with nothing added between them make no miss, as in the fit" {
  shots = [add(25, "black", 100), add(85, "black", 100)]
  samples = [(20, 52.0), (40, 51.0), (60, 99.0), (80, 51.0), (100, 59.0)].map(
    ((at, l)) => draw(at, lab(l, 0.0, 0.0))
  )
  expect named([batch_of(shots, samples), straight("black")])
    == ["0 at 80: 60.00", "0 at 100: 50.00"]
}

test "a typo that hides every loss is named, and still counts in full" {
  text = example().replacing("78.37", "87.37").report()
  expect text.count("lost in the scatter") == 4
  expect text.lines()[6..9] == [
    "A lesson is typically ΔE 5.52 from what these effects predict.",
    "CHECK: batch A-101's 07:15 sample read (87.37, -4.48, -13.04), but (78.40, -4.53, -13.01) would fit best",
    "",
  ]

  expect text.lines().last_items(2) == [
    "0.00 h lost to avoidable rounds",
    "Rounds not fully judged: 13, so more hours may have been lost",
  ]
}

test "a typo is named with the readings that would explain as much" {
  text = example().replacing("-9.49", "-4.49").report()
  expect text.lines()[6..11] == [
    "A lesson is typically ΔE 1.57 from what these effects predict.",
    "CHECK: batch A-101's 06:25 sample read (79.62, -3.63, -10.61), but (79.60, -3.57, -14.62) would fit best",
    "CHECK: batch A-104's 10:25 sample read (81.52, -2.43, -6.47), but (81.54, -2.51, -1.45) would fit best",
    "CHECK: batch A-104's 12:45 sample read (79.98, -3.57, -4.49), but (79.96, -3.49, -9.51) would fit best",
    "",
  ]

  expect text.lines().last_items(3) == [
    "1.63 h lost to avoidable rounds",
    "  1.63 h mending an overshoot",
    "Rounds not fully judged: 6, so more hours may have been lost",
  ]
}

test "a typo that's within the tolerance isn't named" {
  text = example().replacing("78.37", "78.87").report()
  expect text.lines()[6..8]
    == ["A lesson is typically ΔE 0.29 from what these effects predict.", ""]
  expect text.cut_text("Summary").1 == example().report().cut_text("Summary").1
}
