import ./batches { Addition, Sample }
import ./fixtures { add, batch_of, draw, lab, palette }

fn judged(additions: [Addition], samples: [Sample]) -> List<Verdict> {
  batch = batch_of(additions, samples)
  judge(batch.ticket, rounds.split(batch), palette())
}

// Gives each round's marks, such as "black 40% over".
fn marks(additions: [Addition], samples: [Sample]) -> List<Text> {
  judged(additions, samples).map(verdict => {
    over =
      verdict.overshoots.map(each => "{each.push.colorant} {(each.share * 100.0).round()}% over")
    over.join(", ")
  })
}

test "going past the target is an overshoot, and falling short or passing isn't" {
  black = [add(1, "black", 300), add(2, "black", 200)]
  expect marks(black, [draw(20, lab(48.0, 0.0, 0.0))]) == ["black 40% over"]
  expect marks(black, [draw(20, lab(52.0, 0.0, 0.0))]) == [""]
  expect marks(black, [draw(20, lab(49.0, 0.0, 0.0))]) == [""]
}

test "a miss in another direction isn't blamed on the colorant" {
  black = [add(1, "black", 500)]
  expect marks(black, [draw(20, lab(49.2, -4.0, 0.0))]) == [""]
  expect marks(black, [draw(20, lab(48.0, -4.0, 0.0))]) == ["black 40% over"]
}

test "a small excess counts if it's all that kept the batch from passing" {
  expect marks([add(1, "black", 400)], [draw(20, lab(49.2, -0.8, 0.0))]) == ["black 20% over"]
}

test "of two colorants that both darken, the one that explains the miss is blamed" {
  both = [add(1, "black", 500), add(2, "navy", 500)]
  expect marks(both, [draw(20, lab(47.0, 0.0, 0.0))]) == ["black 60% over"]
  expect marks(both, [draw(20, lab(47.6, 0.0, -1.8))]) == ["navy 60% over"]
}

test "no more is too much than was added" {
  expect marks([add(1, "black", 200)], [draw(20, lab(40.0, 0.0, 0.0))]) == ["black 100% over"]
}

test "a colorant whose effect is unknown is never blamed" {
  expect marks([add(1, "violet", 500)], [draw(20, lab(40.0, 0.0, 0.0))]) == [""]
}

test "a premature reading is replaced by an estimate, from either side" (wild: i16) {
  streak = lab(F64(wild), 0.0, 0.0)
  additions = [add(20, "black", 400), add(30, "black", 200)]
  samples = [draw(10, lab(54.0, 0.0, 0.0)), draw(22, streak), draw(50, lab(48.0, 0.0, 0.0))]
  expect marks(additions, samples) == ["", "", "black 100% over"]
  expect judged(additions, samples)[1].miss == lab(0.0, 0.0, 0.0)
  expect judged(additions, samples[1..])[0].miss == lab(0.0, 0.0, 0.0)
  expect judged(additions, samples[1..2]).all(verdict => verdict.miss is none)
}
