import ./batches { Addition, Batch, Sample }
import ./fixtures { add, batch_of, draw, lab, minute, palette }

// Gives each round's cause and minutes lost.
fn lost(additions: [Addition], samples: [Sample], unloaded: Moment? = none) -> List<Text> {
  batch = Batch { ..batch_of(additions, samples), unloaded }
  history = rounds.split(batch)
  judged = verdicts.judge(batch.ticket, history, palette())
  count(batch.ticket, history, judged).map(loss => {
    loss.map(each => "{each.cause.name} {each.time / 1m}") else ""
  })
}

test "closing in on the target loses nothing, and nor does confirming a good sample" {
  samples = [draw(20, lab(53.0, 0.0, 0.0)), draw(60), draw(70)]
  expect lost([add(1, "black", 600), add(40, "black", 300)], samples) == ["", "", ""]
}

test "a round that only mends an overshoot is lost from draw to draw" {
  samples = [draw(20, lab(47.0, 0.0, 0.0)), draw(65)]
  expect lost([add(1, "black", 600), add(40, "white", 300)], samples) == ["", "overshoot 45"]
}

test "a round that was needed anyway isn't lost, even if part of it is an undo" {
  additions = [add(1, "black", 600), add(40, "white", 300), add(41, "red", 400)]
  expect lost(additions, [draw(20, lab(47.0, -4.0, 0.0)), draw(65)]) == ["", ""]
}

test "sampling again loses its time, less the stirring that was still needed" {
  black = [add(1, "black", 600)]
  expect lost(black, [draw(5), draw(35)]) == ["", "premature 24"]
  expect lost(black, [draw(5), draw(7), draw(35)]) == ["", "premature 0", "premature 24"]
}

test "topping up on a premature sample's word is lost, and so is mending that" {
  additions = [add(1, "black", 600), add(30, "black", 300), add(70, "white", 300)]
  samples = [draw(5, lab(53.0, 0.0, 0.0)), draw(45, lab(47.0, 0.0, 0.0)), draw(85)]
  expect lost(additions, samples) == ["", "premature 34", "overshoot 40"]
}

test "an avoidable round's own stirring is lost too" {
  samples = [draw(20, lab(47.0, 0.0, 0.0)), draw(42), draw(60)]
  expect lost([add(1, "black", 600), add(40, "white", 300)], samples)
    == ["", "overshoot 22", "premature 18"]
}

test "tinting a batch that has passed is lost" {
  expect lost([add(30, "black", 50)], [draw(20, lab(50.5, 0.0, 0.0)), draw(50)])
    == ["", "already_passed 30"]
}

test "only the last needed round's stirring is still owed" {
  shots = [add(1, "black", 300), add(6, "black", 300)]
  expect lost(shots, [draw(5), draw(10), draw(40)]) == ["", "", "premature 24"]
}

test "a never-sampled round loses its own stirring, less what an earlier round lacked" {
  shots = [add(1, "black", 600), add(30, "black", 5), add(33, "black", 5)]
  expect lost(shots, [draw(20)], minute(900)) == ["", "already_passed 13"]
  expect lost(shots, [draw(5), draw(20)], minute(900)) == ["", "premature 9", "already_passed 13"]

  hasty = [add(11, "black", 300), add(30, "black", 5)]
  expect lost(hasty, [draw(10, lab(53.0, 0.0, 0.0)), draw(15)], minute(900))
    == ["", "", "premature 4"]
}
