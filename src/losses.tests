import ./batches { Addition, Batch, Sample }
import ./fixtures { add, batch_of, draw, lab, minute, palette }
import ./log_book { LogBook }

// Gives each round's cause and minutes lost.
fn lost(additions: [Addition], samples: [Sample], unloaded: Moment? = none) -> List<Text> {
  batch = Batch { ..batch_of(additions, samples), unloaded }
  history = rounds.split(batch)
  judged = verdicts.judge(batch.ticket, history, palette())
  count(batch.ticket, history, judged).map(loss => {
    loss.map(each => "{each.cause.name} {each.time / 1m}") else ""
  })
}

test "closing in on the target loses nothing, and nor does confirming a good sample" {
  samples = [draw(20, lab(53.0, 0.0, 0.0)), draw(60), draw(70)]
  expect lost([add(1, "black", 600), add(40, "black", 300)], samples) == ["", "", ""]
}

test "a round that only mends an overshoot is lost from draw to draw" {
  samples = [draw(20, lab(47.0, 0.0, 0.0)), draw(65)]
  expect lost([add(1, "black", 600), add(40, "white", 300)], samples) == ["", "overshoot 45"]
}

test "a round that was needed anyway isn't lost, even if part of it is an undo" {
  additions = [add(1, "black", 600), add(40, "white", 300), add(41, "red", 400)]
  expect lost(additions, [draw(20, lab(47.0, -4.0, 0.0)), draw(65)]) == ["", ""]
}

test "sampling again loses its time, less the stirring that was still needed" {
  black = [add(1, "black", 600)]
  expect lost(black, [draw(5), draw(35)]) == ["", "premature 24"]
  expect lost(black, [draw(5), draw(7), draw(35)]) == ["", "premature 0", "premature 24"]
}

test "topping up on a premature sample's word is lost, and so is mending that" {
  additions = [add(1, "black", 600), add(30, "black", 300), add(70, "white", 300)]
  samples = [draw(5, lab(53.0, 0.0, 0.0)), draw(45, lab(47.0, 0.0, 0.0)), draw(85)]
  expect lost(additions, samples) == ["", "premature 34", "overshoot 40"]
}

test "an avoidable round's own stirring is lost too" {
  samples = [draw(20, lab(47.0, 0.0, 0.0)), draw(42), draw(60)]
  expect lost([add(1, "black", 600), add(40, "white", 300)], samples)
    == ["", "overshoot 22", "premature 18"]
}

test "tinting a batch that has passed is lost" {
  expect lost([add(30, "black", 50)], [draw(20, lab(50.5, 0.0, 0.0)), draw(50)])
    == ["", "already_passed 30"]
}

test "only the last needed round's stirring is still owed" {
  shots = [add(1, "black", 300), add(6, "black", 300)]
  expect lost(shots, [draw(5), draw(10), draw(40)]) == ["", "", "premature 24"]
}

test "a never-sampled round loses its own stirring, less what an earlier round lacked" {
  shots = [add(1, "black", 600), add(30, "black", 5), add(33, "black", 5)]
  expect lost(shots, [draw(20)], minute(900)) == ["", "already_passed 13"]
  expect lost(shots, [draw(5), draw(20)], minute(900)) == ["", "premature 9", "already_passed 13"]

  hasty = [add(11, "black", 300), add(30, "black", 5)]
  expect lost(hasty, [draw(10, lab(53.0, 0.0, 0.0)), draw(15)], minute(900))
    == ["", "", "premature 4"]
}

// It passes at 16:50, and still gets a last shot at 17:00.
fn tinted_after_passing(batch: Str) -> LogBook {
  var book = LogBook {}
  book.load_and_start("16:00", batch, "M1", stir_minutes: 15)
  book.sample("16:20", "16:25", batch, "54.5,0,0")
  book.add("16:30", batch, "black", 50)
  book.sample("16:50", "16:55", batch, "50.5,0,0")
  book.add("17:00", batch, "black", 5)
  book
}

test "a last shot loses its stirring and a pause in it, but not the night" {
  var book = tinted_after_passing("N-1")
  book.event("17:05", "N-1", "stop")
  book.event("17:20", "N-1", "start")
  book.event("18:00", "N-1", "stop")
  book.event("2027-01-05T07:00:00Z", "N-1", "unload")
  expect book.report().cut_text("Summary\n").1 == """
    batch  colorant  rounds  premature  overshot  undoing  avoidable  hours lost
    N-1        55 g       3          0         0        0          1        0.50
    0.50 h lost to avoidable rounds
      0.50 h tinting paint that was already within tolerance

    """
}

test "a last shot loses no time after the unloading" {
  var book = tinted_after_passing("N-2")
  book.event("17:06", "N-2", "unload")
  book.load_and_start("17:30", "N-3", "M1", stir_minutes: 15)
  book.add("17:35", "N-3", "black", 20)
  book.event("18:00", "N-3", "unload")
  expect book.report().cut_text("Summary\n").1 == """
    batch  colorant  rounds  premature  overshot  undoing  avoidable  hours lost
    N-2        55 g       3          0         0        0          1        0.10
    N-3        20 g       1          0         0        0          0        0.00
    0.10 h lost to avoidable rounds
      0.10 h tinting paint that was already within tolerance
    Rounds not fully judged: 1, so more hours may have been lost

    """
}
