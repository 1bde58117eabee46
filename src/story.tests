import ./fixtures { add, batch_of, draw, lab, minute, palette }

fn told(batch: Batch) -> Text { tell(Review(batch, palette()), palette()) }

test "a story has each addition and sample, in the batch's own time zone" {
  additions = [add(5, "red", 120), add(22, "blue", 8), add(70, "red\u{1b}", 1)]
  samples = [draw(20, lab(53.0, 4.0, 0.0)), Sample { ..draw(26), readings: 2 }]
  batch = Batch { ..batch_of(additions, samples), utc_offset: -60, unloaded: minute(90) }
  expect told(batch) == """
    Batch B1: 100 kg in mixer M1, loaded 1969-12-31 23:00
      Target (50.00, 0.00, 0.00) within ΔE 1, after 10 min of stirring
      Round 1
        23:05  added 120 g of red
        23:20  sampled (53.00, 4.00, 0.00), ΔE 5.00, measured 23:25
        OVERSHOOT: all of the 120 g of red was too much
      Round 2
        23:22  added 8 g of blue (not in the 23:20 sample, which was still in the lab)
        23:26  sampled (50.00, 0.00, 0.00), ΔE 0.00, mean of 2 readings, measured 23:31
        PREMATURE: stirred for 4 min of the required 10 min
        not checked for overshoots, as its well-stirred color can't be estimated
        not judged, for lack of a known effect: blue
      Round 3
        1970-01-01 00:10  added 1 g of red\u{fffd}
        never sampled
        not checked for overshoots, as its well-stirred color can't be estimated
        not judged, for lack of a known effect: red\u{fffd}
      Unloaded 1970-01-01 00:30 after 1 h 30 min, with no trusted reading of its final color

    """
}

test "an undo names the overshoot that it worked against, though another came after it" {
  shots = [add(1, "black", 800), add(21, "red", 800), add(41, "white", 400)]
  samples = [draw(20, lab(46.0, -4.0, 0.0)), draw(40, lab(46.0, 4.0, 0.0))]
  expect told(batch_of(shots, samples)).lines().filter(line => line.contains("UNDO"))
    == ["    UNDO: the 400 g of white only worked against round 1's overshoot"]
}

test "only a trusted last reading says how a batch ended" {
  expect told(batch_of([], [draw(10, lab(50.6, 0.8, 0.0))])).ends_with("mixer, within tolerance\n")
  expect told(batch_of([], [draw(10, lab(51.01, 0.0, 0.0))])).ends_with("out of tolerance\n")
  expect told(batch_of([], [draw(9)])).ends_with("no trusted reading of its final color\n")
  expect told(batch_of([], [])).ends_with("no trusted reading of its final color\n")
}

test "a sample is still in the lab until the moment it's measured" {
  expect told(batch_of([add(24, "red", 1)], [draw(20)])).contains("still in the lab")
  expect not told(batch_of([add(25, "red", 1)], [draw(20)])).contains("still in the lab")
}
