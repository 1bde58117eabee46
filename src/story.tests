import ./fixtures { add, batch_of, draw, lab, minute, palette }
import ./log_book { LogBook }

fn told(batch: Batch) -> Text { tell(Review(batch, palette()), palette()) }

test "a story has each addition and sample, in the batch's own time zone" {
  additions = [add(5, "red", 120), add(22, "blue", 8), add(70, "red\u{1b}", 1)]
  samples = [draw(20, lab(53.0, 4.0, 0.0)), Sample { ..draw(26), readings: 2 }]
  batch = Batch { ..batch_of(additions, samples), utc_offset: -60, unloaded: minute(90) }
  expect told(batch) == """
    Batch B1: 100 kg in mixer M1, loaded 1969-12-31 23:00
      Target (50.00, 0.00, 0.00) within ΔE 1, after 10 min of stirring
      Round 1
        23:05  added 120 g of red
        23:20  sampled (53.00, 4.00, 0.00), ΔE 5.00, measured 23:25
        OVERSHOOT: all of the 120 g of red was too much
      Round 2
        23:22  added 8 g of blue (not in the 23:20 sample, which was still in the lab)
        23:26  sampled (50.00, 0.00, 0.00), ΔE 0.00, mean of 2 readings, measured 23:31
        PREMATURE: stirred for 4 min of the required 10 min
        not checked for overshoots, as its well-stirred color can't be estimated
        not judged, for lack of a known effect: blue
      Round 3
        1970-01-01 00:10  added 1 g of red\u{fffd}
        never sampled
        not checked for overshoots, as its well-stirred color can't be estimated
        not judged, for lack of a known effect: red\u{fffd}
      Unloaded 1970-01-01 00:30 after 1 h 30 min, with no trusted reading of its final color

    """
}

test "an undo names the overshoot that it worked against, though another came after it" {
  shots = [add(1, "black", 800), add(21, "red", 800), add(41, "white", 400)]
  samples = [draw(20, lab(46.0, -4.0, 0.0)), draw(40, lab(46.0, 4.0, 0.0))]
  expect told(batch_of(shots, samples)).lines().filter(line => line.contains("UNDO"))
    == ["    UNDO: the 400 g of white only worked against round 1's overshoot"]
}

test "only a trusted last reading says how a batch ended" {
  expect told(batch_of([], [draw(10, lab(50.6, 0.8, 0.0))])).ends_with("mixer, within tolerance\n")
  expect told(batch_of([], [draw(10, lab(51.01, 0.0, 0.0))])).ends_with("out of tolerance\n")
  expect told(batch_of([], [draw(9)])).ends_with("no trusted reading of its final color\n")
  expect told(batch_of([], [])).ends_with("no trusted reading of its final color\n")
}

test "a sample is still in the lab until the moment it's measured" {
  expect told(batch_of([add(24, "red", 1)], [draw(20)])).contains("still in the lab")
  expect not told(batch_of([add(25, "red", 1)], [draw(20)])).contains("still in the lab")
}

test "a night's story has a mean of two readings, a shot at a draw, and no shot of 0 g" {
  var book = LogBook { utc_offset: "+01:00" }
  book.mixer.push("23:00,N-1,load,M1,100,2.5,50,0,0,1")
  book.event("23:00", "N-1", "start")
  book.add("23:10", "N-1", "red", 5)
  book.sample("23:20", "23:25", "N-1", "49.75,0,0")
  book.sample("23:20", "23:28", "N-1", "50.25,0,0")
  book.add("2027-01-04T22:20:00Z", "N-1", "black", 25)
  book.add("23:39", "N-1", "black", 0)
  book.sample("23:40", "23:45", "N-1", "48,0,0")
  book.add("23:50", "N-1", "white", 250)
  book.sample("2027-01-05T00:10:00+01:00", "2027-01-05T00:15:00+01:00", "N-1", "50,0,0")
  book.event("2027-01-05T00:30:30+01:00", "N-1", "unload")
  expect book.report() == """
    Effect of 1 g of colorant in each kg of paint
    colorant  lessons      ΔL     Δa     Δb  error
    black           1  -8.000  0.000  0.000  too few lessons to say
    red             0       ?      ?      ?  never added between two trusted samples
    white           1   0.800  0.000  0.000  too few lessons to say

    Batch N-1: 100 kg in mixer M1, loaded 2027-01-04 23:00
      Target (50.00, 0.00, 0.00) within ΔE 1, after 2 min 30 s of stirring
      Round 1
        23:10  added 5 g of red
        23:20  sampled (50.00, 0.00, 0.00), ΔE 0.00, mean of 2 readings, measured 23:25
        not judged, for lack of a known effect: red
      Round 2
        23:20  added 25 g of black (not in the 23:20 sample, which was still in the lab)
        23:40  sampled (48.00, 0.00, 0.00), ΔE 2.00, measured 23:45
        OVERSHOOT: all of the 25 g of black was too much
        AVOIDABLE: 0.33 h lost tinting paint that was already within tolerance
      Round 3
        23:50  added 250 g of white
        2027-01-05 00:10  sampled (50.00, 0.00, 0.00), ΔE 0.00, measured 2027-01-05 00:15
        UNDO: the 250 g of white only worked against round 2's overshoot
        AVOIDABLE: 0.50 h lost mending an overshoot
      Unloaded 2027-01-05 00:30 after 1 h 30 min 30 s, within tolerance

    Summary
    batch  colorant  rounds  premature  overshot  undoing  avoidable  hours lost
    N-1       280 g       3          0         1        1          2        0.83
    0.83 h lost to avoidable rounds
      0.50 h mending an overshoot
      0.33 h tinting paint that was already within tolerance
    Rounds not fully judged: 1, so more hours may have been lost

    """
}
