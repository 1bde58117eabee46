import ./batches { Run }
import ./fit { Estimate }
import ./fixtures { add, batch_of, draw, lab, minute, palette }

fn summary(batches: [Batch]) -> Text {
  write(batches, palette()).cut_text("Summary\n").1 else panic("there's a summary")
}

test "the totals add up every batch's losses, by cause" {
  overshot = batch_of(
    [add(1, "black", 600), add(40, "white", 300)],
    [draw(20, lab(47.0, 0.0, 0.0)), draw(44), draw(80)],
  )

  fussy = batch_of([add(30, "black", 50)], [draw(20, lab(50.5, 0.0, 0.0)), draw(50)])
  expect summary([overshot, fussy, overshot, batch_of([], [])]) == """
    batch  colorant  rounds  premature  overshot  undoing  avoidable  hours lost
    B1        900 g       3          1         1        1          2        1.00
    B1         50 g       2          0         0        0          1        0.50
    B1        900 g       3          1         1        1          2        1.00
    B1          0 g       0          0         0        0          0        0.00
    2.50 h lost to avoidable rounds
      0.80 h mending an overshoot
      1.20 h following up a premature sample
      0.50 h tinting paint that was already within tolerance

    """
}

test "a round that repeats an overshoot is avoidable, but isn't counted as undoing" {
  repeated = batch_of(
    [add(1, "black", 600), add(30, "black", 200)],
    [draw(20, lab(47.0, 0.0, 0.0)), draw(50, lab(45.0, 0.0, 0.0))],
  )

  expect summary([repeated]).lines()[..2] == [
    "batch  colorant  rounds  premature  overshot  undoing  avoidable  hours lost",
    "B1        800 g       2          0         2        0          1        0.50",
  ]
}

test "the total is right even if the batches were unloaded 8,000 years later" {
  // The shot is never stirred in, so its round lasts until the unloading.
  forgotten = Batch {
    ..batch_of([add(60, "black", 1)], [draw(20)]),
    runs: [Run { start: minute(0), stop: minute(60) }],
    unloaded: minute(60 + 70_000_000 * 60),
  }

  expect summary(List.filled(5, forgotten)).lines().last_items(2) == [
    "350000000.00 h lost to avoidable rounds",
    "  350000000.00 h tinting paint that was already within tolerance",
  ]
}

test "a round that's not judged, not checked for overshoots or both is counted once" {
  unjudged = batch_of([add(1, "pink", 1), add(2, "teal", 1), add(3, "red", 1)], [draw(20)])
  unchecked = batch_of([add(1, "red", 1), add(6, "red", 1)], [draw(5)])
  both = batch_of([add(1, "pink", 1)], [])
  neither = [batch_of([], [draw(5)]), batch_of([add(30, "red", 1)], [draw(20)])]
  expect summary(neither + [unjudged, unchecked, both])
    .ends_with("\nRounds not fully judged: 4, so more hours may have been lost\n")
  expect not summary(neither).contains("not fully judged")
}

test "an unknown effect is given with its reason, and no numbers" {
  estimate = Estimate { value: lab(-1.0, 2.0, 3.0), error: none }
  colorants: List<(Text, Effect)> = [
    ("a", Effect { knowledge: :known(estimate), lessons: 1 }),
    ("b", Effect { knowledge: :unseen, lessons: 0 }),
    ("c", Effect { knowledge: :entangled, lessons: 2 }),
    ("d", Effect { knowledge: :too_faint, lessons: 3 }),
  ]

  expect write([], Effects { colorants: Map.of_pairs(colorants), scatter: none }) == """
    Effect of 1 g of colorant in each kg of paint
    colorant  lessons      ΔL     Δa     Δb  error
    a               1  -1.000  2.000  3.000  too few lessons to say
    b               0       ?      ?      ?  never added between two trusted samples
    c               2       ?      ?      ?  can't be told apart from colorants added with it
    d               3       ?      ?      ?  lost in the scatter of the readings

    """
}

test "a CHECK writes its batch's name and its time as the story does" {
  shots = [add(25, "black", 100), add(45, "black", 100)]
  samples = [draw(20, lab(52.0, 0.0, 0.0)), draw(40, lab(60.0, 0.0, 0.0)), draw(70)]
  batches = [Batch { ..batch_of(shots, samples), name: "B\u{1b}", utc_offset: -60 }]
  expect write(batches, effects.learn(batches)).lines()[5..7] == [
    "CHECK: batch B\u{fffd}'s 23:40 sample read (60.00, 0.00, 0.00), but (51.00, 0.00, 0.00) would fit best",
    "CHECK: batch B\u{fffd}'s 1970-01-01 00:10 sample read (50.00, 0.00, 0.00), but (68.00, 0.00, 0.00) would fit best",
  ]
}
