import ./batches { Run }
import ./fixtures { add, batch_of, draw, minute }

fn colorants(rounds: [Round]) -> List<Text> {
  rounds.map(round => round.additions.map(addition => addition.colorant).join("+"))
}

test "a sample doesn't contain what was added while it waited in the laboratory" {
  late = Sample { ..draw(20), measured: minute(90) }
  rounds = split(batch_of([add(5, "red", 10), add(25, "blue", 10)], [late, draw(40)]))
  expect colorants(rounds) == ["red", "blue"]
}

test "an addition at the moment of a draw goes in the next round" {
  rounds = split(batch_of([add(20, "red", 10)], [draw(20), draw(40)]))
  expect colorants(rounds) == ["", "red"]
  expect not rounds[0].is_premature()
}

test "additions after the last sample make a round that has none" {
  batch = batch_of([add(5, "red", 10), add(30, "blue", 1), add(32, "red", 1)], [draw(20)])
  rounds = split(batch)
  expect colorants(rounds) == ["red", "blue+red"]
  expect rounds[1].sample is none and not rounds[1].is_premature()
  expect (rounds[1].start, rounds[1].end) == (minute(30), minute(32))
  expect split(Batch { ..batch, unloaded: minute(50) })[1].end == minute(42)
  expect split(Batch { ..batch, unloaded: minute(40) })[1].end == minute(40)
}

test "a batch that was neither tinted nor sampled has no rounds" {
  expect split(batch_of([], [])).is_empty()
}

test "stirring counts from the latest addition, and the required time is enough" {
  rounds = split(batch_of([add(1, "red", 10), add(12, "red", 1)], [draw(15), draw(21), draw(22)]))
  expect rounds.map(round => round.stirring_owed) == [7m, 1m, 0s]
  expect rounds.map(round => round.trusted_color() is none) == [true, true, false]
}

test "stirring counts from loading until something is added" {
  expect split(batch_of([], [draw(9), draw(10)])).map(round => round.is_premature())
    == [true, false]
}

test "time with the mixer stopped isn't stirring" {
  runs: List<Run> = [
    Run { start: minute(0), stop: minute(8) },
    Run { start: minute(50), stop: minute(70) },
  ]
  rounds = split(Batch { ..batch_of([add(5, "red", 10)], [draw(40), draw(56), draw(90)]), runs })
  expect rounds.map(round => round.stirred) == [3m, 9m, 23m]
}
