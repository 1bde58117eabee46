import ./batches { Addition, Run, Ticket }
import ./fixtures { add, batch_of, draw, minute }

fn stirred(runs: List<Run>, additions: [Addition]) -> Batch {
  Batch { ..batch_of(additions, []), runs }
}

fn run(start: Int, stop: Int? = none) -> Run {
  Run { start: minute(start), stop: stop.map(at => minute(at)) }
}

test "the stirring counts from the latest addition, or else the loading" {
  expect earliest(batch_of([], [])) == :from(minute(10))
  expect earliest(batch_of([add(5, "red", 1), add(8, "red", 1)], [draw(9)])) == :from(minute(18))
}

test "only the time that the mixer runs counts" {
  shots = [add(30, "red", 1)]
  expect earliest(stirred([run(0, 33), run(45)], shots)) == :from(minute(52))
  expect earliest(stirred([run(0, 20), run(5000)], shots)) == :from(minute(5010))
  expect earliest(stirred([run(0, 40), run(45)], shots)) == :from(minute(40))
}

test "a stopped mixer has to be started, unless it had done its stirring" {
  shots = [add(30, "red", 1)]
  expect earliest(stirred([], shots)) == :after_stirring(10m)
  expect earliest(stirred([run(0, 20)], shots)) == :after_stirring(10m)
  expect earliest(stirred([run(0, 33), run(45, 51)], shots)) == :after_stirring(1m)
  expect earliest(stirred([run(0, each(40, 60))], shots)) == :from(minute(40))
}

test "the smallest part of a minute is rounded up" {
  late = Addition { ..add(30, "red", 1), at: minute(30) + 1us }
  expect earliest(stirred([run(0)], [late])) == :from(minute(41))
  expect earliest(stirred([run(0, 40)], [late])) == :after_stirring(1m)
}

test "paint that needs no stirring can be sampled at once, even in a stopped mixer" {
  batch = stirred([], [add(30, "red", 1)])
  expect earliest(Batch { ..batch, ticket: Ticket { ..batch.ticket, required_stirring: 0s } })
    == :from(minute(30))
}
