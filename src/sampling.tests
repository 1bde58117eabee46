import ./batches { Addition, Run, Ticket }
import ./fixtures { add, batch_of, draw, minute }
import ./log_book { LogBook }

fn stirred(runs: List<Run>, additions: [Addition]) -> Batch {
  Batch { ..batch_of(additions, []), runs }
}

fn run(start: Int, stop: Int? = none) -> Run {
  Run { start: minute(start), stop: stop.map(at => minute(at)) }
}

test "the stirring counts from the latest addition, or else the loading" {
  expect earliest(batch_of([], [])) == :from(minute(10))
  expect earliest(batch_of([add(5, "red", 1), add(8, "red", 1)], [draw(9)])) == :from(minute(18))
}

test "only the time that the mixer runs counts" {
  shots = [add(30, "red", 1)]
  expect earliest(stirred([run(0, 33), run(45)], shots)) == :from(minute(52))
  expect earliest(stirred([run(0, 20), run(5000)], shots)) == :from(minute(5010))
  expect earliest(stirred([run(0, 40), run(45)], shots)) == :from(minute(40))
}

test "a stopped mixer has to be started, unless it had done its stirring" {
  shots = [add(30, "red", 1)]
  expect earliest(stirred([], shots)) == :after_stirring(10m)
  expect earliest(stirred([run(0, 20)], shots)) == :after_stirring(10m)
  expect earliest(stirred([run(0, 33), run(45, 51)], shots)) == :after_stirring(1m)
  expect earliest(stirred([run(0, each(40, 60))], shots)) == :from(minute(40))
}

test "the smallest part of a minute is rounded up" {
  late = Addition { ..add(30, "red", 1), at: minute(30) + 1us }
  expect earliest(stirred([run(0)], [late])) == :from(minute(41))
  expect earliest(stirred([run(0, 40)], [late])) == :after_stirring(1m)
}

test "paint that needs no stirring can be sampled at once, even in a stopped mixer" {
  batch = stirred([], [add(30, "red", 1)])
  expect earliest(Batch { ..batch, ticket: Ticket { ..batch.ticket, required_stirring: 0s } })
    == :from(minute(30))
}

test "a batch with no trusted sample of all its colorant is told when to sample" {
  var book = LogBook {}
  book.load_and_start("00:00", "A", "M1")
  book.add("00:05", "A", "black", 10)

  book.load_and_start("00:01", "B", "M2")
  book.sample("00:21", "00:25", "B", "52,0,0")
  book.add("00:30", "B", "black", 10)
  book.event("00:33", "B", "stop")
  book.sample("00:34", "00:38", "B", "50,0,0")
  book.event("00:45", "B", "start")

  book.load_and_start("00:02", "C", "M3")
  book.sample("00:22", "00:50", "C", "50,0,0")
  book.add("00:30", "C", "black", 10)
  book.event("00:33:30", "C", "stop")

  book.load("00:03", "D", "M4", stir_minutes: 75)

  book.load_and_start("00:04", "E", "M5")
  book.sample("00:24", "00:30", "E", "50,0,0")
  book.add("00:24", "E", "black", 10)
  book.event("01:00", "E", "stop")

  book.load_and_start("23:20", "F", "M6")
  book.add("23:55:15", "F", "black", 10)
  expect book.advice() == [
    "A in M1: sample from 00:15",
    "B in M2: sample from 00:52",
    "C in M3: start the mixer, stir for 7 min, then sample",
    "D in M4: start the mixer, stir for 75 min, then sample",
    "E in M5: sample from 00:34",
    "F in M6: sample from 2027-01-05 00:06",
  ]
}
