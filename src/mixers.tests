import random
import ./batches { Ticket }
import ./fixtures { batch_of, minute }
import ./log_book { LogBook, example }

fn loaded_in(mixer: Str, at: Int, is_unloaded: Bool = false) -> Batch {
  batch = batch_of([], [])
  Batch {
    ..batch,
    ticket: Ticket { ..batch.ticket, mixer },
    loaded: minute(at),
    unloaded: if is_unloaded { minute(at + 5) } else { none },
  }
}

test "a batch waits until it's unloaded, or another is loaded into its mixer" {
  expect waiting([]).is_empty()
  expect waiting([loaded_in("M1", 0), loaded_in("M2", 10)]) == [0, 1]
  expect waiting([loaded_in("M1", 0, is_unloaded: true)]).is_empty()
  expect waiting([loaded_in("M1", 0), loaded_in("M1", 10)]) == [1]
  expect waiting([loaded_in("M1", 0), loaded_in("M1", 10, is_unloaded: true)]).is_empty()
}

test "a batch whose unloading wasn't logged is gone once its mixer is loaded again" {
  var book = LogBook {}
  book.load_and_start("01:00", "A", "M1")
  book.sample("01:20", "01:30", "A", "53,0,0")
  book.load_and_start("03:20", "B", "M1")
  book.sample("03:40", "03:50", "B", "50.6,0,0.8")
  book.load_and_start("01:01", "C", "M2")
  book.sample("01:21", "01:31", "C", "53,0,0")
  book.load_and_start("05:00", "D", "M2")
  book.event("05:30", "D", "unload")
  expect book.advice() == ["B in M1: unload, as it passed at ΔE 1.00"]
}

test "a load at the same moment isn't a later one" {
  expect waiting([loaded_in("M1", 0), loaded_in("M1", 0)]) == [0, 1]
  expect waiting([loaded_in("M1", 0), loaded_in("M1", 0, is_unloaded: true)]) == [0]
}

test "a batch that's loaded into a mixer that still holds another is refused" {
  expect example().replacing("A-102,load,M2", "A-102,load,M1").refusal()
    == "mixer 4: batch A-102 is loaded while mixer M1 still holds batch A-101"
}

fn example_without_first_unload() -> LogBook {
  var book = example()
  book.mixer.retain(row => not row.contains("A-101,unload"))
  book
}

test "a batch with no unloading holds its mixer until its last shot" {
  var book = example_without_first_unload()
  book.add("09:30", "A-101", "black", 10)
  expect book.refusal() == "mixer 6: batch A-103 is loaded while mixer M1 still holds batch A-101"
}

test "a load may follow a missing unload, or come at the very moment of one" {
  book = example_without_first_unload().replacing("09:40:00+01:00,A-102", "10:00:00+01:00,A-102")
  expected = example()
    .report()
    .replace("Unloaded 08:45 after 2 h 45 min", "Still in the mixer")
    .replace("Unloaded 09:40 after 3 h 10 min", "Unloaded 10:00 after 3 h 30 min")
  expect book.report() == expected
}

// `line` is that of the batch's load.
data Stay { name: Text, mixer: Int, loaded: Int, leaves: Int, line: Int }

fn cell(minutes: Int) -> Text { "00:{minutes.zero_pad(2)}" }

// With so few minutes to choose from, many batches tie or stay for no time at all.
test "logs are refused just when two batches are in one mixer at once" (seed: u64) {
  var rng = random.new(seed)
  for _ in 0..10 {
    var stays = List<Stay>(), events = List<Text>(), shots = List<Text>(), draws = List<Text>()
    for batch in 0..2 + rng.below(4) {
      (name, mixer, loaded) = ("B{batch}", rng.below(2), rng.below(6))
      leaves = loaded + rng.below(4)
      stays.push(Stay { name, mixer, loaded, leaves, line: events.size + 2 })
      events.push("{cell(loaded)},{name},load,M{mixer},100,10,50,0,0,1")
      if leaves == loaded and rng.chance(0.5) { continue }

      (sooner, last) = (cell(loaded + rng.below(leaves - loaded + 1)), rng.below(3))
      shots.push("{if last == 0 { cell(leaves) } else { sooner }},{name},red,1")
      draws.push("{if last == 1 { cell(leaves) } else { sooner }},00:50,{name},50,0,0")
      if last == 2 {
        events.push("{cell(leaves)},{name},unload,,,,,,,")
      } else {
        // Neither of these keeps a batch in its mixer.
        events.push("00:50,{name},start,,,,,,,")
        shots.push("00:50,{name},red,0")
      }
    }

    var answers = List<Text>()
    for held in stays {
      for next in stays {
        if held.name == next.name or held.mixer != next.mixer { continue }
        if held.loaded <= next.loaded < held.leaves and held.loaded < next.leaves {
          holder = "mixer M{held.mixer} still holds batch {held.name}"
          answers.push("mixer {next.line}: batch {next.name} is loaded while {holder}")
        }
      }
    }

    if answers.is_empty() { answers.push("accepted") }
    expect answers.has(LogBook { mixer: events, dispenser: shots, lab: draws }.refusal())
  }
}
