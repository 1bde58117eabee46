import ./batches { Ticket }
import ./fixtures { batch_of, minute }

fn loaded_in(mixer: Str, at: Int, is_unloaded: Bool = false) -> Batch {
  batch = batch_of([], [])
  Batch {
    ..batch,
    ticket: Ticket { ..batch.ticket, mixer },
    loaded: minute(at),
    unloaded: if is_unloaded { minute(at + 5) } else { none },
  }
}

test "a batch waits until it's unloaded, or another is loaded into its mixer" {
  expect waiting([]).is_empty()
  expect waiting([loaded_in("M1", 0), loaded_in("M2", 10)]) == [0, 1]
  expect waiting([loaded_in("M1", 0, is_unloaded: true)]).is_empty()
  expect waiting([loaded_in("M1", 0), loaded_in("M1", 10)]) == [1]
  expect waiting([loaded_in("M1", 0), loaded_in("M1", 10, is_unloaded: true)]).is_empty()
}

test "a load at the same moment isn't a later one" {
  expect waiting([loaded_in("M1", 0), loaded_in("M1", 0)]) == [0, 1]
  expect waiting([loaded_in("M1", 0), loaded_in("M1", 0, is_unloaded: true)]) == [0]
}
