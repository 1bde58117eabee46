// A mixer holds one batch at a time.
import ./batches { Batch }

// They have the same mixer, and each is loaded before the other leaves.
spec fn clash(batch: Batch, other: Batch) -> Bool {
  batch.ticket.mixer == other.ticket.mixer
    and batch.loaded < other.last_seen()
    and other.loaded < batch.last_seen()
}

pub spec fn take_turns(batches: [Batch]) -> Bool {
  every j in 0..batches.size {
    every i in 0..j { not clash(batches[i], batches[j]) }
  }
}
