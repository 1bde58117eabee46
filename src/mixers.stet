// A mixer holds one batch at a time.
import ./batches { Batch }

// They have the same mixer, and each is loaded before the other leaves.
fn clash(batch: Batch, other: Batch) -> Bool {
  batch.ticket.mixer == other.ticket.mixer
    and batch.loaded < other.last_seen()
    and other.loaded < batch.last_seen()
}

pub spec fn take_turns(batches: [Batch]) -> Bool {
  every j in 0..batches.size {
    every i in 0..j { not clash(batches[i], batches[j]) }
  }
}

// Returns the positions of two batches that clash, with the later load second.
pub fn find_clash(batches: [Batch]) -> (Int, Int)? {
  require batches.is_sorted_by(batch => batch.loaded)
  claim if result is some((held, next)) {
    0 <= held < next < batches.size and clash(batches[held], batches[next])
  } else {
    take_turns(batches)
  }

  var last_to_leave = Map<Text, Int>()
  for next, batch in batches {
    invariant take_turns(batches[..next])
    invariant every name, held in last_to_leave {
      0 <= held < next and batches[held].ticket.mixer == name
    }

    invariant every earlier in batches[..next] {
      last_to_leave.get(earlier.ticket.mixer) is some(held)
        and earlier.last_seen() <= batches[held].last_seen()
    }

    if last_to_leave.get(batch.ticket.mixer) is some(held) {
      if clash(batches[held], batch) { return (held, next) }

      // A batch that leaves as soon as it's loaded may be listed after the one that follows it.
      if batch.last_seen() < batches[held].last_seen() { continue }
    }

    last_to_leave[batch.ticket.mixer] = next
  }

  none
}

spec fn is_waiting(batch: Batch, batches: [Batch]) -> Bool {
  batch.unloaded is none
    and not batches.any(
      other => other.ticket.mixer == batch.ticket.mixer and other.loaded > batch.loaded
    )
}

// Returns the positions of the batches that aren't unloaded, and have no later load in their mixer.
pub fn waiting(batches: [Batch]) -> List<Int> {
  claim result == range_list(0, batches.size).filter(i => is_waiting(batches[i], batches))

  var last_loads = Map<Text, Moment>()
  for done, batch in batches {
    invariant every earlier in batches[..done] {
      last_loads.get(earlier.ticket.mixer) is some(at) and earlier.loaded <= at
    }

    invariant every mixer, at in last_loads {
      batches[..done].any(earlier => earlier.ticket.mixer == mixer and earlier.loaded == at)
    }

    edit last = last_loads.get_or_insert(batch.ticket.mixer, batch.loaded)
    last = max(last, batch.loaded)
  }

  var positions = List<Int>()
  for i, batch in batches {
    invariant positions == range_list(0, i).filter(k => is_waiting(batches[k], batches))

    if batch.unloaded is none and batch.loaded == last_loads[batch.ticket.mixer] {
      positions.push(i)
    }
  }

  positions
}

// Which batches wait depends only on their mixers, loads and unloads.
pub proof fn the_same_batches_wait(batches: [Batch], others: [Batch]) {
  require batches.size == others.size
  require every i, batch in batches {
    batch.ticket.mixer == others[i].ticket.mixer
      and batch.loaded == others[i].loaded
      and batch.unloaded == others[i].unloaded
  }

  claim if waiting(batches) returns found and waiting(others) returns other_found {
    found == other_found
  }

  prove every i, batch in batches { is_waiting(batch, batches) == is_waiting(others[i], others) }
}
