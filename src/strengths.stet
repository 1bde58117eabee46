// Finds out whether a batch's paint takes color more strongly than the effects say.
import ./batches { Ticket }
import ./effects { Effects }
import ./lessons { Lesson }
import ./margin { is_at_least }
import ./pushes { expected_change }

// A lower strength is ignored, since too little colorant is cheaper than too much.
const least_strength = 1.1

// Returns the one factor on all effects that best fits a batch's own lessons, if it's high enough
// to be used.
pub fn find(ticket: Ticket, taught: [Lesson], learned: Effects) -> F64? {
  var agreement = 0.0, squares = 0.0
  for lesson in taught {
    expected = expected_change(ticket, lesson.additions, learned) else continue

    // What so small a change seems to say about the strength is mostly the readings' noise.
    if ticket.half_allows(expected) { continue }
    agreement += expected.dot(lesson.change)
    squares += expected.dot(expected)
  }

  if squares == 0.0 { return none }
  strength = agreement / squares
  if is_at_least(strength, least_strength) { strength } else { none }
}
