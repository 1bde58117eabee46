// Works out what some additions are expected to do to the color, at their usual strength.
import ./batches { Addition, Grams, Ticket, by_colorant, dose }
import ./color { Color, no_change }
import ./effects { Effects }

// All of one colorant in a round or a lesson, and the change in color that it's expected to make.
pub data Push { colorant: Text, grams: Grams, change: Color }

// Colorants whose effects are unknown are left out.
pub fn pushes_of(ticket: Ticket, additions: [Addition], learned: Effects) -> List<Push> {
  by_colorant(additions).filter_map((colorant, grams) => {
    learned.of(colorant)
      .map(effect => Push { colorant, grams, change: effect.times(dose(grams, ticket.paint)) })
  })
}

pub fn total_change(pushes: [Push]) -> Color {
  var total = no_change
  for push in pushes { total = total.plus(push.change) }
  total
}

// Returns none if any colorant's effect is unknown.
pub fn expected_change(ticket: Ticket, additions: [Addition], learned: Effects) -> Color? {
  if additions.any(addition => learned.of(addition.colorant) is none) { return none }
  total_change(pushes_of(ticket, additions, learned))
}
