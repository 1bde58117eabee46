// Floating point puts 51.1 a hair more than 1 from 50.1. So that such a hair doesn't decide the
// answer, a number within a billionth of a limit counts as being on it.
//
// Overshoots and mending are the exception: they're compared with half or a tenth of the tolerance
// exactly. Those limits only say what's worth a mention, and no rule gives a tie to either side.
// Adding the margin there would change some marks.
pub const rounding_margin = 1.0e-9

// These two are for a ΔE or a strength, where the margin is a fixed amount.
pub fn is_at_most(number: F64, limit: F64) -> Bool { number <= limit + rounding_margin }

pub fn is_at_least(number: F64, limit: F64) -> Bool { number >= limit - rounding_margin }

// This is for a limit that's worked out and can be of any size, so the margin is in proportion.
pub fn is_clearly_above(number: F64, limit: F64) -> Bool {
  number > limit * (1.0 + rounding_margin)
}

expect is_at_most(1.0 + 0.9e-9, 1.0) and not is_at_most(1.0 + 1.1e-9, 1.0)
expect is_at_least(1.0 - 0.9e-9, 1.0) and not is_at_least(1.0 - 1.1e-9, 1.0)
expect is_clearly_above(1000.0 + 1.1e-6, 1000.0) and not is_clearly_above(1000.0 + 0.9e-6, 1000.0)
