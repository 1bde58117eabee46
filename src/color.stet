import ./margin { rounding_margin }

// A color as three numbers, such as CIELAB's L*, a* and b*. The difference between two colors is a
// Color too, and its length is the color difference ΔE.
pub data Color { l: F64, a: F64, b: F64 }

pub const no_change = Color { l: 0.0, a: 0.0, b: 0.0 }

pub fn Color.plus(self, other: Color) -> Color {
  Color { l: @l + other.l, a: @a + other.a, b: @b + other.b }
}

pub fn Color.minus(self, other: Color) -> Color {
  Color { l: @l - other.l, a: @a - other.a, b: @b - other.b }
}

pub fn Color.times(self, factor: F64) -> Color {
  Color { l: @l * factor, a: @a * factor, b: @b * factor }
}

pub fn Color.dot(self, other: Color) -> F64 { @l * other.l + @a * other.a + @b * other.b }

// The result is at right angles to both.
pub fn Color.cross(self, other: Color) -> Color {
  Color {
    l: @a * other.b - @b * other.a,
    a: @b * other.l - @l * other.b,
    b: @l * other.a - @a * other.l,
  }
}

pub fn Color.length(self) -> F64 { @dot(self).sqrt() }

// Says whether two changes are more than a right angle apart.
pub fn Color.opposes(self, other: Color) -> Bool {
  claim if result { @dot(other) < 0.0 }

  @dot(other) < -rounding_margin * @length() * other.length()
}

expect Color { l: 52.0, a: 3.0, b: -7.0 }.minus(Color { l: 50.0, a: 0.0, b: -1.0 }).length() == 7.0

test "a right angle opposes nothing, whichever way floating point leans" {
  black = Color { l: -8.0, a: 0.0, b: 0.0 }
  expect not black.opposes(Color { l: each(-1.0e-15, 0.0, 1.0e-15), a: 5.0, b: 0.0 })
  expect black.opposes(Color { l: 0.001, a: 5.0, b: 0.0 })
}
