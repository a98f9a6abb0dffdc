// A color as the screen has it, with each part from 0 to 255.
pub data Color { red: F64, green: F64, blue: F64 }
pub Color is vector

pub const white = Color.of(0xffffff)

pub fn Color.of(hex: u32) -> Color {
  Color { red: F64(hex >> 16), green: F64((hex >> 8) & 255), blue: F64(hex & 255) }
}

// A share below 0 gives this color, and one above 1 gives the other.
pub fn Color.mix(self, other: Color, share: F64) -> Color {
  self + (other - self) * share.clamp(0.0, 1.0)
}
