import colors

// Each part runs from 0 to 255.
pub data Color { red: F64, green: F64, blue: F64 }
pub Color is vector

pub fn hex(code: Int) -> Color {
  Color { red: F64((code >> 16) & 255), green: F64((code >> 8) & 255), blue: F64(code & 255) }
}

pub const white = hex(0xffffff)

pub fn Color.toward(self, other: Color, share: F64) -> Color { self + (other - self) * share }

// How this color looks under a light of another.
pub fn Color.lit_by(self, light: Color) -> Color {
  Color { red: @red * light.red, green: @green * light.green, blue: @blue * light.blue } / 255.0
}

// This is for the canvas.
pub fn Color.css(self, opacity: F64 = 1.0) -> Text {
  "rgb({@red.round()} {@green.round()} {@blue.round()} / {opacity.round_to(3)})"
}

expect hex(0x102030).toward(hex(0x304050), 0.5).css(opacity: 0.25) == "rgb(32 48 64 / 0.25)"

// Markup won't take a color as text.
pub fn Color.for_markup(self) -> colors.Color { colors.rgb(byte(@red), byte(@green), byte(@blue)) }

fn byte(part: F64) -> u8 { u8(part.round().to_int_clamped(0, 255)) }

expect hex(0xff5d52).for_markup() == colors.rgb(0xff, 0x5d, 0x52)
