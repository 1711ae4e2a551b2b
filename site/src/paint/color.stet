// A color while it's being mixed. Each channel runs from 0 to 255.
pub data Color { red: F64 = 0.0, green: F64 = 0.0, blue: F64 = 0.0 }
pub Color is vector

pub fn rgb(red: F64, green: F64, blue: F64) -> Color { Color { red, green, blue } }

// An amount of 0 or less gives this color, and one of 1 or more gives the other.
pub fn Color.mix(self, other: Color, amount: F64) -> Color {
  self + (other - self) * amount.clamp(0.0, 1.0)
}

pub fn Color.lightness(self) -> F64 { 0.3 * @red + 0.59 * @green + 0.11 * @blue }

pub fn Color.css(self) -> Text { "rgb({@red.round()} {@green.round()} {@blue.round()})" }

// Rises smoothly from 0 to 1 as `value` goes from `from` to `to`, which may be the smaller.
pub fn ramp(from: F64, to: F64, value: F64) -> F64 {
  ease(((value - from) / (to - from)).clamp(0.0, 1.0))
}

// These limits, like those on noise, leave a little room for rounding.
fn ease(part: F64) -> F64 {
  claim if 0.0 <= part <= 1.0 { 0.0 <= result <= 1.001 }
  claim if 0.0 <= part <= 0.5 { result <= 0.501 }
  claim if 0.0 <= part <= 0.03 { result <= 0.003 }

  part * part * (3.0 - 2.0 * part)
}

// How much of a pixel a shape covers, when the pixel is this far inside the shape's edge.
pub fn coverage(depth: F64) -> F64 { (depth + 0.5).clamp(0.0, 1.0) }

expect rgb(0.0, 100.0, 200.0).mix(rgb(100.0, 100.0, 0.0), 0.25) == rgb(25.0, 100.0, 150.0)
expect [ramp(4.0, 2.0, 5.0), ramp(4.0, 2.0, 3.0), ramp(4.0, 2.0, 1.0)] == [0.0, 0.5, 1.0]
