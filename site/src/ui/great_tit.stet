// Draws the bird, which is a great tit.
import browser
import math { tau }

// `x` and `y` are the tip of its beak. `facing` is 1 for right and -1 for left, and `wing` runs
// from -1 at the bottom of a beat to 1 at the top. A bird that's clinging has no beat.
pub data Stance { x: F64, y: F64, facing: F64, tilt: F64 = 0.0, wing: F64? = none }

const black = "#15171f"
const slate = "#5f7890"

pub fn draw(pen: CanvasRenderingContext2D, stance: Stance) {
  pen.save()
  pen.translate(stance.x, stance.y)
  pen.scale(stance.facing, 1)
  pen.rotate(stance.tilt)
  if stance.wing is some(beat) { spread_wing(pen, beat * 0.8 + 0.15, "#3d4f62") } else { legs(pen) }
  body(pen)
  head(pen)
  if stance.wing is some(beat) { spread_wing(pen, beat, slate) } else { folded_wing(pen) }
  pen.restore()
}

fn body(pen: CanvasRenderingContext2D) {
  pen.shadow_color = "rgb(0 0 0 / 0.45)"
  pen.shadow_blur = 10
  pen.shadow_offset_y = 5
  shape(pen, "#465a6e", [
    (-66.0, 10.0), (-116.0, 29.0), (-111.0, 32.0), (-112.0, 37.0), (-62.0, 27.0),
  ])
  oval(pen, "#ecd04e", -46.0, 15.0, 31.0, 21.0, -0.36)
  pen.shadow_color = "transparent"
  oval(pen, "#8a9c52", -50.0, 6.0, 27.0, 12.0, -0.42)
  oval(pen, black, -25.0, 18.0, 15.0, 3.6, -1.0)
}

fn head(pen: CanvasRenderingContext2D) {
  shape(pen, "#34343c", [(0.0, 0.0), (-11.0, -4.0), (-11.0, 3.5)])
  oval(pen, black, -23.0, -1.0, 15.5, 14.5, 0.0)
  oval(pen, "#f7f4ea", -25.5, 3.6, 10.0, 5.4, 0.12)
  oval(pen, "#4a4038", -17.5, -5.0, 2.8, 2.8, 0.0)
  oval(pen, "#000", -17.5, -5.0, 2.1, 2.1, 0.0)
  oval(pen, "#fff", -16.8, -5.8, 0.8, 0.8, 0.0)
}

fn legs(pen: CanvasRenderingContext2D) {
  for x in [-46.0, -38.0] {
    shape(pen, "#3b4250", [
      (x, 30.0),
      (x + 9.0, 45.0),
      (x + 16.0, 45.0),
      (x + 16.0, 47.0),
      (x + 2.0, 48.0),
      (x + 6.0, 45.0),
      (x - 3.0, 30.0),
    ])
  }
}

fn folded_wing(pen: CanvasRenderingContext2D) {
  oval(pen, slate, -60.0, 14.0, 26.0, 9.5, -0.4)
  oval(pen, "#3d4f62", -69.0, 19.0, 18.0, 4.0, -0.36)
  oval(pen, "#f0f0e6", -53.0, 11.5, 1.7, 8.5, -0.2)
}

// A wing is a fan of feathers from the shoulder, which is flattened and flipped as it beats.
fn spread_wing(pen: CanvasRenderingContext2D, beat: F64, color: Str) {
  pen.save()
  pen.translate(-42, 5)
  pen.scale(1, if beat.abs() < 0.12 { 0.12 } else { beat })
  for feather in 0..7 {
    (angle, length) = (-1.45 - 0.2 * F64(feather), 31.0 - 2.0 * F64(feather))
    oval(pen, color, length * angle.cos(), length * angle.sin(), length, 5.2, angle)
  }

  oval(pen, "#e6e8e2", -8.0, -20.0, 12.0, 1.6, -0.5)
  pen.restore()
}

fn oval(
  pen: CanvasRenderingContext2D,
  color: Str,
  x: F64,
  y: F64,
  long: F64,
  short: F64,
  turn: F64,
) {
  pen.fill_style = color
  pen.begin_path()
  pen.ellipse(x, y, long, short, turn, 0, tau)
  pen.fill()
}

fn shape(pen: CanvasRenderingContext2D, color: Str, corners: [(F64, F64)]) {
  pen.fill_style = color
  pen.begin_path()
  for (x, y) in corners { pen.line_to(x, y) }
  pen.fill()
}
