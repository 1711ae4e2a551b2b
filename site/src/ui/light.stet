// The night and the lamplight, which are drawn over the street and are gone before the bird comes.
import browser
import math { tau }
import ../rules/layout
import ../rules/roost { Guest }
import ../street/furniture
import ./flutter

pub fn draw_night(pen: CanvasRenderingContext2D) {
  // The walls are kept light enough to judge a disguise by.
  gloom = pen.create_linear_gradient(0, 0, 0, layout.height)
  gloom.add_color_stop(0, "rgb(8 12 42 / 0.86)")
  gloom.add_color_stop(0.17, "rgb(16 18 56 / 0.68)")
  gloom.add_color_stop(0.28, "rgb(16 20 56 / 0.24)")
  gloom.add_color_stop(0.85, "rgb(16 20 56 / 0.24)")
  gloom.add_color_stop(1, "rgb(8 12 36 / 0.62)")
  pen.fill_style = gloom
  pen.fill_rect(0, 0, layout.width, layout.height)
  draw_stars(pen)
  for (x, y) in furniture.lamps { draw_glow(pen, x, y) }
}

// The moths that have no spot yet circle the lamps.
pub fn draw_circling(pen: CanvasRenderingContext2D, guests: [Guest], seconds: F64) {
  for index, guest in guests {
    if guest.spot is not none { continue }
    (x, y) = furniture.lamps[index % furniture.lamps.size]
    inward = if x < F64(layout.width / 2) { 30.0 } else { -30.0 }
    own_time = seconds * (0.8 + 0.05 * F64(index)) + 2.3 * F64(index)
    across = (34.0 + 2.0 * F64(index)) * own_time.cos() + 6.0 * (own_time * 5.0).sin()
    down = 44.0 * (own_time * 1.3).sin() + 5.0 * (own_time * 7.0).cos()
    flutter.draw(pen, guest.moth.looks(), x + inward + across, y + down, 0.36, own_time)
  }
}

fn draw_stars(pen: CanvasRenderingContext2D) {
  pen.fill_style = "rgb(255 250 230 / 0.8)"
  for (x, y) in [
    (96, 22), (141, 41), (178, 12), (120, 8), (792, 18), (828, 44), (866, 14), (760, 52), (206, 46),
  ] {
    pen.begin_path()
    pen.arc(x, y, if x % 4 == 0 { 1.2 } else { 0.8 }, 0, tau)
    pen.fill()
  }
}

fn draw_glow(pen: CanvasRenderingContext2D, x: F64, y: F64) {
  glow = pen.create_radial_gradient(x, y, 0, x, y, 260)
  glow.add_color_stop(0, "rgb(255 252 226)")
  glow.add_color_stop(0.035, "rgb(255 236 170 / 0.95)")
  glow.add_color_stop(0.09, "rgb(255 206 120 / 0.48)")
  glow.add_color_stop(0.36, "rgb(255 190 100 / 0.14)")
  glow.add_color_stop(1, "rgb(255 190 100 / 0)")
  pen.fill_style = glow
  pen.fill_rect(x - 260.0, y - 260.0, 520, 520)
}
