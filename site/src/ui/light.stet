// The night and the lamplight, which are drawn over the street and are gone before the bird comes.
import browser
import math { tau }
import ../rules/layout
import ../street/furniture

// `darkness` runs from 0 at first light to 1 at night.
pub fn draw_night(pen: CanvasRenderingContext2D, darkness: F64) {
  if darkness <= 0.0 { return }
  pen.save()
  pen.global_alpha = darkness

  // The walls are kept light enough to judge a disguise by.
  gloom = pen.create_linear_gradient(0, 0, 0, layout.height)
  gloom.add_color_stop(0, "rgb(8 12 42 / 0.86)")
  gloom.add_color_stop(0.17, "rgb(16 18 56 / 0.68)")
  gloom.add_color_stop(0.28, "rgb(16 20 56 / 0.24)")
  gloom.add_color_stop(0.85, "rgb(16 20 56 / 0.24)")
  gloom.add_color_stop(1, "rgb(8 12 36 / 0.62)")
  pen.fill_style = gloom
  pen.fill_rect(0, 0, layout.width, layout.height)
  draw_stars(pen)
  for (x, y) in furniture.lamps { draw_glow(pen, x, y) }
  pen.restore()
}

fn draw_stars(pen: CanvasRenderingContext2D) {
  pen.fill_style = "rgb(255 250 230 / 0.8)"
  for (x, y) in [
    (96, 22), (141, 41), (178, 12), (120, 8), (792, 18), (828, 44), (866, 14), (760, 52), (206, 46),
  ] {
    pen.begin_path()
    pen.arc(x, y, if x % 4 == 0 { 1.2 } else { 0.8 }, 0, tau)
    pen.fill()
  }
}

fn draw_glow(pen: CanvasRenderingContext2D, x: F64, y: F64) {
  glow = pen.create_radial_gradient(x, y, 0, x, y, 260)
  glow.add_color_stop(0, "rgb(255 252 226)")
  glow.add_color_stop(0.035, "rgb(255 236 170 / 0.95)")
  glow.add_color_stop(0.09, "rgb(255 206 120 / 0.48)")
  glow.add_color_stop(0.36, "rgb(255 190 100 / 0.14)")
  glow.add_color_stop(1, "rgb(255 190 100 / 0)")
  pen.fill_style = glow
  pen.fill_rect(x - 260.0, y - 260.0, 520, 520)
}
