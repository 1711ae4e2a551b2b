// Rings and labels that are drawn over the street for the player. The bird never sees them.
import browser
import math { tau }
import ../rules/layout { Point }

pub const gold = "#ffd98a"
pub const green = "#9fe6a8"
pub const red = "#ff7f6b"

const ring_radius = 37
const ring_shadow_width = 4

// How far a ring's paint goes from its middle.
pub const ring_reach = ring_radius + ring_shadow_width / 2

pub fn ring(pen: CanvasRenderingContext2D, point: Point, color: Str, is_dashed: Bool = false) {
  pen.save()
  if is_dashed { pen.set_line_dash([5.0, 6.0]) }
  pen.begin_path()
  pen.arc(point.x, point.y, ring_radius, 0, tau)
  pen.stroke_style = "rgb(10 12 24 / 0.45)"
  pen.line_width = ring_shadow_width
  pen.stroke()
  pen.stroke_style = color
  pen.line_width = 2
  pen.stroke()
  pen.restore()
}

// Writes a few words just above a ring, and keeps them inside the picture.
pub fn label(pen: CanvasRenderingContext2D, point: Point, text: Str, color: Str) {
  pen.font = "600 14px system-ui, sans-serif"
  width = pen.measure_text(text).width + 16.0
  left = (F64(point.x) - width / 2.0).clamp(2.0, F64(layout.width) - width - 2.0)
  top = max(2, point.y - 64)
  pen.fill_style = "rgb(14 16 30 / 0.86)"
  pen.begin_path()
  pen.round_rect(left, top, width, 22, 11)
  pen.fill()
  pen.fill_style = color
  pen.fill_text(text, left + 8.0, top + 16)
}
