// A moth on the wing, which is too quick to show its markings.
import browser
import ../paint/silhouette { half_outline }
import ../paint/wings
import ../rules/genes { Genes }

pub fn draw(pen: CanvasRenderingContext2D, looks: Genes, x: F64, y: F64, size: F64, seconds: F64) {
  pen.save()
  pen.translate(x, y)
  pen.rotate(0.5 * (seconds * 11.0).cos())
  pen.scale(size * (0.65 + 0.35 * (seconds * 48.0).cos()), size)
  pen.begin_path()
  for corner in half_outline { pen.line_to(corner.across, corner.along) }
  for corner in half_outline.reversed() { pen.line_to(-corner.across, corner.along) }
  pen.fill_style = wings.ground_color(looks).css()
  pen.fill()
  pen.stroke_style = "rgb(255 244 220 / 0.8)"
  pen.line_width = 1.0 / size
  pen.stroke()
  pen.restore()
}
