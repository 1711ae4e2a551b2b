// Reads back what a canvas has drawn.
import test_tabs { BrowserTab, TestColor, css }
import ../paint/color { Color, rgb }
import ../paint/silhouette { Offset }
import ../paint/wings
import ../rules/genes { Genes }
import ../rules/layout

// The place is in pixels from the canvas's middle, each of which is drawn `zoom` times as wide.
pub fn color_in(tab: BrowserTab, canvas: Str, x: F64, y: F64, zoom: Int = 1) -> TestColor {
  columns = tab.attribute(css(canvas), "width")?.to_float() else panic("that isn't a canvas")
  box = tab.bounding_box(css(canvas))
  scale = F64(zoom) * box.width / columns
  tab.color_at(
    css(canvas),
    box.width / 2.0 + (x + 0.5) * scale,
    box.height / 2.0 + (y + 0.5) * scale,
  )
}

// The canvas is one of the street's two, ".scene" or ".overlay".
pub fn color_on_street(tab: BrowserTab, canvas: Str, x: Int, y: Int) -> TestColor {
  color_in(tab, canvas, F64(x - layout.width / 2), F64(y - layout.height / 2))
}

// A color that was mixed is rounded as it's drawn, so by default each channel may be one off.
pub fn is_color(found: TestColor, wanted: Color, within: F64 = 1.0) -> Bool {
  gap = rgb(F64(found.r), F64(found.g), F64(found.b)) - wanted
  found.a == 255 and max(gap.red.abs(), max(gap.green.abs(), gap.blue.abs())) <= within
}

// Whether the pixel in the middle of a canvas is the color of this moth's back.
pub fn shows_moth(tab: BrowserTab, canvas: Str, looks: Genes) -> Bool {
  back = wings.cover(Color {}, looks, Offset { across: 0.0, along: 0.0 }, 1.0)
  is_color(color_in(tab, canvas, 0.0, 0.0), back)
}
