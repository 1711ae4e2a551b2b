// Paints the whole street as it looks at first light, with no moths on it.
import ../paint/color { Color }
import ../paint/noise { Noise }
import ../paint/picture { Picture }
import ../rules/layout
import ./bark
import ./brick

pub fn paint(seed: u32) -> Picture {
  noise = Noise { seed }
  Picture.painted(layout.width, layout.height, (x, y) => color_at(noise, x, y))
}

fn color_at(noise: Noise, x: F64, y: F64) -> Color {
  if x < 400.0 { brick.color_at(noise.layer(1), x, y) } else { bark.color_at(noise.layer(2), x, y) }
}
