import ../rules/samples { plain }

const wall = rgb(120.0, 120.0, 120.0)

fn on_wall(looks: Genes) -> Picture {
  var picture = Picture.painted(100, 100, (_, _) => wall)
  paint(edit picture, looks, 50, 50)
  picture
}

// How far apart the lightest and darkest pixels are, on a short line.
fn range_along(picture: Picture, x: Int, y: Int, across: Int, down: Int) -> F64 {
  line = List.filled_by(12, step => picture.at(x + step * across, y + step * down).lightness())
  (line.max() else 0.0) - (line.min() else 0.0)
}

test "a moth's paint stays within its reach" (looks: Genes) {
  picture = on_wall(looks)
  for y in 0..100 {
    for x in 0..100 {
      if (x - 50).pow(2) + (y - 50).pow(2) >= reach * reach { expect picture.at(x, y) == wall }
    }
  }
}

test "bands run from wing to wing, and turn with the resting angle" {
  upright = on_wall(Genes { ..plain, bands: 0 })
  expect range_along(upright, 60, 43, 0, 1) > 50.0 and range_along(upright, 57, 50, 1, 0) < 12.0
  sideways = on_wall(Genes { ..plain, bands: 0, angle: 3 })
  expect range_along(sideways, 47, 60, 1, 0) > 50.0 and range_along(sideways, 50, 57, 0, 1) < 12.0
}

test "each gene shows" {
  banded = Genes { ..plain, bands: 3, speckles: 8 }
  expect [
    Genes { ..banded, shade: 11 },
    Genes { ..banded, hue: 11 },
    Genes { ..banded, bands: 4 },
    Genes { ..banded, spacing: 11 },
    Genes { ..banded, speckles: 9 },
    Genes { ..banded, motif: :wavy },
    Genes { ..banded, angle: 1 },
  ].all(other => on_wall(other) != on_wall(banded))
}

test "a higher shade is paler, and hue runs from green to rust" {
  expect ground_color(Genes { ..plain, shade: 0 }).lightness() < 50.0
  expect ground_color(Genes { ..plain, shade: 20 }).lightness() > 200.0
  (green, rust) =
    (ground_color(Genes { ..plain, hue: 0 }), ground_color(Genes { ..plain, hue: 20 }))
  expect green.green > green.red and rust.red > 1.5 * rust.green
}
