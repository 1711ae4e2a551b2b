import ../paint/color { Color, rgb }
import ../paint/picture { Picture }
import ../paint/wings
import ../rules/genes { Genes }
import ../rules/samples { plain }

// These are a moth's outline, contrast and texture, on a wall that's painted by `color_at`.
fn cues_on(looks: Genes, color_at: fn(F64, F64) -> Color) -> (Int, Int, Int) {
  var scene = Picture.painted(120, 120, color_at)
  wings.paint(edit scene, looks, 60, 60)
  seen = examine(Retina(scene), Pose { x: 60, y: 60, hour: looks.angle })
  (seen.outline(), seen.contrast(), seen.texture())
}

const buff = wings.ground_color(plain)

fn dark_stripes(y: F64) -> Color {
  if (y - 59.0).floor_mod(11.0) < 3.0 { buff * 0.5 } else { buff }
}

test "a blank wall has nothing to see" {
  seen = examine(Retina(Picture.painted(120, 120, (_, _) => buff)), Pose { x: 60, y: 60, hour: 2 })
  expect (seen.outline(), seen.contrast(), seen.texture()) == (0, 0, 0)
}

test "the worse a moth's shade suits the wall, the more outline and contrast it shows" {
  cues = [10, 13, 18].map(shade => cues_on(Genes { ..plain, shade }, (_, _) => buff))
  expect cues[0].0 < cues[1].0 < cues[2].0
  expect cues[0].1 <= 2 and cues[0].1 < cues[1].1 < cues[2].1
}

test "the wrong hue is a contrast too, even at the right lightness" {
  expect cues_on(Genes { ..plain, hue: 20 }, (_, _) => buff).1 > 20
}

test "bands hide along the grain, and break it when the moth rests crosswise" {
  along = cues_on(Genes { ..plain, bands: 1 }, (_, y) => dark_stripes(y)).2
  crosswise = cues_on(Genes { ..plain, bands: 1, angle: 3 }, (_, y) => dark_stripes(y)).2
  no_bands = cues_on(plain, (_, y) => dark_stripes(y)).2
  expect along < 8 and crosswise > 25 and no_bands > 20
}

test "speckles break a smooth wall" {
  expect cues_on(Genes { ..plain, speckles: 18 }, (_, _) => buff).2
    > cues_on(plain, (_, _) => buff).2 + 8
}

test "the line where two surfaces meet has no outline, and little contrast" {
  scene = Picture.painted(120, 120, (_, y) => if y < 46.0 { rgb(20.0, 20.0, 20.0) } else { buff })
  seen = examine(Retina(scene), Pose { x: 60, y: 60, hour: 0 })
  expect seen.outline() == 0 and seen.contrast() <= 2
}
