import ../paint/color { rgb }
import ../paint/noise { Noise }
import ../paint/picture { Picture }
import ../paint/wings
import ../rules/genes { Genes, Motif }

// No moth is this blue.
fn blue_wall() -> Picture {
  Picture.painted(
    110,
    110,
    (x, y) => rgb(40.0, 80.0, 200.0) * (1.0 + 0.2 * Noise { seed: 1 }.smooth(x / 3.0, y / 3.0)),
  )
}

// An outline is a pixel or two wide, so the best fit may be that far off.
fn is_noticed(scene: Picture, x: Int, y: Int, hour: Int) -> Bool {
  places_to_look(Retina(scene))
    .any(pose => pose.hour == hour and (pose.x - x).abs() <= 2 and (pose.y - y).abs() <= 2)
}

test "no genes can hide a moth from a glance, if its color is quite wrong" (
  looks: Genes,
  shift: u8,
) {
  (x, y) = (45 + Int(shift) % 16, 45 + Int(shift) / 16)
  var scene = blue_wall()
  wings.paint(edit scene, looks, x, y)
  expect is_noticed(scene, x, y, looks.angle)
}

test "nor can the busiest wings, at any angle" {
  for angle in 0..12 {
    for motif in Motif.all {
      var scene = blue_wall()
      wings.paint(
        edit scene,
        Genes { shade: 20, hue: 5, bands: 0, spacing: 0, speckles: 20, motif, angle },
        55,
        55,
      )
      expect is_noticed(scene, 55, 55, angle)
    }
  }
}

test "a blank picture, or one that's too small for a moth, has nowhere to look" {
  for size in [1, 40, 100] {
    expect places_to_look(Retina(Picture.painted(size, size, (_, _) => rgb(9.0, 9.0, 9.0)))) == []
  }
}
