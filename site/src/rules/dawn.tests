import ../paint/silhouette { Pose }
import ./layout { Point }
import ./samples { plain_moths }

fn three_in_a_row() -> Dawn {
  Dawn(List.filled_by(3, at => Perch {
    moth: plain_moths(3)[at],
    spot: Point { x: 100 + at * 100, y: 300 },
  }))
}

fn sighting_at(x: Int, y: Int) -> Sighting {
  Sighting { pose: Pose { x, y, hour: 0 }, outline: 20, contrast: 20, texture: 20 }
}

fn names(perches: [Perch]) -> List<Text> { perches.map(perch => perch.moth.name) }

test "a peck chases only the moth under it, and only once" {
  var dawn = three_in_a_row()
  expect not dawn.peck(sighting_at(219, 300)) and not dawn.peck(sighting_at(200, 281))
  expect dawn.peck(sighting_at(218, 300))
  expect not dawn.peck(sighting_at(200, 300))
  expect names(dawn.fates().chased) == ["Moth 1"]
  expect names(dawn.fates().returned) == ["Moth 0", "Moth 2"]
}

test "a moth that's only stared at comes home" {
  var dawn = three_in_a_row()
  dawn.pass_over(sighting_at(100, 300))
  expect dawn.fates().returned.size == 3
}
