import ../paint/wings
import ../rules/genes { Genes }
import ../rules/samples { plain }

const faint = Genes { ..plain, shade: 11, bands: 8 }

// From left to right, these are a faint moth, a glaring one and a middling one.
fn three_moths() -> Picture {
  var scene = Picture.painted(300, 110, (_, _) => wings.ground_color(plain))
  wings.paint(edit scene, faint, 60, 55)
  wings.paint(edit scene, Genes { ..plain, shade: 0 }, 150, 55)
  wings.paint(edit scene, Genes { ..plain, shade: 15 }, 240, 55)
  scene
}

fn visit_next(edit search: Search) -> Sighting {
  sighting = search.most_suspicious() else panic("there's nothing left to see")
  search.cross_off(sighting.pose, 45.0)
  sighting
}

test "the bird goes to the plainest moth first, and to each only once" {
  var search = Search(three_moths())
  expect List.filled_by(3, _ => visit_next(edit search).pose.x) == [150, 240, 60]
  expect search.most_suspicious() is none
}

test "a new pattern takes the place of the one before" {
  scene = three_moths()
  var search = Search(scene)
  search.bear_in_mind(Memory(scene, Pose { x: 240, y: 55, hour: 0 }))
  search.bear_in_mind(Memory(scene, Pose { x: 60, y: 55, hour: 0 }))
  sightings = List.filled_by(3, _ => visit_next(edit search)).sorted_by(seen => seen.pose.x)
  expect sightings.map(seen => seen.likeness) == [24, 0, 0]
}
