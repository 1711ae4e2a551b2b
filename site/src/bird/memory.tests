import ../paint/color { rgb }
import ../paint/wings
import ../rules/genes { Genes, Hour }
import ../rules/samples { plain }

const learned = Genes { ..plain, bands: 3, speckles: 12, motif: :wavy, angle: 1 }

fn scene_of(looks: Genes, wall: F64) -> Picture {
  var scene = Picture.painted(80, 80, (_, _) => rgb(wall, wall, wall))
  wings.paint(edit scene, looks, 40, 40)
  scene
}

// The second moth is on another wall, which the bird has to ignore.
fn likeness_of(looks: Genes) -> Int {
  memory = Memory(scene_of(learned, 30.0), Pose { x: 40, y: 40, hour: learned.angle })
  memory.pattern()
    .likeness(Retina(scene_of(looks, 220.0)), Pose { x: 40, y: 40, hour: looks.angle })
}

test "the bird knows a twin at any angle" {
  for angle in 0..12 { expect likeness_of(Genes { ..learned, angle }) >= 22 }
}

test "a close relative looks familiar" {
  expect likeness_of(Genes { ..learned, shade: 11, speckles: 13, spacing: 11 }) >= 16
}

test "another color, or other markings, look strange" {
  expect likeness_of(Genes { ..learned, shade: 16 }) == 0
  expect likeness_of(Genes { ..learned, hue: 19 }) == 0
  expect likeness_of(Genes { ..learned, bands: 10, motif: :arched }) == 0
  expect likeness_of(Genes { ..learned, spacing: 0, motif: :zigzag }) <= 4
}

fn likeness_to_twin(looks: Genes, angle: Hour) -> Int {
  memory = Memory(scene_of(looks, 30.0), Pose { x: 40, y: 40, hour: looks.angle })
  twin = Retina(scene_of(Genes { ..looks, angle }, 220.0))
  memory.pattern().likeness(twin, Pose { x: 40, y: 40, hour: angle })
}

// On wings that are plain but for a few flecks, the flecks are most of the pattern, and at a slant
// they fall on other pixels. Such a twin gets fewer points, but over the 8 that count as familiar.
test "whatever its genes, a twin is known on another wall and at another angle" (
  looks: Genes,
  angle: Hour,
) {
  // Pale bands hardly show on a pale moth.
  has_faint_bands = looks.bands is 8..=12 or (looks.bands > 12 and looks.shade >= 8)
  has_only_flecks = has_faint_bands and looks.speckles is 5..=9
  is_slanted = looks.angle % 3 != 0 or angle % 3 != 0
  expect likeness_to_twin(looks, angle) >= if has_only_flecks and is_slanted { 9 } else { 20 }
}

test "a sooty twin with a few flecks is known best when its pixels line up" {
  flecked = Genes { ..plain, shade: 0, hue: 0, bands: 9, spacing: 0, speckles: 6, motif: :zigzag }
  expect [0, 1, 2, 3].map(angle => likeness_to_twin(flecked, angle)) == [24, 17, 17, 24]
}
