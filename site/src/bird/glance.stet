// The bird's first look over the whole scene. A wall seldom mirrors itself and an insect always
// does, so the bird looks for even halves, and fits a moth's outline round them.
import ../paint/silhouette { Offset, Pose, reach }
import ./outline
import ./retina { Retina, nearest }

// The bird keeps the most moth-like pose in each square of this size.
const tile_size = 20

// Two halves are even while their lightness differs by no more than this, on average.
const evenness = 2.3

// An outline that's fainter than this is just a blank.
const faintest_outline = 0.2

// Pairs of pixels to compare, as distances in the retina from the pixel at a moth's middle.
type Stencil { firsts: List<i32> = [], seconds: List<i32> = [] }

// The stencils for a moth whose head points to one hour.
type Template { wings: Stencil, outline: Stencil }

pub fn places_to_look(retina: Retina) -> List<Pose> {
  claim every place in result { place.is_inside(retina.width, retina.height) }

  templates = List.filled_by(12, hour => Template {
    wings: mirror_stencil(retina, Pose { x: 0, y: 0, hour }),
    outline: outline_stencil(retina, Pose { x: 0, y: 0, hour }),
  })

  var places = List<Pose>()
  for top in reach..retina.height - reach by tile_size {
    for left in reach..retina.width - reach by tile_size {
      if best_in_tile(retina, templates, left, top) is some(pose) { places.push(pose) }
    }
  }

  places
}

fn best_in_tile(retina: Retina, templates: [Template], left: Size, top: Size) -> Pose? {
  claim if result is some(place) { place.is_inside(retina.width, retina.height) }

  var best: Pose? = none, best_score = 0.0
  for hour, template in templates {
    for y in top..min(top + tile_size, retina.height - reach) {
      for x in left..min(left + tile_size, retina.width - reach) {
        score = template.score(retina, retina.index(x, y))
        if score > best_score { (best, best_score) = (Pose { x, y, hour }, score) }
      }
    }
  }

  best
}

// This runs millions of times, so it gives up on a place as soon as that's clearly no good. It's
// lenient with the first few pairs, since one of them may be unlucky.
fn Template.score(self, retina: Retina, middle: i32) -> F64 {
  var unevenness = 0.0, sharpness = 0.0
  for at, first in @wings.firsts {
    unevenness += (retina.light(middle + first) - retina.light(middle + @wings.seconds[at])).abs()
    if unevenness > evenness * F64(at + 3) { return 0.0 }
  }

  for at, first in @outline.firsts {
    sharpness += retina.edge(middle + first, middle + @outline.seconds[at])
    if sharpness < faintest_outline * F64(at - 3) { return 0.0 }
  }

  sharpness / F64(@outline.firsts.size) - 0.12 * unevenness / F64(@wings.firsts.size)
}

// On a slanting moth, few pixels have a mirror image that's also a whole pixel. This takes those.
fn mirror_stencil(retina: Retina, pose: Pose) -> Stencil {
  var pairs = List<(i32, i32)>()
  for y in -reach..=reach {
    for x in -reach..=reach {
      place = pose.offset_of(F64(x), F64(y))
      if place.across < 2.0 or silhouette.depth(place) < 1.0 { continue }
      (mirror_x, mirror_y) = pose.locate(place.mirrored())
      if (mirror_x - mirror_x.round()).hypot(mirror_y - mirror_y.round()) < 0.12 {
        pairs.push((retina.index(x, y), retina.index(nearest(mirror_x), nearest(mirror_y))))
      }
    }
  }

  Stencil(pairs)
}

fn outline_stencil(retina: Retina, pose: Pose) -> Stencil {
  Stencil(outline.probes.map(probe => {
    (inner, outer) = probe.ends(pose)
    (retina.index(inner.0, inner.1), retina.index(outer.0, outer.1))
  }))
}

// Takes up to 48 pairs in a scattered order, so that the first few already cover the whole moth.
fn Stencil.new(pairs: [(i32, i32)]) -> Stencil {
  scattered = List.filled_by(min(pairs.size, 48), at => pairs[at * 1009 % pairs.size])
  Stencil { firsts: scattered.map(pair => pair.0), seconds: scattered.map(pair => pair.1) }
}
