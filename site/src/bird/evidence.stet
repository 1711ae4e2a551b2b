// The bird's closer look at one place: what stands out there, and by how much.
import math { tau }
import ../paint/silhouette { Offset, Pose }
import ./outline
import ./retina { Retina, Tone, nearest }

// `grain` points the way that the lightness changes most, at twice its angle, so that opposite ways
// agree. It's nearly one long for stripes, and short for speckles or a blank.
pub data Patch { x: F64, y: F64, tone: Tone, roughness: F64, grain: (F64, F64) }

pub data Evidence {
  edges: List<F64>,  // How sharp each piece of the outline is, from 0 to 1.
  clutter: F64,      // How sharp edges usually are, just beyond the outline.
  inside: Patch,
  beside: List<Patch>,  // The patches nearby that are most like the one inside.
}

// How suspicious the bird finds something.
pub type Points = Int where 0 <= it <= 99

pub const patch_radius = 9.0

// A texture that's fainter than this looks blank.
const faintest_texture = 4.0

pub const wing_places = grid_where(place => silhouette.depth(place) > 2.5)
const disc_places = grid_where(place => place.length() < patch_radius)

// The patches lie in a ring that just clears the wings.
const ring = List.filled_by(10, step => {
  angle = F64(step) * tau / 10.0
  Offset { across: 39.0 * angle.cos(), along: 1.0 + 31.0 * angle.sin() }
})

fn grid_where(is_wanted: fn(Offset) -> Bool) -> List<Offset> {
  var places = List<Offset>()
  for along in -18..=18 {
    for across in -26..=26 {
      place = Offset { across: F64(across), along: F64(along) }
      if (across + along) % 2 == 0 and is_wanted(place) { places.push(place) }
    }
  }

  places
}

pub fn examine(retina: Retina, pose: Pose) -> Evidence {
  inside = measure(retina, pose, Offset { across: 0.0, along: 0.0 }, wing_places)

  // A moth stands out only if it's unlike even its closest matches, so the meeting of two surfaces
  // isn't taken for one.
  var beside = ring.map(middle => measure(retina, pose, middle, disc_places))
  beside.sort_with((first, second) => first.unlikeness(inside) < second.unlikeness(inside))
  beside.truncate(3)
  clutter = mean(edges_along(retina, pose, 4.0) + edges_along(retina, pose, 7.0))
  Evidence { edges: edges_along(retina, pose, 0.0), clutter, inside, beside }
}

fn edges_along(retina: Retina, pose: Pose, beyond: F64) -> List<F64> {
  outline.probes.map(probe => {
    (inner, outer) = probe.ends(pose, beyond)
    retina.edge(retina.nearest_index(inner.0, inner.1), retina.nearest_index(outer.0, outer.1))
  })
}

fn measure(retina: Retina, pose: Pose, middle: Offset, places: [Offset]) -> Patch {
  var tone = Tone {}, energy = 0.0, upright = 0.0, slanting = 0.0
  for place in places {
    (exact_x, exact_y) = pose.locate(middle + place)
    (x, y) = (nearest(exact_x), nearest(exact_y))
    across = retina.at(x + 1, y).light - retina.at(x - 1, y).light
    down = retina.at(x, y + 1).light - retina.at(x, y - 1).light
    tone += retina.at(x, y)
    energy += across * across + down * down
    upright += across * across - down * down
    slanting += 2.0 * across * down
  }

  count = F64(places.size)
  floored_energy = energy + faintest_texture * faintest_texture * count
  (x, y) = pose.locate(middle)
  Patch {
    x,
    y,
    tone: tone / count,
    roughness: (floored_energy / count).sqrt(),
    grain: (upright / floored_energy, slanting / floored_energy),
  }
}

fn Patch.unlikeness(self, other: Patch) -> F64 { @contrast_with(other) + @break_with(other) }

fn Patch.contrast_with(self, other: Patch) -> F64 { 1.6 * @tone.distance(other.tone) }

fn Patch.break_with(self, other: Patch) -> F64 {
  turn = (@grain.0 - other.grain.0).hypot(@grain.1 - other.grain.1)
  22.0 * turn + 14.0 * (@roughness / other.roughness).ln().abs()
}

// The sharpest third of the outline is left out, since any mortar line or crack can supply that.
pub fn Evidence.outline(self) -> Points {
  faintest = @edges.sorted()[..@edges.size * 2 / 3]
  points(70.0 * (mean(faintest) - 0.7 * @clutter))
}

// A patch of color with no edge round it is probably just part of the wall, and counts for little.
pub fn Evidence.contrast(self) -> Points {
  min(points(mean(@beside.map(patch => patch.contrast_with(@inside)))), 6 + 2 * @outline())
}

pub fn Evidence.texture(self) -> Points {
  points(mean(@beside.map(patch => patch.break_with(@inside))))
}

fn points(amount: F64) -> Points { amount.round().to_int_clamped(0, 99) }

fn mean(values: [F64]) -> F64 { values.sum() / F64(values.size) }
