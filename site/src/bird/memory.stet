// The pattern that the bird found last, which it keeps as a scrap of what it saw.
import json { Json }
import ../paint/color { ramp }
import ../paint/picture { Picture }
import ../paint/silhouette { Offset, Pose }
import ./evidence { Points, wing_places }
import ./retina { Retina, Tone, nearest }

// A perfect likeness adds this much to the bird's suspicion.
pub const full_likeness = 24

const scrap_width = 60
const scrap_height = 44

// The scrap is turned head up, so the bird knows the pattern at any angle.
pub data Memory { scrap: Picture }
pub Memory is Json

pub fn Memory.new(scene: Picture, pose: Pose) -> Memory {
  scrap = Picture.painted(scrap_width, scrap_height, (x, y) => {
    place = Offset { across: x - F64(scrap_width / 2), along: y - F64(scrap_height / 2) }
    (scene_x, scene_y) = pose.locate(place)
    scene.sample(scene_x, scene_y)
  })

  Memory { scrap }
}

// The tones of a pair of wings, in the order of `wing_places`.
pub type Pattern { tones: List<Tone> }

pub fn Memory.pattern(self) -> Pattern {
  pattern_at(Retina(@scrap), Pose { x: scrap_width / 2, y: scrap_height / 2, hour: 0 }, 0.0)
}

fn pattern_at(retina: Retina, pose: Pose, slip: F64) -> Pattern {
  tones = wing_places.map(place => {
    (x, y) = pose.locate(Offset { ..place, along: place.along + slip })
    retina.at(nearest(x), nearest(y))
  })

  Pattern { tones }
}

// How much the wings at a pose look like these. Both the colors and the markings have to agree.
pub fn Pattern.likeness(self, retina: Retina, pose: Pose) -> Points {
  same_color = ramp(13.0, 3.0, @mean().distance(pattern_at(retina, pose, 0.0).mean()))
  if same_color == 0.0 { return 0 }

  // Bands can make the outline seem a little higher or lower than it is.
  var best = 0.0
  for slip in -3..=3 {
    best = max(best, @correlation(pattern_at(retina, pose, F64(slip))))
  }

  (F64(full_likeness) * same_color * ramp(0.45, 0.92, best)).round()
    .to_int_clamped(0, full_likeness)
}

fn Pattern.mean(self) -> Tone {
  var total = Tone {}
  for tone in @tones { total += tone }
  total / F64(@tones.size)
}

// This is 1 if the two are light and dark in just the same places, and about 0 if they're
// unrelated.
fn Pattern.correlation(self, other: Pattern) -> F64 {
  (my_mean, their_mean) = (@mean().light, other.mean().light)

  // The spreads start above zero, so that a blank is like nothing.
  var shared = 0.0, my_spread = 1.0, their_spread = 1.0
  for at, tone in @tones {
    (mine, theirs) = (tone.light - my_mean, other.tones[at].light - their_mean)
    shared += mine * theirs
    my_spread += mine * mine
    their_spread += theirs * theirs
  }

  shared / (my_spread * their_spread).sqrt()
}
