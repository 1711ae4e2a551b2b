// The places in one scene that catch the bird's eye, and how suspicious it finds each.
import json { Json }
import ../paint/picture { Picture }
import ../paint/silhouette { Pose }
import ./evidence { Points }
import ./glance
import ./memory { Memory }
import ./retina { Retina }

pub table Cue | label: Str {
  outline     | "Outline"
  contrast    | "Contrast"
  texture     | "Broken texture"
  likeness    | "Known pattern"
}

pub data Sighting {
  pose: Pose,
  outline: Points,
  contrast: Points,
  texture: Points,
  likeness: Points = 0,
}

pub Sighting is Json

pub fn Sighting.points(self, cue: Cue) -> Points {
  match cue {
    :outline => @outline
    :contrast => @contrast
    :texture => @texture
    :likeness => @likeness
  }
}

pub fn Sighting.suspicion(self) -> Int {
  claim result == Cue.all.sum(cue => @points(cue))

  @outline + @contrast + @texture + @likeness
}

pub fn Sighting.strongest_cue(self) -> Cue {
  claim every cue: Cue { @points(cue) <= @points(result) }

  var strongest = Cue.outline
  for cue in Cue.all {
    if @points(cue) > @points(strongest) { strongest = cue }
  }

  strongest
}

// This is the heaviest work on the page, so it runs as Wasm.
export fn survey(scene: Picture) -> List<Sighting> {
  claim result.map(place => place.pose) == glance.places_to_look(Retina(scene))
  claim every place in result { is_measured(place, Retina(scene)) and place.likeness == 0 }

  retina = Retina(scene)
  glance.places_to_look(retina).map(pose => sighting_at(retina, pose))
}

// The points are those of the evidence at that place, which is what a close-up draws.
pub spec fn is_measured(sighting: Sighting, retina: Retina) -> Bool {
  seen = evidence.examine(retina, sighting.pose)
  sighting.outline == seen.outline()
    and sighting.contrast == seen.contrast()
    and sighting.texture == seen.texture()
}

// The points for a known pattern are for this one, and there are none if the bird knows none.
pub spec fn is_compared(sighting: Sighting, retina: Retina, in_mind: Memory?) -> Bool {
  known = in_mind else return sighting.likeness == 0
  sighting.likeness == known.pattern().likeness(retina, sighting.pose)
}

pub fn sighting_at(retina: Retina, pose: Pose) -> Sighting {
  claim result.pose == pose and is_measured(result, retina) and result.likeness == 0

  seen = evidence.examine(retina, pose)
  Sighting { pose, outline: seen.outline(), contrast: seen.contrast(), texture: seen.texture() }
}

// Looks at every place afresh with this pattern in mind, in place of any other.
pub fn appraise(places: [Sighting], retina: Retina, in_mind: Memory?) -> List<Sighting> {
  claim result.size == places.size
  claim every at, place in result {
    place == Sighting { ..places[at], likeness: place.likeness }
      and is_compared(place, retina, in_mind)
  }

  known = in_mind else return places.map(place => Sighting { ..place, likeness: 0 })
  pattern = known.pattern()
  places.map(place => Sighting { ..place, likeness: pattern.likeness(retina, place.pose) })
}
