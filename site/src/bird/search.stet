// The places in one scene that catch the bird's eye, and how suspicious it finds each.
import json { Json }
import ../paint/picture { Picture }
import ../paint/silhouette { Pose }
import ./evidence { Points }
import ./glance
import ./memory { Memory }
import ./retina { Retina }

pub table Cue | label: Str {
  outline     | "Outline"
  contrast    | "Contrast"
  texture     | "Broken texture"
  likeness    | "Known pattern"
}

pub data Sighting {
  pose: Pose,
  outline: Points,
  contrast: Points,
  texture: Points,
  likeness: Points = 0,
}

pub Sighting is Json

pub fn Sighting.points(self, cue: Cue) -> Points {
  match cue {
    :outline => @outline
    :contrast => @contrast
    :texture => @texture
    :likeness => @likeness
  }
}

pub fn Sighting.suspicion(self) -> Int { @outline + @contrast + @texture + @likeness }

pub fn Sighting.strongest_cue(self) -> Cue {
  claim every cue: Cue { @points(cue) <= @points(result) }

  var strongest = Cue.outline
  for cue in Cue.all {
    if @points(cue) > @points(strongest) { strongest = cue }
  }

  strongest
}

// This is the heaviest work on the page, so it runs as Wasm.
export fn survey(scene: Picture) -> List<Sighting> {
  retina = Retina(scene)
  glance.places_to_look(retina).map(pose => sighting_at(retina, pose))
}

pub fn sighting_at(retina: Retina, pose: Pose) -> Sighting {
  seen = evidence.examine(retina, pose)
  Sighting { pose, outline: seen.outline(), contrast: seen.contrast(), texture: seen.texture() }
}

// Looks at every place afresh with this pattern in mind, in place of any other.
pub fn appraise(places: [Sighting], retina: Retina, in_mind: Memory?) -> List<Sighting> {
  known = in_mind else return places.list()
  pattern = known.pattern()
  places.map(place => Sighting { ..place, likeness: pattern.likeness(retina, place.pose) })
}
