// The bird's search of one scene. All that it's given is the picture and what it remembers.
import json { Json }
import ../paint/picture { Picture }
import ../paint/silhouette { Pose }
import ./evidence { Points }
import ./glance
import ./memory { Memory }
import ./retina { Retina }

pub table Cue | label: Str {
  outline     | "Outline"
  contrast    | "Contrast"
  texture     | "Broken texture"
  likeness    | "Known pattern"
}

pub data Sighting {
  pose: Pose,
  outline: Points,
  contrast: Points,
  texture: Points,
  likeness: Points = 0,
}

pub Sighting is Json

pub fn Sighting.points(self, cue: Cue) -> Points {
  match cue {
    :outline => @outline
    :contrast => @contrast
    :texture => @texture
    :likeness => @likeness
  }
}

pub fn Sighting.suspicion(self) -> Int { @outline + @contrast + @texture + @likeness }

pub fn Sighting.strongest_cue(self) -> Cue {
  claim every cue: Cue { @points(cue) <= @points(result) }

  var strongest = Cue.outline
  for cue in Cue.all {
    if @points(cue) > @points(strongest) { strongest = cue }
  }

  strongest
}

pub type Search { retina: Retina, unvisited: List<Sighting> }

pub fn Search.new(scene: Picture) -> Search {
  Search { retina: Retina(scene), unvisited: survey(scene) }
}

// This is the heaviest work on the page, so it runs as Wasm.
export fn survey(scene: Picture) -> List<Sighting> {
  retina = Retina(scene)
  glance.places_to_look(retina).map(pose => sighting_at(retina, pose))
}

pub fn sighting_at(retina: Retina, pose: Pose) -> Sighting {
  seen = evidence.examine(retina, pose)
  Sighting { pose, outline: seen.outline(), contrast: seen.contrast(), texture: seen.texture() }
}

// Looks at every place afresh with this pattern in mind, in place of any other.
pub fn Search.bear_in_mind(edit self, memory: Memory) {
  pattern = memory.pattern()
  for edit sighting in @unvisited { sighting.likeness = pattern.likeness(@retina, sighting.pose) }
}

pub fn Search.most_suspicious(self) -> Sighting? {
  @unvisited.max_by(sighting => sighting.suspicion())
}

// Loses interest in everything within `radius` pixels of a place.
pub fn Search.cross_off(edit self, place: Pose, radius: F64) {
  @unvisited.retain(
    other => F64(other.pose.x - place.x).hypot(F64(other.pose.y - place.y)) > radius
  )
}
