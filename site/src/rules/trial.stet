// What the bird would make of a moth that rested alone on each of the chalk marks.
import ../bird/memory { Memory }
import ../bird/retina { Retina }
import ../bird/search { Sighting, is_compared, is_measured }
import ../paint/picture { Picture }
import ../paint/silhouette { Pose }
import ./hunt
import ./layout { Point }
import ./moth { Moth }
import ./roost { Perch }

// One moth's sightings, in the order of the marks.
pub data Trial { sightings: List<Sighting> }

// The position of the mark with the fewest points, or on a tie the earliest.
pub fn Trial.best_mark(self) -> Int? {
  claim (result is none) == @sightings.is_empty()
  claim if result is some(best) {
    0 <= best < @sightings.size and every at, sighting in @sightings {
      (fewest, points) = (@sightings[best].suspicion(), sighting.suspicion())
      if at < best { fewest < points } else { fewest <= points }
    }
  }

  fewest = try @sightings.map(sighting => sighting.suspicion()).min()
  @sightings.find_where(sighting => sighting.suspicion() == fewest)
}

// These are the points that the bird gives to just that place, in a hunt's scene with no other
// moth. A scene has only one retina, as retina.stet proves.
spec fn is_seen_alone(sighting: Sighting, street: Picture, perch: Perch, known: Memory?) -> Bool {
  sighting.pose == Pose { x: perch.spot.x, y: perch.spot.y, hour: perch.moth.genes.angle }
    and any retina: Retina {
      retina.is_of(hunt.scene_of(street, [perch]))
        and is_measured(sighting, retina)
        and is_compared(sighting, retina, known)
    }
}

spec fn Trial.is_of(self, moth: Moth, street: Picture, marks: [Point], known: Memory?) -> Bool {
  @sightings.size == marks.size and every at, sighting in @sightings {
    is_seen_alone(sighting, street, Perch { moth, spot: marks[at] }, known)
  }
}

// A full nursery on six marks is 144 scenes, so this runs as Wasm.
export fn try_moths(street: Picture, moths: [Moth], marks: [Point], known: Memory?) -> List<Trial> {
  claim result.size == moths.size
    and every at, trial in result { trial.is_of(moths[at], street, marks, known) }

  if marks.is_empty() { return moths.map(_ => Trial { sightings: [] }) }
  var eye = Eye { scene: street, retina: Retina(street) }, trials = List<Trial>()
  for moth in moths { trials.push(eye.try_moth(street, moth, marks, known)) }
  trials
}

// The last scene that was looked at, which differs from the next by only two moths.
type Eye { scene: Picture, retina: Retina }
  claim @retina.is_of(@scene)

fn Eye.try_moth(edit self, street: Picture, moth: Moth, marks: [Point], known: Memory?) -> Trial {
  proved require @scene.width == street.width and @scene.height == street.height
  claim @scene.width == street.width and @scene.height == street.height
  claim result.is_of(moth, street, marks, known)

  var sightings = List<Sighting>()
  for spot in marks {
    sightings.push(@look_at(street, Perch { moth: copy moth, spot }, known))
  }

  Trial { sightings }
}

fn Eye.look_at(edit self, street: Picture, perch: Perch, known: Memory?) -> Sighting {
  proved require @scene.width == street.width and @scene.height == street.height
  claim @scene.width == street.width and @scene.height == street.height
  claim is_seen_alone(result, street, perch, known)

  scene = hunt.scene_of(street, [perch])
  @retina.follow(@scene, scene)
  @scene = scene
  pose = Pose { x: perch.spot.x, y: perch.spot.y, hour: perch.moth.genes.angle }
  search.appraise([search.sighting_at(@retina, pose)], @retina, known)[0]
}
