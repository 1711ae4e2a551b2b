// What the bird would make of a moth that rested alone on each of the chalk marks.
import ../bird/memory { Memory }
import ../bird/retina { Retina }
import ../bird/search { Sighting, is_compared, is_measured }
import ../paint/picture { Picture }
import ../paint/silhouette { Pose }
import ./hunt
import ./layout { Point }
import ./moth { Moth }
import ./roost { Perch }

// One moth's sightings, in the order of the marks.
pub data Trial { sightings: List<Sighting> }

// The position of the mark with the fewest points, or on a tie the earliest.
pub fn Trial.best_mark(self) -> Int? {
  claim (result is none) == @sightings.is_empty()
  claim if result is some(best) {
    0 <= best < @sightings.size and every at, sighting in @sightings {
      (fewest, points) = (@sightings[best].suspicion(), sighting.suspicion())
      if at < best { fewest < points } else { fewest <= points }
    }
  }

  fewest = try @sightings.map(sighting => sighting.suspicion()).min()
  @sightings.find_where(sighting => sighting.suspicion() == fewest)
}

// These are the points that the bird gives to just that place, in a hunt's scene with no other
// moth.
spec fn is_seen_alone(sighting: Sighting, street: Picture, perch: Perch, known: Memory?) -> Bool {
  sighting.pose == Pose { x: perch.spot.x, y: perch.spot.y, hour: perch.moth.genes.angle }
    and any retina: Retina {
      retina.is_of(hunt.scene_of(street, [perch]))
        and is_measured(sighting, retina)
        and is_compared(sighting, retina, known)
    }
}

// A full nursery on six marks is 144 scenes, so this runs as Wasm.
export fn try_moths(street: Picture, moths: [Moth], marks: [Point], known: Memory?) -> List<Trial> {
  claim result.size == moths.size and every at, trial in result {
    trial.sightings.size == marks.size and every mark, sighting in trial.sightings {
      is_seen_alone(sighting, street, Perch { moth: moths[at], spot: marks[mark] }, known)
    }
  }

  if marks.is_empty() { return moths.map(_ => Trial { sightings: [] }) }
  var eye = Eye { scene: street, retina: Retina(street) }, trials = List<Trial>()
  for moth in moths {
    var sightings = List<Sighting>()
    for spot in marks {
      sightings.push(eye.look_at(street, Perch { moth: copy moth, spot }, known))
    }

    trials.push(Trial { sightings })
  }

  trials
}

// The last scene that was looked at, which differs from the next by only two moths.
type Eye { scene: Picture, retina: Retina }
  claim @retina.is_of(@scene)

fn Eye.look_at(edit self, street: Picture, perch: Perch, known: Memory?) -> Sighting {
  proved require @scene.width == street.width and @scene.height == street.height
  claim @scene.width == street.width and @scene.height == street.height
  claim is_seen_alone(result, street, perch, known)

  scene = hunt.scene_of(street, [perch])
  @retina.follow(@scene, scene)
  @scene = scene
  pose = Pose { x: perch.spot.x, y: perch.spot.y, hour: perch.moth.genes.angle }
  sighting = search.appraise([search.sighting_at(@retina, pose)], @retina, known)[0]
  prove @retina.is_of(hunt.scene_of(street, [perch]))
  prove is_measured(sighting, @retina) and is_compared(sighting, @retina, known)
  sighting
}
