// One dawn's hunt. This is the only place where the bird and the moths meet: the moths are painted
// onto the street, the bird is handed the picture, and its pecks are checked against the perches.
import ../bird/memory { Memory, full_likeness }
import ../bird/retina { Retina }
import ../bird/search { Search }
import ../paint/picture { Picture }
import ../paint/silhouette { Pose }
import ../paint/wings
import ./dawn { Dawn, Visit }
import ./genes { Genes }
import ./roost { Perch }

// The bird pecks at whatever reaches `threshold`, until it has used up its pecks.
pub data Eagerness { threshold: Int, pecks: Size }

// Before it leaves, the bird stares at this many more places.
const last_looks = 2

// After a visit, the bird ignores everything this close. A moth that flies up clears more wall.
const looked_at_radius = 20.0
const vacated_radius = 44.0

pub data Hunt { dawn: Dawn, memory: Memory? }

pub fn scene_of(street: Picture, perches: [Perch]) -> Picture {
  var scene = copy street
  for perch in perches {
    wings.paint(edit scene, perch.moth.looks(), perch.spot.x, perch.spot.y)
  }

  scene
}

pub fn hunt(street: Picture, perches: [Perch], memory: Memory?, eagerness: Eagerness) -> Hunt {
  claim result.dawn.perches == perches
  claim if result.dawn.visits.all(visit => visit.outcome is not :chased(_)) {
    identical(result.memory, memory)
  }

  scene = scene_of(street, perches)
  var search = Search(scene), dawn = Dawn(perches)
  if memory is some(known) { search.bear_in_mind(known) }
  peck_around(edit search, edit dawn, scene, eagerness)
  linger(edit search, edit dawn, eagerness)
  Hunt { memory: memory_after(dawn.visits, scene, memory), dawn }
}

fn peck_around(edit search: Search, edit dawn: Dawn, scene: Picture, eagerness: Eagerness) {
  claim dawn.perches == old dawn.perches

  for _ in 0..eagerness.pecks {
    invariant dawn.perches == old dawn.perches

    sighting = search.most_suspicious() else return
    if sighting.suspicion() < eagerness.threshold { return }
    if dawn.peck(sighting) {
      search.cross_off(sighting.pose, vacated_radius)
      search.bear_in_mind(Memory(scene, sighting.pose))
    } else {
      search.cross_off(sighting.pose, looked_at_radius)
    }
  }
}

// A bird that has run out of pecks doesn't linger over something that it would have pecked.
fn linger(edit search: Search, edit dawn: Dawn, eagerness: Eagerness) {
  claim dawn.perches == old dawn.perches

  for _ in 0..last_looks {
    invariant dawn.perches == old dawn.perches

    sighting = search.most_suspicious() else return
    if sighting.suspicion() >= eagerness.threshold { return }
    dawn.pass_over(sighting)
    search.cross_off(sighting.pose, vacated_radius)
  }
}

// The bird remembers its most recent find. If it has found nothing, it keeps what it knew before.
pub fn memory_after(visits: [Visit], scene: Picture, before: Memory?) -> Memory? {
  claim if visits.all(visit => visit.outcome is not :chased(_)) { identical(result, before) }

  latest = visits.last_where(visit => visit.outcome is :chased(_)) else return before
  Memory(scene, latest.sighting.pose)
}

// Whether a moth with these looks would get at least a third of the points for a known pattern.
pub fn looks_familiar(known: Memory, looks: Genes) -> Bool {
  var card = Picture.painted(64, 64, (_, _) => wings.ground_color(looks))
  wings.paint(edit card, looks, 32, 32)
  known.pattern().likeness(Retina(card), Pose { x: 32, y: 32, hour: looks.angle }) * 3
    >= full_likeness
}
