// One dawn's hunt. This is the only place where the bird and the moths meet: the moths are painted
// onto the street, the bird is handed the picture, and its pecks are checked against the perches.
import ../bird/memory { Memory, full_likeness }
import ../bird/retina { Retina }
import ../bird/round { Eagerness, Round, Stop }
import ../paint/picture { Picture }
import ../paint/silhouette { Pose }
import ../paint/wings
import ./dawn { Dawn }
import ./genes { Genes }
import ./roost { Perch }

pub data Hunt { dawn: Dawn, memory: Memory? }

pub fn scene_of(street: Picture, perches: [Perch]) -> Picture {
  claim result.width == street.width and result.height == street.height

  var scene = copy street
  for perch in perches {
    wings.paint(edit scene, perch.moth.looks(), perch.spot.x, perch.spot.y)
  }

  scene
}

pub fn hunt(street: Picture, perches: [Perch], memory: Memory?, eagerness: Eagerness) -> Hunt {
  claim result.dawn.perches == perches
  claim every visit in result.dawn.visits {
    visit.sighting.pose.is_inside(street.width, street.height)
  }

  claim if result.dawn.visits.all(visit => visit.outcome is not :chased(_)) {
    identical(result.memory, memory)
  }

  // Where the bird goes, when it leaves and what it learns all follow from the pixels, what it knew
  // and which pecks flushed something. The perches have no other say. bird/proofs/round.stet has
  // what follows from this.
  claim round.is_whole(result.dawn.stops(), scene_of(street, perches), memory, eagerness)
  claim result.memory == round.memory_after(result.dawn.stops(), scene_of(street, perches), memory)

  var bird = Round(scene_of(street, perches), memory, eagerness), dawn = Dawn(perches)
  spec scene = bird.scene
  while bird.next_move() is some(move) {
    invariant bird.scene == scene and bird.known == memory and bird.eagerness == eagerness
    invariant dawn.perches == perches and dawn.stops() == bird.stops
    invariant round.is_begun(bird.stops, scene, memory, eagerness)

    flew_up = match move.act {
      :peck => dawn.peck(move.sighting)
      :stare => {
        dawn.pass_over(move.sighting)
        false
      }
    }

    prove dawn.visits[dawn.visits.size - 1].stop() == Stop { move, flew_up }
    bird.note(Stop { move, flew_up })
  }

  Hunt { dawn, memory: bird.in_mind }
}

// Whether a moth with these looks would get at least a third of the points for a known pattern.
pub fn looks_familiar(known: Memory, looks: Genes) -> Bool {
  var card = Picture.painted(64, 64, (_, _) => wings.ground_color(looks))
  wings.paint(edit card, looks, 32, 32)
  known.pattern().likeness(Retina(card), Pose { x: 32, y: 32, hour: looks.angle }) * 3
    >= full_likeness
}
