// Draws one moment of a hunt: the bird, what it's peering at, and the moths that it has put up.
import browser
import math { pi }
import ../paint/color { ramp }
import ../rules/dawn { Dawn, Visit }
import ../rules/layout { Point }
import ../rules/roost { Perch }
import ./flutter
import ./great_tit { Stance }
import ./overlay
import ./timeline { lands_at, pecks_at }

const way_in = Stance { x: -20.0, y: 30.0, facing: 1.0 }
const way_out = Stance { x: 1100.0, y: -60.0, facing: 1.0 }

// The bird peers from this far away, so that it doesn't hide what it's looking at.
const standoff = 40.0

pub fn draw(pen: CanvasRenderingContext2D, dawn: Dawn, seconds: F64) {
  current = timeline.visit_at(seconds)
  into_visit = seconds - timeline.start_of(current)
  if dawn.visits.get(current) is some(visit) and into_visit > lands_at {
    overlay.ring(pen, place_of(visit), overlay.gold, is_dashed: true)
  }

  great_tit.draw(pen, stance_at(dawn.visits, current, into_visit))
  for at, visit in dawn.visits {
    since_peck = seconds - timeline.start_of(at) - pecks_at
    if 0.0 < since_peck < 1.5 { draw_outcome(pen, dawn, visit, since_peck) }
  }
}

fn place_of(visit: Visit) -> Point { Point { x: visit.sighting.pose.x, y: visit.sighting.pose.y } }

fn stance_at(visits: [Visit], current: Int, seconds: F64) -> Stance {
  from = if visits.get(current - 1) is some(visit) { beside(visit) } else { way_in }
  visit = visits.get(current) else return flying(from, way_out, seconds / 1.1)
  perched = beside(visit)
  if seconds < lands_at { return flying(from, perched, seconds / lands_at) }

  lunge = if visit.outcome == :passed_over {
    0.0
  } else {
    ramp(0.16, 0.0, (seconds - pecks_at).abs())
  }

  cock_of_head = 0.1 * ((seconds - lands_at) * 9.0).sin()
  Stance { ..perched, x: perched.x + perched.facing * standoff * lunge, tilt: cock_of_head }
}

// The bird keeps to the side of a place that's nearer the tree, so it stays in the picture.
fn beside(visit: Visit) -> Stance {
  pose = visit.sighting.pose
  facing = if pose.x < layout.width / 2 { -1.0 } else { 1.0 }
  Stance { x: F64(pose.x) - facing * standoff, y: F64(pose.y), facing }
}

fn flying(from: Stance, to: Stance, progress: F64) -> Stance {
  eased = ramp(0.0, 1.0, progress)
  Stance {
    x: from.x + (to.x - from.x) * eased,
    y: from.y + (to.y - from.y) * eased - 46.0 * (eased * pi).sin(),
    facing: if to.x < from.x { -1.0 } else { 1.0 },
    tilt: 0.22,
    wing: (progress * 22.0).cos(),
  }
}

fn draw_outcome(pen: CanvasRenderingContext2D, dawn: Dawn, visit: Visit, seconds: F64) {
  match visit.outcome {
    :chased(index) => {
      draw_fleeing(pen, dawn.perches[index], seconds)
      overlay.label(pen, place_of(visit), "{dawn.perches[index].moth.name} is seen!", overlay.red)
    }
    :nothing_there => overlay.label(pen, place_of(visit), "Nothing there", overlay.gold)
    :passed_over => overlay.label(pen, place_of(visit), "Not sure enough to peck", overlay.green)
  }
}

fn draw_fleeing(pen: CanvasRenderingContext2D, perch: Perch, seconds: F64) {
  away = if perch.spot.x < layout.width / 2 { -1.0 } else { 1.0 }
  x = F64(perch.spot.x) + away * 70.0 * seconds + 22.0 * (seconds * 11.0).sin()
  y = F64(perch.spot.y) - 110.0 * seconds - 190.0 * seconds * seconds
  flutter.draw(pen, perch.moth.looks(), x, y, 1.0, seconds)
}
