// The bird's round of one scene: where it goes next, when it pecks, and what it learns. All that
// it's told along the way is whether something flew up.
import ../paint/picture { Picture }
import ../paint/silhouette { Pose }
import ./glance
import ./memory { Memory }
import ./retina { Retina }
import ./search { Sighting, is_compared, is_measured }

part proofs/round

// The bird pecks at whatever reaches `threshold`, until it has used up its pecks.
pub data Eagerness { threshold: Int, pecks: Size }

// Before it leaves, the bird stares at this many more places.
const last_looks = 2

// After a stop, the bird ignores everything this close. A moth that flies up clears more wall.
const looked_at_radius = 20
const vacated_radius = 44

pub type Act = peck | stare
pub data Move { act: Act, sighting: Sighting }
pub data Stop { move: Move, flew_up: Bool }

// The bird's next move, worked out from nothing but these four things. It's slow, so the game uses
// a `Round`, which is proved to make the same moves.
pub fn move_after(scene: Picture, known: Memory?, eagerness: Eagerness, stops: [Stop]) -> Move? {
  claim if result is some(move) {
    is_explained(move.sighting, scene, memory_after(stops, scene, known))
      and move.sighting.pose.is_inside(scene.width, scene.height)
  }

  choose(places_after(scene, known, stops), eagerness, stops)
}

// Every place that caught the bird's eye, scored with its latest find in mind.
pub fn places_after(scene: Picture, known: Memory?, stops: [Stop]) -> List<Sighting> {
  claim result.map(place => place.pose) == glance.places_to_look(Retina(scene))
  claim every place in result {
    is_explained(place, scene, memory_after(stops, scene, known))
  }

  search.appraise(search.survey(scene), Retina(scene), memory_after(stops, scene, known))
}

// Each of these stops is the bird's own next move after the ones before it.
pub spec fn is_begun(stops: [Stop], scene: Picture, known: Memory?, eagerness: Eagerness) -> Bool {
  every at, stop in stops {
    move_after(scene, known, eagerness, stops[..at]) == stop.move
  }
}

// The same, and after the last of them the bird leaves.
pub spec fn is_whole(stops: [Stop], scene: Picture, known: Memory?, eagerness: Eagerness) -> Bool {
  is_begun(stops, scene, known, eagerness) and move_after(scene, known, eagerness, stops) is none
}

// Its points were measured at that place in the scene, with this pattern in mind.
pub spec fn is_explained(sighting: Sighting, scene: Picture, in_mind: Memory?) -> Bool {
  opaque

  is_measured(sighting, Retina(scene)) and is_compared(sighting, Retina(scene), in_mind)
}

// The bird remembers its most recent find. If it has found nothing, it keeps what it knew before.
pub fn memory_after(stops: [Stop], scene: Picture, known: Memory?) -> Memory? {
  claim if stops.all(stop => not stop.flew_up) { result == known }
  claim every at, find in stops {
    if find.flew_up and every later in at + 1..stops.size { not stops[later].flew_up } {
      result == Memory(scene, find.move.sighting.pose)
    }
  }

  latest = stops.last_where(stop => stop.flew_up) else return known
  Memory(scene, latest.move.sighting.pose)
}

// A bird that has run out of pecks doesn't linger over something that it would have pecked.
fn choose(places: [Sighting], eagerness: Eagerness, stops: [Stop]) -> Move? {
  // It goes to the most suspicious place that it hasn't been near.
  claim if result is some(move) {
    places.has(move.sighting) and is_fresh(move.sighting.pose, stops) and every other in places {
      if is_fresh(other.pose, stops) { other.suspicion() <= move.sighting.suspicion() }
    }
  }

  claim if result is some(move) {
    match move.act {
      :peck => move.sighting.suspicion() >= eagerness.threshold
        and count_of(:peck, stops) < eagerness.pecks
      :stare => move.sighting.suspicion() < eagerness.threshold and count_of(:stare, stops) < 2
    }
  }

  // While it has a peck left, it never passes up something that reaches its threshold.
  claim if result?.act != :peck and count_of(:peck, stops) < eagerness.pecks {
    every place in places {
      if is_fresh(place.pose, stops) { place.suspicion() < eagerness.threshold }
    }
  }

  open = places.filter(place => not stops.any(stop => stop.rules_out(place.pose)))
  sighting = try open.max_by(place => place.suspicion())
  (act, limit) = if sighting.suspicion() >= eagerness.threshold {
    (Act.peck, eagerness.pecks)
  } else {
    (Act.stare, last_looks)
  }

  if stops.count(stop => stop.move.act == act) >= limit { return none }
  Move { act, sighting }
}

pub spec fn count_of(act: Act, stops: [Stop]) -> Int { stops.count(stop => stop.move.act == act) }

// A place is fresh if it's over 20 pixels from each wasted peck, and over 44 from each other stop.
pub spec fn is_fresh(place: Pose, stops: [Stop]) -> Bool {
  every stop in stops {
    (across, down) = (place.x - stop.move.sighting.pose.x, place.y - stop.move.sighting.pose.y)
    is_wasted = stop.move.act == :peck and not stop.flew_up
    across * across + down * down > if is_wasted { 20 * 20 } else { 44 * 44 }
  }
}

fn Stop.rules_out(self, place: Pose) -> Bool {
  radius = if @move.act == :peck and not @flew_up { looked_at_radius } else { vacated_radius }
  (across, down) = (place.x - @move.sighting.pose.x, place.y - @move.sighting.pose.y)
  across * across + down * down <= radius * radius
}

pub type Round {
  pub readonly scene: Picture,
  pub readonly known: Memory?,  // What the bird knew when it arrived.
  pub readonly eagerness: Eagerness,
  pub readonly stops: List<Stop>,
  pub readonly in_mind: Memory?,
  retina: Retina,
  surveyed: List<Sighting>,
  places: List<Sighting>,
}
  claim identical(@retina, Retina(@scene)) and @surveyed == search.survey(@scene)
  claim @in_mind == memory_after(@stops, @scene, @known)
  claim @places == search.appraise(@surveyed, @retina, @in_mind)

pub fn Round.new(take scene: Picture, known: Memory?, eagerness: Eagerness) -> Round {
  claim result.scene == scene and result.known == known and result.eagerness == eagerness
  claim result.stops.is_empty()

  (retina, surveyed) = (Retina(scene), search.survey(scene))
  places = search.appraise(surveyed, retina, known)
  Round { scene, known, eagerness, stops: [], in_mind: known, retina, surveyed, places }
}

// This is none when the bird leaves.
pub fn Round.next_move(self) -> Move? {
  claim result == move_after(@scene, @known, @eagerness, @stops)

  choose(@places, @eagerness, @stops)
}

pub fn Round.note(edit self, stop: Stop) {
  claim @scene == old @scene and @known == old @known and @eagerness == old @eagerness
  claim @stops == old @stops + [stop]

  @stops.push(stop)
  if stop.flew_up {
    @in_mind = memory_after(@stops, @scene, @known)
    @places = search.appraise(@surveyed, @retina, @in_mind)
  }
}
