// How much of a dawn is on show. While the bird hunts, nothing may give away what's still to come.
import ../rules/dawn { Dawn }
import ../rules/roost { Perch }
import ./timeline

// `visit` is the last that the bird has landed for, and `decided` counts those whose outcome has
// been seen. `selected` is the position of the moth that the player is going over.
pub type Showing = hunt(visit: Int, decided: Int) | result(selected: Size)

pub table Fate | label: Str {
  resting      | "resting"
  returned     | "returned"
  chased       | "chased away"
}

pub fn hunt_at(dawn: Dawn, seconds: F64) -> Showing {
  :hunt(
    visit: min(timeline.visit_at(seconds - timeline.lands_at), dawn.visits.size - 1),
    decided: min(timeline.decided_count(seconds), dawn.visits.size),
  )
}

pub fn Showing.decided_count(self, dawn: Dawn) -> Int {
  if self is :hunt(_, decided) { decided } else { dawn.visits.size }
}

// These are in the order of the perches.
pub fn Showing.fates(self, dawn: Dawn) -> List<Fate> {
  seen = dawn.visits[..@decided_count(dawn)]
  List.filled_by(dawn.perches.size, index => {
    if seen.any(visit => visit.outcome == :chased(index)) { return Fate.chased }
    if self is :hunt(_, _) { Fate.resting } else { Fate.returned }
  })
}

// A moth leaves the street as it's chased, and is put back afterward to be looked at.
pub fn Showing.on_street(self, dawn: Dawn) -> List<Perch> {
  if self is :result(_) { return dawn.perches }
  var resting = List<Perch>()
  for index, fate in @fates(dawn) {
    if fate == :resting { resting.push(dawn.perches[index]) }
  }

  resting
}
