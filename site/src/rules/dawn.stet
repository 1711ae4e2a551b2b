// The record of one dawn: where the bird went, and what became of each moth.
import json { Json }
import ../bird/round { Move, Stop }
import ../bird/search { Sighting }
import ../paint/silhouette { reach }
import ./roost { Perch, are_apart }

// A peck startles a moth whose middle is within this many pixels of it, each way.
const beak_reach = 18

// `chased` holds the moth's position in the dawn's list of perches.
pub type Outcome = chased(Size) | nothing_there | passed_over
pub Outcome is Json

pub data Visit { sighting: Sighting, outcome: Outcome }
pub Visit is Json

// A visit as the bird knows it, which doesn't say which moth flew up.
pub fn Visit.stop(self) -> Stop {
  claim result.move.sighting == @sighting
  claim (result.move.act == :stare) == (@outcome == :passed_over)
  claim result.flew_up == (@outcome is :chased(_))

  act: round.Act = if @outcome == :passed_over { :stare } else { :peck }
  Stop { move: Move { act, sighting: @sighting }, flew_up: @outcome is :chased(_) }
}

pub type Dawn { pub readonly perches: List<Perch>, pub readonly visits: List<Visit> }
  // A moth is only chased by a peck that landed on it, so each discovery has a sighting to show.
  claim every visit in @visits {
    if visit.outcome is :chased(index) {
      index < @perches.size and lands_on(visit.sighting, @perches[index])
    }
  }
  // A peck is only wasted if any moth that it landed on had already gone.
  // allow(slow-guard): A dawn has fewer than twenty visits, and a dozen moths at most.
  claim every at, visit in @visits {
    every index, perch in @perches {
      if visit.outcome == :nothing_there and lands_on(visit.sighting, perch) {
        any earlier in 0..at { @visits[earlier].outcome == :chased(index) }
      }
    }
  }
  // No moth is chased twice.
  // allow(slow-guard): A dawn has fewer than twenty visits.
  claim every first in 0..@visits.size {
    every second in 0..@visits.size {
      first == second
        or @visits[first].outcome is not :chased(_)
        or @visits[first].outcome != @visits[second].outcome
    }
  }

pub Dawn is Json

pub fn lands_on(sighting: Sighting, perch: Perch) -> Bool {
  spec across = sighting.pose.x - perch.spot.x
  spec down = sighting.pose.y - perch.spot.y
  claim result == (-18 <= across <= 18 and -18 <= down <= 18)

  // A moth is never chased from further off than its own paint can reach.
  claim if result { across * across + down * down < reach * reach }

  (x, y) = (sighting.pose.x, sighting.pose.y)
  perch.spot.x - beak_reach <= x <= perch.spot.x + beak_reach
    and perch.spot.y - beak_reach <= y <= perch.spot.y + beak_reach
}

// The order of the perches can't matter, since a peck never has two moths to choose from.
pub proof fn a_peck_lands_on_one_moth(sighting: Sighting, first: Perch, second: Perch) {
  require are_apart(first.spot, second.spot)
  claim not (lands_on(sighting, first) and lands_on(sighting, second))
}

pub fn Dawn.new(take perches: List<Perch>) -> Dawn { Dawn { perches, visits: [] } }

pub fn Dawn.stops(self) -> List<Stop> { @visits.map(visit => visit.stop()) }

pub fn Dawn.is_chased(self, index: Size) -> Bool {
  claim result == any visit in @visits { visit.outcome == :chased(index) }

  @visits.any(visit => visit.outcome == :chased(index))
}

// Returns whether a moth flew up, which is all that the bird is ever told.
pub fn Dawn.peck(edit self, sighting: Sighting) -> Bool {
  claim @perches == old @perches
  claim result
    == any index, perch in @perches { lands_on(sighting, perch) and not old @is_chased(index) }
  claim @visits.size == old @visits.size + 1 and @visits[..old @visits.size] == old @visits
  claim @visits[@visits.size - 1].sighting == sighting
  claim result == (@visits[@visits.size - 1].outcome is :chased(_))
  claim @visits[@visits.size - 1].outcome != :passed_over

  for index, perch in @perches {
    if lands_on(sighting, perch) and not @is_chased(index) {
      @visits.push(Visit { sighting, outcome: :chased(index) })
      return true
    }
  }

  @visits.push(Visit { sighting, outcome: :nothing_there })
  false
}

// The bird stares at a place, and decides that it's only wall.
pub fn Dawn.pass_over(edit self, sighting: Sighting) {
  claim @perches == old @perches
  claim @visits == old @visits + [Visit { sighting, outcome: :passed_over }]

  @visits.push(Visit { sighting, outcome: :passed_over })
}

pub data Fates { returned: List<Perch> = [], chased: List<Perch> = [] }

pub fn Dawn.fates(self) -> Fates {
  // Each released moth is counted once, as returned or as chased away.
  claim is_permutation(result.returned + result.chased, @perches)
  claim result.returned.size + result.chased.size == @perches.size
  claim every index, perch in @perches {
    if @is_chased(index) { result.chased.has(perch) } else { result.returned.has(perch) }
  }

  var fates = Fates {}
  for index, perch in @perches {
    if @is_chased(index) { fates.chased.push(perch) } else { fates.returned.push(perch) }
  }

  fates
}
