// The adults that can breed today, and how they have been paired.
import json { Json }
import ./layout { Point }
import ./moth { Moth }
import ./roost { Perch }

pub const max_pairs = 3

// This many wild moths join those that came home.
pub const wild_visitors = 2

// A wild moth was never released, so it has no spot.
pub data Adult { moth: Moth, rested_at: Point? = none }
pub Adult is Json

pub fn Adult.perch(self) -> Perch? { Perch { moth: @moth, spot: try @rested_at } }

// These are positions in the shed's list of adults.
pub data Pair { mother: Size, father: Size } where mother != father
pub Pair is Json

pub fn Pair.has(self, adult: Int) -> Bool {
  claim result == [Int(@mother), Int(@father)].has(adult)

  @mother == adult or @father == adult
}

pub type Shed { pub readonly adults: List<Adult>, pub readonly pairs: List<Pair> }
  claim @pairs.size <= max_pairs
  claim every pair in @pairs { pair.mother < @adults.size and pair.father < @adults.size }
  // No moth has two mates.
  // allow(slow-guard): There are three pairs at most.
  claim every first in 0..@pairs.size {
    every second in 0..@pairs.size {
      first == second
        or not (@pairs[first].has(@pairs[second].mother)
          or @pairs[first].has(@pairs[second].father))
    }
  }

pub Shed is Json

pub fn Shed.new(take adults: List<Adult>) -> Shed { Shed { adults, pairs: [] } }

pub fn Shed.is_full(self) -> Bool { @pairs.size == max_pairs }

pub fn Shed.is_single(self, adult: Int) -> Bool {
  0 <= adult < @adults.size and not @pairs.any(pair => pair.has(adult))
}

// These are two single moths, and a box is free.
pub spec fn Shed.can_pair(self, mother: Int, father: Int) -> Bool {
  mother != father and @pairs.size < 3 and every adult in [mother, father] {
    0 <= adult < @adults.size
      and every pair in @pairs { pair.mother != adult and pair.father != adult }
  }
}

// Returns false, and changes nothing, if they can't be paired.
pub fn Shed.pair(edit self, mother: Int, father: Int) -> Bool {
  claim result == (old self).can_pair(mother, father)
  claim @adults == old @adults
  claim @pairs == if result { old @pairs + [Pair { mother, father }] } else { old @pairs }

  if mother == father or @is_full() or not @is_single(mother) or not @is_single(father) {
    return false
  }

  @pairs.push(Pair { mother, father })
  true
}

pub spec fn Shed.pairs_without(self, adult: Int) -> [Pair] {
  @pairs.filter(pair => pair.mother != adult and pair.father != adult)
}

// Parts a moth from its mate, if it has one.
pub fn Shed.part(edit self, adult: Int) {
  claim @adults == old @adults
  claim @pairs == (old self).pairs_without(adult)

  if @pairs.find_where(pair => pair.has(adult)) is some(at) { @pairs.remove(at) }
}
