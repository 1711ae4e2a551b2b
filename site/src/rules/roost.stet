// The evening's moths, and the spot that has been chosen for each.
import json { Json }
import random { Rng }
import ../paint/silhouette { reach }
import ../street/street { Street }
import ./layout { Point, Surface }
import ./moth { Moth }

part proofs/roost

// No moth is this close to another, so one can't be hidden under another's wings.
pub const wingspan = 62

// The most that a night can hold. They always fit on the street, wherever the others have been put.
pub const most_guests = 12

pub data Guest { moth: Moth, spot: Point? = none }
pub Guest is Json

pub data Perch { moth: Moth, spot: Point }
pub Perch is Json

pub type Refusal = outside_the_areas | bare_boards | crowded

pub type Roost { pub readonly guests: List<Guest> }
  // Moths rest only on brick, bark or posters.
  claim every guest in @guests {
    if guest.spot is some(spot) { is_on_a_surface(spot) }
  }
  // allow(slow-guard): A roost has a dozen moths at most.
  claim every first in 0..@guests.size {
    every second in 0..@guests.size {
      first == second or not are_touching(@guests[first].spot, @guests[second].spot)
    }
  }

pub Roost is Json

pub fn is_on_a_surface(spot: Point) -> Bool {
  claim result == any surface: Surface { surface.holds(spot) }

  Surface.brick.holds(spot) or Surface.bark.holds(spot) or Surface.posters.holds(spot)
}

// There's room between them for all that the painter may put round each.
pub spec fn are_apart(first: Point, second: Point) -> Bool {
  (across, down) = (first.x - second.x, first.y - second.y)
  across * across + down * down > (2 * reach) * (2 * reach)
}

fn are_touching(first: Point?, second: Point?) -> Bool {
  claim result == (first is some(one) and second is some(other) and not are_apart(one, other))

  first is some(one) and second is some(other) and one.is_within(wingspan, other)
}

// Each is in one of the three areas, and clear of the others.
pub spec fn are_well_placed(perches: [Perch]) -> Bool {
  every at, perch in perches {
    is_on_a_surface(perch.spot)
      and every earlier in 0..at { are_apart(perches[earlier].spot, perch.spot) }
  }
}

pub fn Roost.new(moths: [Moth]) -> Roost {
  claim result.moths() == moths and result.waiting_count() == moths.size

  Roost { guests: moths.map(moth => Guest { moth }) }
}

pub fn Roost.moths(self) -> List<Moth> { @guests.map(guest => guest.moth) }

pub fn Roost.waiting_count(self) -> Int {
  claim (result == 0) == every guest in @guests { guest.spot is not none }

  @guests.count(guest => guest.spot is none)
}

// The spot is on brick, on bark, or on a poster that's still there.
pub spec fn can_hold(street: Street, spot: Point) -> Bool {
  Surface.all.any(surface => surface.holds(spot)) and not street.is_bare_at(spot)
}

pub spec fn Roost.can_settle(self, index: Int, spot: Point, street: Street) -> Bool {
  can_hold(street, spot) and every other, guest in @guests {
    if other != index and guest.spot is some(taken) { are_apart(taken, spot) }
  }
}

// Says why not even a moth on its own can rest at `spot`, if it can't.
pub fn refusal_by(street: Street, spot: Point) -> Refusal? {
  claim (result is none) == can_hold(street, spot)
  claim (result == :outside_the_areas) == every surface: Surface { not surface.holds(spot) }
  claim (result == :bare_boards) == (Surface.posters.holds(spot) and street.is_bare_at(spot))

  if not is_on_a_surface(spot) { return :outside_the_areas }
  if street.is_bare_at(spot) { :bare_boards } else { none }
}

// Says why the moth at `index` can't rest at `spot`, if it can't.
pub fn Roost.refusal(self, index: Int, spot: Point, street: Street) -> Refusal? {
  claim (result is none) == @can_settle(index, spot, street)

  // The reason that's given is the true one.
  claim (result == :outside_the_areas) == every surface: Surface { not surface.holds(spot) }
  claim (result == :bare_boards) == (Surface.posters.holds(spot) and street.is_bare_at(spot))

  if refusal_by(street, spot) is some(refusal) { return refusal }
  for other, guest in @guests {
    if other != index and are_touching(guest.spot, spot) { return :crowded }
  }

  none
}

// Puts a moth on a spot, or moves it there. A refusal changes nothing.
pub fn Roost.settle(edit self, index: Int, spot: Point, street: Street) -> Refusal? {
  require 0 <= index < @guests.size
  claim (result is none) == (old self).can_settle(index, spot, street)
  claim @moths() == old @moths()
  claim if result is none { @guests[index].spot == spot } else { identical(self, old self) }
  claim every other in 0..@guests.size { other == index or @guests[other] == old @guests[other] }

  if @refusal(index, spot, street) is some(refusal) { return refusal }
  @guests[index].spot = spot
  none
}

// The position of the moth whose wings are under a point, if there is one.
pub fn Roost.guest_at(self, point: Point) -> Int? {
  @guests.find_where(guest => guest.spot is some(spot) and spot.is_within(24, point))
}

// Moths that had a spot still have it, and any that have been given one are on something.
pub spec fn Roost.only_adds_to(self, before: Roost, street: Street) -> Bool {
  @guests.size == before.guests.size and every at, guest in @guests {
    guest.moth == before.guests[at].moth and match before.guests[at].spot {
      some(chosen) => guest.spot == chosen
      none => if guest.spot is some(spot) { can_hold(street, spot) } else { true }
    }
  }
}

// Lets each moth that's still waiting pick a free spot at random.
pub fn Roost.scatter(edit self, street: Street, edit rng: Rng) {
  claim @only_adds_to(old self, street)
  claim if @guests.size <= most_guests { @waiting_count() == 0 }

  var spots = grid_of_spots()
  rng.shuffle(edit spots)
  for index in 0..@guests.size {
    invariant if @guests.size <= most_guests {
      every done in 0..index { @guests[done].spot is not none }
    }

    if @guests[index].spot is not none { continue }
    if @free_spot(index, spots, street) is some(spot) { _ = @settle(index, spot, street) }
  }
}

// Takes the first free one of these spots, or else a spare.
fn Roost.free_spot(self, index: Size, spots: [Point], street: Street) -> Point? {
  require index < @guests.size and @guests[index].spot is none
  claim if result is some(spot) { @can_settle(index, spot, street) }
  claim if @guests.size <= most_guests { result is not none }

  for spot in spots {
    if @refusal(index, spot, street) is none { return spot }
  }

  for number in 0..most_guests {
    if @refusal(index, spare(number), street) is none { return spare(number) }
  }

  proof a_spare_is_free(self, index, street)
  none
}

// There's one of these for each moth, on brick or bark, and no moth can block two of them.
fn spare(number: Int) -> Point {
  require 0 <= number < most_guests

  Point { x: [84, 216, 348, 542][number % 4], y: [168, 300, 432][number / 4] }
}

fn grid_of_spots() -> List<Point> {
  var spots = List<Point>()
  for surface in Surface.all {
    for y in surface.top..=surface.bottom by 11 {
      for x in surface.left..=surface.right by 11 { spots.push(Point { x, y }) }
    }
  }

  spots
}

// These are all of its moths, in order, each on the spot that was chosen for it.
pub spec fn Roost.has_released(self, perches: [Perch]) -> Bool {
  perches.size == @guests.size and every at, perch in perches {
    perch.moth == @guests[at].moth and @guests[at].spot == perch.spot
  }
}

// The moths that are out on the street.
pub fn Roost.perches(self) -> List<Perch> {
  claim if @waiting_count() == 0 { result.map(perch => perch.moth) == @moths() }
  claim if @waiting_count() == 0 { @has_released(result) }

  @guests.filter_map(guest => Perch { moth: guest.moth, spot: try guest.spot })
}
