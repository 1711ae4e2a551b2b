// Why scattering always finds room: there are twelve spares, and eleven moths block one each at
// most.
part of roost

proof fn a_spare_is_free(roost: Roost, index: Size, street: Street) {
  require index < roost.guests.size and roost.guests[index].spot is none
  claim if roost.guests.size <= most_guests {
    any number in 0..most_guests { roost.can_settle(index, spare(number), street) }
  }

  if roost.guests.size <= most_guests
      and every number in 0..most_guests { not roost.can_settle(index, spare(number), street) } {
    blocked = roost.guests.map(guest => spare_near(guest.spot))

    // The waiting moth blocks none, so the others would have to block twelve between them.
    prove blocked[index] == -1
    pigeonhole(range_list(0, most_guests), number => number, blocked)
  }
}

// The number of the only spare that a moth on this spot could block.
spec fn spare_near(taken: Point?) -> Int {
  spot = taken else return -1
  column = if spot.x < 150 { 0 } else if spot.x < 282 { 1 } else if spot.x < 445 { 2 } else { 3 }
  row = if spot.y < 234 { 0 } else if spot.y < 366 { 1 } else { 2 }
  row * 4 + column
}
