import random
import ./samples { plain_moths }

const first_street = Street(1, 1)

test "a moth rests on each surface, but not on the sky or the pavement" {
  var roost = Roost(plain_moths(1))
  for x in [200, 490, 750] {
    expect roost.settle(0, Point { x, y: 300 }, first_street) is none
  }

  expect roost.settle(0, Point { x: 200, y: 40 }, first_street) == :outside_the_areas
  expect roost.settle(0, Point { x: 200, y: 570 }, first_street) == :outside_the_areas
  expect roost.guests[0].spot == Point { x: 750, y: 300 }
}

test "a moth keeps clear of the others, but not of where it was itself" {
  var roost = Roost(plain_moths(2))
  expect roost.settle(0, Point { x: 200, y: 300 }, first_street) is none
  expect roost.settle(0, Point { x: 201, y: 300 }, first_street) is none
  expect roost.settle(1, Point { x: 263, y: 300 }, first_street) == :crowded
  expect roost.settle(1, Point { x: 264, y: 300 }, first_street) is none
  expect roost.guest_at(Point { x: 250, y: 310 }) == 1
  expect roost.settle(0, Point { x: 490, y: 300 }, first_street) is none
  expect roost.settle(1, Point { x: 201, y: 300 }, first_street) is none
}

test "scattering finds room for a full jar, and moves no moth that has a spot" (seed: u32) {
  var roost = Roost(plain_moths(12)), rng = random.new(seed)
  expect roost.settle(5, Point { x: 490, y: 300 }, first_street) is none
  roost.scatter(first_street, edit rng)
  expect roost.perches().size == 12
  expect roost.guests[5].spot == Point { x: 490, y: 300 }
}

test "a moth can't rest where the posters have peeled down to the boards" {
  var roost = Roost(plain_moths(1))
  corner = Point { x: 784, y: 326 }
  expect roost.settle(0, corner, Street(10, 8)) == :bare_boards
  expect roost.settle(0, corner, Street(10, 1)) is none

  // The seam between two whole posters is narrower than a moth's stance.
  expect roost.settle(0, Point { x: 755, y: 250 }, Street(10, 1)) is none
}

test "the spares alone have room for a full jar" {
  var roost = Roost(plain_moths(12))
  expect roost.settle(0, Point { x: 150, y: 168 }, first_street) is none
  expect roost.settle(1, Point { x: 216, y: 238 }, first_street) is none
  for index in 2..12 {
    spot = roost.free_spot(index, [], first_street) else panic("no spare is free")
    expect roost.settle(index, spot, first_street) is none
  }
}
