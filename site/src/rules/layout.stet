// The plan of the street, in pixels of its picture, and where on it a moth can rest.
import json { Json }

pub const width = 960
pub const height = 600

pub data Point { x: Int where 0 <= it < width, y: Int where 0 <= it < height }
pub Point is Json

pub fn Point.is_within(self, distance: Int, other: Point) -> Bool {
  (across, down) = (@x - other.x, @y - other.y)
  across * across + down * down <= distance * distance
}

pub fn Point.squared_gap(self, other: Point) -> Int {
  (across, down) = (@x - other.x, @y - other.y)
  across * across + down * down
}

// The limits are for a moth's middle, and leave room for its wings.
pub table Surface | label: Str | left: Int | right: Int | top: Int | bottom: Int {
  brick           | "brick"    | 84        | 352        | 168      | 504
  bark            | "bark"     | 432       | 544        | 150      | 496
  posters         | "posters"  | 628       | 880        | 186      | 496
}

pub Surface is Json

pub fn Surface.holds(self, point: Point) -> Bool {
  claim result
    == (point.x.clamp(@left, @right) == point.x and point.y.clamp(@top, @bottom) == point.y)

  // The street's claims about what's painted cover every spot that's allowed.
  claim if result {
    @is_under_a_moth(F64(point.x - 25), F64(point.y - 25))
      and @is_under_a_moth(F64(point.x + 25), F64(point.y + 25))
  }

  @left <= point.x <= @right and @top <= point.y <= @bottom
}

// Whether a place is within 25 pixels each way of a spot on this surface. That takes in all of a
// moth but the last three pixels of its wing tips.
pub spec fn Surface.is_under_a_moth(self, x: F64, y: F64) -> Bool {
  F64(@left - 25) <= x <= F64(@right + 25) and F64(@top - 25) <= y <= F64(@bottom + 25)
}

pub fn surface_at(point: Point) -> Surface? {
  Surface.all.first_where(surface => surface.holds(point))
}

// Finds the closest place to rest, so that a click near the edge of a wall isn't wasted.
pub fn resting_place_near(point: Point) -> Point? {
  for surface in Surface.all {
    nearest = Point {
      x: point.x.clamp(surface.left, surface.right),
      y: point.y.clamp(surface.top, surface.bottom),
    }

    if nearest.is_within(36, point) { return nearest }
  }

  none
}

expect resting_place_near(Point { x: 200, y: 300 }) == Point { x: 200, y: 300 }
expect resting_place_near(Point { x: 410, y: 300 }) == Point { x: 432, y: 300 }
expect resting_place_near(Point { x: 700, y: 40 }) is none
