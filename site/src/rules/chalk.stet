// The spots that have been chalked on the coming night's street, and where a pick goes.
import json { Json }
import ../street/street { Street }
import ./layout { Point }
import ./roost { can_hold, is_on_a_surface }

pub const marks_a_day = 6

// A pick that's this close to a mark goes to it.
pub const pull = 12

// The marks are in the order that they were made.
pub type Chalk { pub readonly marks: List<Point> }
  claim @marks.size <= 6
  // Each is in one of the three areas, and none is a second mark on the same place.
  // allow(slow-guard): There are six marks at most.
  claim every at, mark in @marks {
    is_on_a_surface(mark) and every earlier in 0..at { @marks[earlier].squared_gap(mark) > 12 * 12 }
  }

pub Chalk is Json

pub fn Chalk.new() -> Chalk { Chalk { marks: [] } }

pub fn Chalk.left(self) -> Int { marks_a_day - @marks.size }

spec fn Chalk.is_clear_of(self, point: Point) -> Bool {
  every mark in @marks { mark.squared_gap(point) > 12 * 12 }
}

// No other mark is nearer to the point, and no earlier one is as near.
spec fn Chalk.is_nearest(self, at: Int, point: Point) -> Bool {
  0 <= at < @marks.size and every other, mark in @marks {
    (own, others) = (@marks[at].squared_gap(point), mark.squared_gap(point))
    if other < at { own < others } else { own <= others }
  }
}

fn Chalk.mark_near(self, point: Point) -> Point? {
  claim (result is none) == @is_clear_of(point)
  claim if result is some(found) {
    any at, mark in @marks { mark == found and @is_nearest(at, point) }
  }

  nearest = try @marks.min_by(mark => mark.squared_gap(point))
  if nearest.is_within(pull, point) { nearest } else { none }
}

// Where a pick goes. A near miss is drawn into an area, and may then be close to a mark too.
pub fn Chalk.spot_for(self, pick: Point) -> Point {
  spec drawn_in = layout.resting_place_near(pick) else pick
  spec from = if @is_clear_of(pick) { drawn_in } else { pick }
  claim if @is_clear_of(from) {
    result == drawn_in
  } else {
    any at, mark in @marks { mark == result and @is_nearest(at, from) }
  }

  if @mark_near(pick) is some(mark) { return mark }
  spot = layout.resting_place_near(pick) else pick
  @mark_near(spot) else spot
}

// A mark is left, a moth could rest on the spot, and it hasn't been chalked.
pub spec fn Chalk.has_room_for(self, spot: Point, street: Street) -> Bool {
  @marks.size < 6 and can_hold(street, spot) and @is_clear_of(spot)
}

pub fn Chalk.can_add(self, spot: Point, street: Street) -> Bool {
  claim result == @has_room_for(spot, street)

  @left() > 0 and roost.refusal_by(street, spot) is none and @mark_near(spot) is none
}

pub fn Chalk.add(edit self, spot: Point, street: Street) {
  claim @marks
    == if (old self).has_room_for(spot, street) { old @marks + [spot] } else { old @marks }

  if @can_add(spot, street) { @marks.push(spot) }
}
