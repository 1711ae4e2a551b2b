// The shape that every resting moth has. The painter fills it in, and the bird looks for it.
import json { Json }
import math { tau }

// A place on a moth, in pixels from its middle: toward its right wing tip, and toward its tail.
pub data Offset { across: F64, along: F64 }
pub Offset is vector

pub fn Offset.mirrored(self) -> Offset { Offset { ..self, across: -@across } }
pub fn Offset.length(self) -> F64 { @across.hypot(@along) }

// No part of a moth, or of its shadow, is further than this from its middle.
pub const reach = 31

// The right half of the outline, from the head to the tail.
pub const half_outline = [
  (0.0, -14.5), (2.0, -13.5), (3.5, -10.0), (13.0, -12.5), (22.0, -12.5), (26.5, -10.5),
  (25.0, -3.0), (21.5, 3.5), (17.5, 5.0), (18.0, 10.0), (14.5, 15.5), (8.5, 16.5), (3.0, 10.5),
  (2.0, 15.0), (0.0, 17.5),
].map(((across, along)) => Offset { across, along })

// How far inside the outline a place is. It's negative outside.
pub fn depth(place: Offset) -> F64 {
  (x, y) = (place.across.abs(), place.along)
  var nearest = F64.infinity(), is_inside = false
  for at in 1..half_outline.size {
    (from, to) = (half_outline[at - 1], half_outline[at])
    (run, rise) = (to.across - from.across, to.along - from.along)
    (right, down) = (x - from.across, y - from.along)
    part = ((right * run + down * rise) / (run * run + rise * rise)).clamp(0.0, 1.0)
    nearest = min(nearest, (right - run * part).powi(2) + (down - rise * part).powi(2))

    // A place is inside if a line from it to the right crosses the outline an odd number of times.
    if (from.along > y) != (to.along > y) and right < run * down / rise {
      is_inside = not is_inside
    }
  }

  if is_inside { nearest.sqrt() } else { -nearest.sqrt() }
}

// Where a moth's shape lies in a picture. Its head points to `hour`, as on a clock face.
pub data Pose { x: Int, y: Int, hour: Int where 0 <= it < 12 }
pub Pose is Json

const turns =
  List.filled_by(12, hour => ((F64(hour) * tau / 12.0).cos(), (F64(hour) * tau / 12.0).sin()))

pub spec fn Pose.is_inside(self, width: Int, height: Int) -> Bool {
  0 <= @x < width and 0 <= @y < height
}

// Where a place on the moth is in the picture.
pub fn Pose.locate(self, place: Offset) -> (F64, F64) {
  (cos, sin) = turns[@hour]
  (
    F64(@x) + place.across * cos - place.along * sin,
    F64(@y) + place.across * sin + place.along * cos,
  )
}

// This undoes `locate`.
pub fn Pose.offset_of(self, x: F64, y: F64) -> Offset {
  (cos, sin) = turns[@hour]
  (right, down) = (x - F64(@x), y - F64(@y))
  Offset { across: right * cos + down * sin, along: down * cos - right * sin }
}

expect depth(Offset { across: 0.0, along: 0.0 }) > 10.0
expect depth(Offset { across: -24.0, along: -2.0 }) > 0.0
expect depth(Offset { across: 24.0, along: 14.0 }) < 0.0

test "a moth at three o'clock has its head to the right" {
  pose = Pose { x: 100, y: 50, hour: 3 }
  (x, y) = pose.locate(Offset { across: 2.0, along: -10.0 })
  expect x.is_near(110.0, 0.001) and y.is_near(52.0, 0.001)
  back = pose.offset_of(x, y)
  expect back.across.is_near(2.0, 0.001) and back.along.is_near(-10.0, 0.001)
}
