// Which part of the street is in view, for a keyboard that has to aim within it.
import extra/zoomable { Zoom }
import ../rules/layout { Point }
import ./overlay { ring_reach }

const middle_of_street = Point { x: 488, y: 330 }

pub fn first_aim(zoom: Zoom) -> Point {
  if zoom.scale == 1.0 { return middle_of_street }
  Point { x: pixel_at(zoom.x, layout.width), y: pixel_at(zoom.y, layout.height) }
}

fn pixel_at(share: F64, size: Int) -> Int {
  (share * F64(size)).round().to_int_clamped(0, size - 1)
}

// Moves the view just far enough to show a ring, or as much of it as is on the street.
pub fn showing_ring(zoom: Zoom, ring: Point) -> Zoom {
  Zoom(
    scale: zoom.scale,
    x: nudged(zoom.x, zoom.scale, ring.x, layout.width),
    y: nudged(zoom.y, zoom.scale, ring.y, layout.height),
  )
}

// The view's middle is a share of `size`, which is the street's width or height.
fn nudged(middle: F64, scale: F64, ring: Int, size: Int) -> F64 {
  start = F64(max(ring - ring_reach, 0)) / F64(size)
  end = F64(min(ring + ring_reach, size)) / F64(size)
  half_view = 0.5 / scale
  min(max(middle, end - half_view), start + half_view)
}
