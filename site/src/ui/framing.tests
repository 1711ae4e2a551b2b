type Percent = Int where 0 <= it <= 100

// A view is made from how far it's zoomed in, and how far it's been dragged each way.
data Framing { inward: Percent, across: Percent, down: Percent }

fn Framing.zoom(self) -> Zoom {
  scale = 1.0 + 0.03 * F64(@inward)
  (first, step) = (0.5 / scale, (1.0 - 1.0 / scale) / 100.0)
  Zoom(scale: scale, x: first + step * F64(@across), y: first + step * F64(@down))
}

// In one direction, the view has moved by just as many of the ring's pixels as were out of it.
fn expect_least_move(before: F64, after: F64, scale: F64, ring: Int, size: F64) {
  (start, end) = ((before - 0.5 / scale) * size, (before + 0.5 / scale) * size)
  hidden_before = max(start - max(F64(ring - 39), 0.0), 0.0)
  hidden_after = max(min(F64(ring + 39), size) - end, 0.0)
  expect ((after - before) * size).is_near(hidden_after - hidden_before, 0.001)
}

test "a view moves only as far as shows the ring, at the same zoom" (from: Framing, ring: Point) {
  before = from.zoom()
  after = showing_ring(before, ring)
  expect after.scale == before.scale
  expect_least_move(before.x, after.x, before.scale, ring.x, 960.0)
  expect_least_move(before.y, after.y, before.scale, ring.y, 600.0)
}

expect showing_ring(Zoom(scale: 4.0), Point { x: 0, y: 599 })
  == Zoom(scale: 4.0, x: 0.125, y: 0.875)

expect showing_ring(Zoom(), Point { x: 959, y: 0 }) == Zoom()
expect first_aim(Zoom(scale: 2.0, x: 0.25, y: 0.75)) == Point { x: 240, y: 450 }
