// The outline that the bird expects a moth to have, as a ring of places to test for an edge.
import ../paint/silhouette { Offset, Pose, half_outline }
import ./retina { nearest }

const probes_on_each_side = 24

// A short piece of the outline. `outward` is one pixel long.
pub data Probe { middle: Offset, outward: Offset }

pub const probes = right_side() + right_side()
  .map(probe => Probe { middle: probe.middle.mirrored(), outward: probe.outward.mirrored() })

// Spaces the probes evenly, from the head to the tail.
fn right_side() -> List<Probe> {
  sides = List.filled_by(half_outline.size - 1, at => half_outline[at + 1] - half_outline[at])
  gap = sides.sum(side => side.length()) / F64(probes_on_each_side)
  var laid = List<Probe>(), next = gap / 2.0
  for at, side in sides {
    outward = Offset { across: side.along, along: -side.across } / side.length()
    while next < side.length() {
      laid.push(Probe { middle: half_outline[at] + side * (next / side.length()), outward })
      next += gap
    }

    next -= side.length()
  }

  laid
}

// The pixels just inside and just outside this piece, or a line that's `beyond` pixels further out.
pub fn Probe.ends(self, pose: Pose, beyond: F64 = 0.0) -> ((Int, Int), (Int, Int)) {
  (inner_x, inner_y) = pose.locate(@middle + @outward * (beyond - 1.2))
  (outer_x, outer_y) = pose.locate(@middle + @outward * (beyond + 1.2))
  ((nearest(inner_x), nearest(inner_y)), (nearest(outer_x), nearest(outer_y)))
}

expect probes.size == 48
expect probes.all(probe => silhouette.depth(probe.middle).abs() < 0.01)
expect probes.all(probe => silhouette.depth(probe.middle + probe.outward * 0.5) < 0.0)
