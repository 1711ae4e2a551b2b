// The tree, which has a flared trunk, two limbs and a crown that's out of focus.
import ../paint/color { Color, coverage, ramp, rgb }
import ../paint/noise { Noise }
import ../rules/layout { Surface }
import ./bark
import ./furniture { pavement_top }

const middle = 488.0

pub fn with_tree(behind: Color, noise: Noise, x: F64, y: F64) -> Color {
  if (x - middle).abs() > 330.0 { return behind }
  with_leaves(with_trunk(behind, noise, x, y), noise.layer(20), x, y)
}

fn with_trunk(behind: Color, noise: Noise, x: F64, y: F64) -> Color {
  if (x - middle).abs() > 200.0 { return behind }
  Trunk { depth, radius } = trunk_at(noise, x, y)

  // The trunk shades the wall behind it, but not the sky.
  shaded = behind * (1.0 - 0.42 * ramp(-20.0, 0.0, depth) * ramp(110.0, 150.0, y))
  if depth < -1.0 { return shaded }
  roundness = 1.0 - 0.4 * ramp(20.0, -4.0, depth) + 0.05 * (x - middle) / radius
  shaded.mix(bark.color_at(noise, x, y) * roundness, coverage(depth))
}

// `depth` is how far inside the trunk's edge a place is, and is negative outside.
data Trunk { depth: F64, radius: F64 }

fn trunk_at(noise: Noise, x: F64, y: F64) -> Trunk {
  // Whatever its knobs, the trunk covers every pixel of the bark's area, and none of the others'.
  claim if Surface.bark.is_under_a_moth(x, y) { result.depth >= 0.5 }
  claim if Surface.brick.is_under_a_moth(x, y) { result.depth < -1.0 }
  claim if Surface.posters.is_under_a_moth(x, y) { result.depth < -1.0 }

  (from_middle, knobs) = (distance_from_middle(x), knobs_at(noise, x, y))
  radius = radius_at(knobs, y)
  fork = 54.0 * (max(0.0, 92.0 - y) / 92.0).sqrt() - 4.0 + knobs
  below_fork = depth_within(radius, foot_at(noise, x, from_middle), from_middle, y)
  Trunk { depth: if y < 92.0 { min(below_fork, from_middle - fork) } else { below_fork }, radius }
}

fn distance_from_middle(x: F64) -> F64 {
  claim if 0.0 <= x <= 960.0 { 0.0 <= result <= 500.0 }
  claim if 407.0 <= x <= 569.0 { result <= 82.0 }
  claim if 0.0 <= x <= 377.0 or 600.0 <= x <= 960.0 { result >= 110.0 }

  (x - middle).abs()
}

fn knobs_at(noise: Noise, x: F64, y: F64) -> F64 {
  claim if 0.0 <= x <= 960.0 and 0.0 <= y <= 600.0 { result.abs() <= 3.1 }

  3.0 * noise.layer(21).ragged(x / 60.0, y / 30.0)
}

// The trunk flares toward its roots and toward its limbs.
fn radius_at(knobs: F64, y: F64) -> F64 {
  claim if knobs.abs() <= 3.1 and 0.0 <= y <= 529.0 { 84.0 <= result <= 200.0 }
  claim if knobs.abs() <= 3.1 and 143.0 <= y <= 529.0 { result <= 107.0 }

  (roots, limbs) = (ramp(470.0, 600.0, y), ramp(150.0, -110.0, y))
  prove if 0.0 <= y <= 529.0 { 0.0 <= roots <= 0.501 and 0.0 <= limbs <= 1.001 }
  prove if 143.0 <= y <= 529.0 { limbs <= 0.003 }
  88.0 + knobs + 30.0 * roots + 84.0 * limbs
}

// How far down the picture the trunk meets the pavement.
fn foot_at(noise: Noise, x: F64, from_middle: F64) -> F64 {
  claim if 0.0 <= x <= 960.0 and 0.0 <= from_middle <= 500.0 { 200.0 <= result <= 600.0 }
  claim if 0.0 <= x <= 960.0 and 0.0 <= from_middle <= 82.0 { result >= 539.0 }

  bumps = noise.layer(22).smooth(x / 16.0, 0.0)
  prove if 0.0 <= x <= 960.0 { bumps.abs() <= 1.01 }
  pavement_top + 24.0 - from_middle * from_middle / 900.0 + 6.0 * bumps
}

fn depth_within(radius: F64, foot: F64, from_middle: F64, y: F64) -> F64 {
  spec is_in_view = 84.0 <= radius <= 200.0
    and 200.0 <= foot <= 600.0
    and 0.0 <= from_middle <= 500.0
    and 0.0 <= y <= 529.0
  claim if is_in_view and from_middle <= 82.0 and foot >= 539.0 { result >= 0.5 }
  claim if is_in_view and from_middle >= 110.0 and radius <= 107.0 { result < -1.0 }

  min(radius - from_middle, foot - y)
}

fn with_leaves(behind: Color, noise: Noise, x: F64, y: F64) -> Color {
  if y > 110.0 { return behind }
  crown = 1.0 - ((x - middle) / 290.0).hypot((y + 22.0) / 86.0)
  dapple = noise.smooth((x + y) / 7.0, (x - y) / 9.0)
  boughs = noise.layer(1).ragged(x / 44.0, y / 26.0)
  green = rgb(48.0, 68.0, 52.0).mix(rgb(126.0, 138.0, 78.0), 0.35 + 0.5 * boughs + 0.22 * dapple)
  behind.mix(green, ramp(0.1, 0.17, crown + 0.3 * boughs + 0.12 * dapple) * ramp(-0.1, 0.0, crown))
}
