// The tree, which has a flared trunk, two limbs and a crown that's out of focus.
import ../paint/color { Color, coverage, ramp, rgb }
import ../paint/noise { Noise }
import ./bark
import ./furniture { pavement_top }

const middle = 488.0

pub fn with_tree(behind: Color, noise: Noise, x: F64, y: F64) -> Color {
  if (x - middle).abs() > 330.0 { return behind }
  with_leaves(with_trunk(behind, noise, x, y), noise.layer(20), x, y)
}

fn with_trunk(behind: Color, noise: Noise, x: F64, y: F64) -> Color {
  from_middle = (x - middle).abs()
  if from_middle > 200.0 { return behind }
  knobs = 3.0 * noise.layer(21).ragged(x / 60.0, y / 30.0)
  radius = 88.0 + knobs + 30.0 * ramp(470.0, 600.0, y) + 84.0 * ramp(150.0, -110.0, y)
  fork = 54.0 * (max(0.0, 92.0 - y) / 92.0).sqrt() - 4.0 + knobs
  foot = pavement_top
    + 24.0
    - from_middle * from_middle / 900.0
    + 6.0 * noise.layer(22).smooth(x / 16.0, 0.0)
  depth =
    min(min(radius - from_middle, foot - y), if y < 92.0 { from_middle - fork } else { radius })

  // The trunk shades the wall behind it, but not the sky.
  shaded = behind * (1.0 - 0.42 * ramp(-20.0, 0.0, depth) * ramp(110.0, 150.0, y))
  if depth < -1.0 { return shaded }
  roundness = 1.0 - 0.4 * ramp(20.0, -4.0, depth) + 0.05 * (x - middle) / radius
  shaded.mix(bark.color_at(noise, x, y) * roundness, coverage(depth))
}

fn with_leaves(behind: Color, noise: Noise, x: F64, y: F64) -> Color {
  if y > 110.0 { return behind }
  crown = 1.0 - ((x - middle) / 290.0).hypot((y + 22.0) / 86.0)
  dapple = noise.smooth((x + y) / 7.0, (x - y) / 9.0)
  boughs = noise.layer(1).ragged(x / 44.0, y / 26.0)
  green = rgb(48.0, 68.0, 52.0).mix(rgb(126.0, 138.0, 78.0), 0.35 + 0.5 * boughs + 0.22 * dapple)
  behind.mix(green, ramp(0.1, 0.17, crown + 0.3 * boughs + 0.12 * dapple) * ramp(-0.1, 0.0, crown))
}
