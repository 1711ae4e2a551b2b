// The parts of the street that no moth rests on: the sky, the roofs, the pavement and the lamps.
import ../paint/color { Color, coverage, ramp, rgb }
import ../paint/noise { Noise }

pub const pavement_top = 530.0

// Where the middle of each lamp's glass is.
pub const lamps = [(34.0, 84.0), (934.0, 92.0)]

const iron = rgb(34.0, 38.0, 44.0)

pub fn sky_at(noise: Noise, x: F64, y: F64) -> Color {
  clear = rgb(136.0, 160.0, 196.0).mix(rgb(252.0, 208.0, 164.0), y / 150.0 + x / 3000.0 - 0.1)
  cloud = ramp(0.05, 0.7, noise.ragged(x / 190.0, y / 22.0))
  clear
    .mix(rgb(250.0, 214.0, 204.0), 0.6 * cloud)
    .mix(rgb(176.0, 160.0, 176.0), coverage(y - roofline(noise.layer(1), x / 58.0, 92.0)))
    .mix(rgb(124.0, 114.0, 140.0), coverage(y - roofline(noise.layer(2), x / 96.0, 118.0)))
}

// Each unit of `house` is one roof, with a chimney somewhere along it.
fn roofline(noise: Noise, house: F64, eaves: F64) -> F64 {
  across = house - house.floor() - 0.5
  ridge = eaves + 11.0 * noise.cell(house, 0.0) - 16.0
  from_chimney = (across - 0.22 * noise.cell(house, 1.0)).abs()
  if from_chimney < 0.02 { return ridge - 17.0 }
  if from_chimney < 0.06 { return ridge - 11.0 }
  ridge + max(0.0, across.abs() - 0.28) * 80.0
}

// The row of stones along the top of the wall.
pub fn coping_at(noise: Noise, x: F64, depth: F64) -> Color {
  joint = ramp(1.6, 0.4, (x / 62.0 - (x / 62.0).round()).abs() * 62.0)
  weather = 0.1 * noise.ragged(x / 14.0, depth / 9.0)
  rgb(158.0, 148.0, 136.0) * (1.1 + weather - 0.03 * depth - 0.3 * joint)
}

pub fn pavement_at(noise: Noise, x: F64, y: F64) -> Color {
  depth = y - pavement_top
  grit = 0.04 * noise.cell(x, y) + 0.07 * noise.ragged(x / 60.0, y / 12.0)
  if depth > 56.0 {
    return rgb(58.0, 58.0, 68.0) * (0.7 + grit + 0.3 * ramp(56.0, 66.0, depth))
  }

  if depth > 44.0 {
    return rgb(150.0, 144.0, 144.0) * (1.0 + grit - 0.35 * ramp(48.0, 51.0, depth))
  }

  // The flagstones fan out toward the viewer.
  row = (depth / 22.0).floor()
  flag = (x - 480.0) / (74.0 + 0.34 * depth) + row / 2.0
  from_joint =
    min((flag - flag.round()).abs() * 74.0, (depth / 22.0 - (depth / 22.0).round()).abs() * 22.0)
  shade = 0.3 * ramp(14.0, 0.0, depth) + 0.25 * ramp(1.4, 0.3, from_joint)
  rgb(130.0, 122.0, 124.0) * (1.0 + grit + 0.05 * noise.layer(1).cell(flag, row) - shade)
}

pub fn with_lamps(behind: Color, x: F64, y: F64) -> Color {
  for (lamp_x, lamp_y) in lamps {
    if (x - lamp_x).abs() < 24.0 { return with_lamp(behind, x - lamp_x, y - lamp_y, y) }
  }

  behind
}

// `x` and `y` are measured from the middle of the glass.
fn with_lamp(behind: Color, x: F64, y: F64, street_y: F64) -> Color {
  if y < -42.0 or street_y > pavement_top + 30.0 { return behind }
  radius = lamp_radius(y, street_y)
  is_glass = -17.0 < y < 17.0 and 0.8 < x.abs() < radius - 2.0
  if is_glass { return behind.mix(rgb(236.0, 232.0, 216.0), 0.45) }
  behind.mix(
    iron * (1.0 + 0.9 * ramp(0.4, 0.0, (x / radius - 0.4).abs())),
    coverage(radius - x.abs()),
  )
}

fn lamp_radius(y: F64, street_y: F64) -> F64 {
  if y < -33.0 { return 2.5 }
  if y < -17.0 { return 20.0 + (y + 17.0) * 1.05 }
  if y < 21.0 { return 13.5 - 0.17 * y }
  if 44.0 < y < 48.0 { return 17.0 }
  3.6
    + 3.0 * ramp(30.0, 21.0, y)
    + 3.0 * ramp(440.0, 452.0, street_y)
    + 4.0 * ramp(536.0, 550.0, street_y)
}
