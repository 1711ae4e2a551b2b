// The tree's furrowed bark, whose grain runs up and down, and the speckled lichen that grows on it.
import ../paint/color { Color, ramp, rgb }
import ../paint/noise { Noise }

const furrow_spacing = 10.0

const woods = [rgb(116.0, 104.0, 88.0), rgb(104.0, 100.0, 92.0), rgb(122.0, 104.0, 80.0)]
const lichen = rgb(164.0, 174.0, 148.0)

pub fn color_at(noise: Noise, x: F64, y: F64) -> Color {
  ragged_edge = 0.5 * noise.layer(1).ragged(x / 20.0, y / 44.0)
  middle = 250.0 + 50.0 * noise.cell(0.0, 0.0)
  patch = ((x - 478.0) / 84.0).hypot((y - middle) / 88.0) + ragged_edge
  strays = noise.layer(2).ragged(x / 22.0, y / 30.0)
  growth = max(ramp(1.1, 0.8, patch), 0.7 * ramp(0.5, 0.62, strays))
  wood(noise, x, y).mix(lichen_at(noise, x, y), 0.93 * growth)
}

fn wood(noise: Noise, x: F64, y: F64) -> Color {
  wander = 0.62 * noise.layer(3).smooth(x / 13.0, y / 46.0)
    + 0.12 * noise.layer(4).smooth(x / 5.0, y / 8.0)
  ridge = x / furrow_spacing + wander
  from_furrow = (ridge - ridge.round()).abs() * furrow_spacing
  depth = 0.4 + 0.13 * noise.layer(5).smooth(x / 8.0, y / 22.0)
  fibers = 0.11 * noise.layer(6).smooth(x / 1.8, y / 6.0)
  woods[noise.choice(woods.size)] * (1.06 + fibers - depth * ramp(2.6, 0.4, from_furrow))
}

fn lichen_at(noise: Noise, x: F64, y: F64) -> Color {
  flecks = ramp(0.25, 0.6, noise.layer(7).smooth((x + y) / 3.3, (x - y) / 3.3))
  lichen * (1.0 + 0.06 * noise.layer(8).smooth(x / 7.0, y / 7.0) - 0.42 * flecks)
}
