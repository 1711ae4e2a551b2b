// The brick wall, which is sooty at the top and mossy at the foot. Its grain runs across.
import ../paint/color { Color, ramp, rgb }
import ../paint/noise { Noise }

const course_height = 13.0
const brick_length = 41.0

const clays = [rgb(152.0, 90.0, 66.0), rgb(136.0, 82.0, 62.0), rgb(160.0, 112.0, 76.0)]
const soot = rgb(58.0, 49.0, 46.0)
const moss = rgb(84.0, 96.0, 56.0)

pub fn color_at(noise: Noise, x: F64, y: F64) -> Color {
  grit = 7.0 * noise.layer(1).smooth(x / 1.7, y / 1.7)
  stain = noise.layer(2).ragged(x / 90.0, y / 130.0)
  bare = masonry(noise, x, y) + rgb(grit, grit, grit)
  sooty = bare.mix(soot, 0.62 * ramp(300.0, 190.0, y + 70.0 * stain))
  sooty.mix(moss + rgb(grit, grit, grit) * 1.6, 0.66 * ramp(440.0, 500.0, y + 60.0 * stain))
}

fn masonry(noise: Noise, x: F64, y: F64) -> Color {
  course = (y / course_height).floor()
  along = x / brick_length + course / 2.0 + 0.07 * noise.layer(3).cell(0.0, course)
  clay = clays[noise.choice(clays.size)]
  firing =
    1.0 + 0.09 * noise.layer(4).cell(along, course) + 0.06 * noise.layer(5).smooth(x / 9.0, y / 5.0)
  mortar = clay.mix(rgb(214.0, 202.0, 180.0), 0.56)

  // These are how far the pixel is from the middle of the nearest joint, each way.
  from_bed = (y - (y / course_height).round() * course_height).abs()
  from_end = (along - along.round()).abs() * brick_length
  chips = 0.55 * noise.layer(6).smooth(x / 4.0, y / 4.0)
  joint = max(ramp(2.1, 0.7, from_bed + chips), 0.6 * ramp(1.7, 0.4, from_end + chips))

  // The light comes from above, so the lower edge of each brick is in shade.
  shade = 1.0 - 0.13 * ramp(0.6, 0.9, y / course_height - course)
  (clay * (firing * shade)).mix(mortar, joint)
}
