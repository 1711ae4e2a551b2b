// Turns a moth's genes into pixels.
import ../rules/genes { Genes, Motif, middle_level }
import ./color { Color, coverage, ramp, rgb }
import ./noise { Noise }
import ./picture { Picture }
import ./silhouette { Offset, Pose, reach }

// The hue gene passes through these, five levels apart. Each has a lightness of about 1.
const tints = [
  rgb(0.88, 1.1, 0.76),
  rgb(1.0, 1.01, 0.95),
  rgb(1.13, 0.99, 0.72),
  rgb(1.3, 0.92, 0.62),
  rgb(1.48, 0.82, 0.6),
]

pub fn ground_color(looks: Genes) -> Color {
  step = min(looks.hue / 5, tints.size - 2)
  tint = tints[step].mix(tints[step + 1], F64(looks.hue - step * 5) / 5.0)
  lightness = 46.0 + 8.0 * F64(looks.shade)

  // The palest moths are chalky, whatever their hue.
  tint.mix(rgb(1.04, 1.0, 0.9), 0.8 * ramp(110.0, 215.0, lightness)) * lightness
}

// Paints a moth at rest, at its real size and its own angle.
pub fn paint(edit picture: Picture, looks: Genes, middle_x: Int, middle_y: Int) {
  pose = Pose { x: middle_x, y: middle_y, hour: looks.angle }
  for y in middle_y - reach..=middle_y + reach {
    for x in middle_x - reach..=middle_x + reach {
      picture.set(x, y, cover(picture.at(x, y), looks, pose.offset_of(F64(x), F64(y)), 1.0))
    }
  }
}

// Gives the color at one place on or beside a moth that's drawn `zoom` times its real size.
pub fn cover(under: Color, looks: Genes, place: Offset, zoom: F64) -> Color {
  if place.length() >= F64(reach) { return under }
  depth = silhouette.depth(place)
  shadow = 0.13 * ramp(-2.0, 0.0, depth) + 0.4 * feeler_at(place, zoom)
  shaded = under * (1.0 - shadow)
  if depth * zoom <= -0.5 { return shaded }
  shaded.mix(wing_at(looks, place) * relief_at(place), coverage(depth * zoom))
}

fn wing_at(looks: Genes, place: Offset) -> Color {
  (across, along) = (place.across.abs(), place.along)
  ground = ground_color(looks)
  boldness = F64(looks.bands - middle_level) / 10.0
  band = if boldness < 0.0 { ground * 0.42 } else { ground.mix(rgb(232.0, 220.0, 194.0), 0.7) }
  spacing = 7.0 + 0.4 * F64(looks.spacing)
  phase = (along + bend(looks.motif, across)) / spacing
  from_band = (phase - phase.round()).abs() * spacing
  banded = ground.mix(band, boldness.abs() * ramp(2.3, 0.7, from_band))

  // Moths with the same motif have their speckles in the same places, as relatives do.
  noise = Noise { seed: u32(Int(looks.motif)) }
  fleck = noise.smooth((across + along) / 3.3, (across - along) / 3.3)
  threshold = 1.0 - 0.05 * F64(looks.speckles)
  banded * (1.0 - 0.38 * ramp(threshold, threshold + 0.35, fleck))
}

// How far toward the head a band has moved, at a distance from the body.
fn bend(motif: Motif, across: F64) -> F64 {
  match motif {
    :straight => 0.0
    :wavy => 3.0 + 1.3 * (across / 2.6).cos()
    :zigzag => -4.5 + 0.7 * (across.floor_mod(8.0) - 4.0).abs()
    :arched => 2.0 - across * across / 110.0
    :swept => 3.0 + 0.2 * across
  }
}

// The body, the veins and the overlap of the wings show only as faint light and shade.
fn relief_at(place: Offset) -> F64 {
  (across, along) = (place.across.abs(), place.along)
  body_radius = 3.3 - 0.11 * (along + 7.0).abs()
  body = 0.07 * ramp(body_radius, 0.0, across) - 0.16 * ramp(1.0, 0.0, (across - body_radius).abs())
  overlap = 0.13 * ramp(1.1, 0.0, (along + 1.0 - 0.34 * across).abs())
  veins = 0.025 * ((along + 9.0).atan2(across) * 34.0).sin() * ramp(4.0, 14.0, across)
  1.0 + body - overlap + veins
}

fn feeler_at(place: Offset, zoom: F64) -> F64 {
  across = place.across.abs()
  curve = -13.0 - 1.3 * across + 0.06 * across * across
  plume = 0.2 + 0.7 * ramp(1.0, 6.0, across) * (across * 3.0).sin().abs()
  ramp(11.0, 8.0, across) * coverage((plume - (place.along - curve).abs()) * zoom)
}
