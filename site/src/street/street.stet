// Paints the whole street as it looks at first light, with no moths on it.
import ../paint/color { Color, ramp }
import ../paint/noise { Noise }
import ../paint/picture { Picture }
import ../rules/layout { Point, Surface }
import ./bark
import ./brick
import ./furniture
import ./posters { Hoarding }
import ./tree

// The wall meets the hoarding out of sight, behind the tree.
const wall_end = 490.0
const wall_top = 122.0
const coping_height = 13.0
const hoarding_top = 148.0

// A seed chooses the street, and only its posters change from night to night.
pub type Street { noise: Noise, hoarding: Hoarding }

pub fn Street.new(seed: u32, night: Int) -> Street {
  noise = Noise { seed }
  Street { noise, hoarding: Hoarding(noise.layer(1), night) }
}

// The place may be between pixels, which keeps a close-up sharp.
pub fn Street.color_at(self, x: F64, y: F64) -> Color {
  // On every street and night, each area that moths rest in is painted as what it's called.
  claim if Surface.brick.is_under_a_moth(x, y) {
    brick.color_at called and bark.color_at never called
  }

  claim if Surface.bark.is_under_a_moth(x, y) { bark.color_at called }
  claim if Surface.posters.is_under_a_moth(x, y) {
    Hoarding.color_at called and bark.color_at never called
  }

  claim every surface: Surface {
    if surface.is_under_a_moth(x, y) { furniture.with_lamp never called }
  }

  behind = backdrop_at(@noise, @hoarding, x, y)
  furniture.with_lamps(tree.with_tree(behind, @noise.layer(2), x, y), x, y)
}

// Where a moth's feet are, from its middle. They can span the seam between two posters.
const feet = [(-4, -4), (4, -4), (-4, 4), (4, 4)]

// Whether the posters have peeled away from under all of a moth's feet.
pub fn Street.is_bare_at(self, spot: Point) -> Bool {
  claim result
    == (Surface.posters.holds(spot) and every across in [-4, 4] {
      every down in [-4, 4] {
        not @hoarding.has_paper_at(F64(spot.x + across), F64(spot.y + down))
      }
    })

  Surface.posters.holds(spot)
    and not feet.any(
      ((across, down)) => @hoarding.has_paper_at(F64(spot.x + across), F64(spot.y + down))
    )
}

export fn paint(seed: u32, night: Int) -> Picture {
  claim result.width == layout.width and result.height == layout.height

  street = Street(seed, night)
  Picture.painted(layout.width, layout.height, (x, y) => street.color_at(x, y))
}

fn backdrop_at(noise: Noise, hoarding: Hoarding, x: F64, y: F64) -> Color {
  if y >= furniture.pavement_top { return furniture.pavement_at(noise.layer(3), x, y) }
  if x >= wall_end and y >= hoarding_top { return hoarding.color_at(x, y) }
  if x >= wall_end or y < wall_top { return furniture.sky_at(noise.layer(4), x, y) }
  depth = y - wall_top
  if depth < coping_height { return furniture.coping_at(noise.layer(5), x, depth) }
  brick.color_at(noise.layer(6), x, y) * (1.0 - 0.4 * ramp(8.0, 0.0, depth - coping_height))
}
