// A close-up of one moth, on the wall where it rests or else on a plain card.
import ../paint/color { Color, rgb }
import ../paint/picture { Picture }
import ../paint/silhouette { Pose }
import ../paint/wings
import ../rules/genes { Genes }
import ../rules/layout { Point }
import ../street/street { Street }
import ./game
import ./picture_view { PictureView }

// A portrait shows this many of the street's pixels each way.
const span = 68

const wall_zoom = 2

// The style sheet gives the loupe this color too.
const card = rgb(228.0, 220.0, 202.0)

// The street is this night's, unless another is given. A `wall` from `wall_at` is shown instead.
pub view Portrait(
  looks: Genes,
  spot: Point? = none,
  night: Int? = none,
  zoom: Int = 2,
  wall: Picture? = none,
) {
  live picture = match wall {
    some(behind) => paint(looks, wall_zoom, (x, y) => behind.sample(x, y))
    none => {
      street = Street(game.seed, night else game.night)
      paint(looks, zoom, (x, y) => {
        if spot is some(point) { color_near(street, point, zoom, x, y) } else { card }
      })
    }
  }

  <PictureView picture={@picture} class="portrait" aria-hidden="true"/>
}

pub fn wall_at(street: Street, spot: Point) -> Picture {
  side = span * wall_zoom
  Picture.painted(side, side, (x, y) => color_near(street, spot, wall_zoom, x, y))
}

fn paint(looks: Genes, zoom: Int, under: fn(F64, F64) -> Color) -> Picture {
  pose = Pose { x: 0, y: 0, hour: looks.angle }
  Picture.painted(span * zoom, span * zoom, (x, y) => {
    place = pose.offset_of(from_middle(x, zoom), from_middle(y, zoom))
    wings.cover(under(x, y), looks, place, F64(zoom))
  })
}

fn color_near(street: Street, spot: Point, zoom: Int, x: F64, y: F64) -> Color {
  street.color_at(F64(spot.x) + from_middle(x, zoom), F64(spot.y) + from_middle(y, zoom))
}

// Turns a portrait's pixel into the street's pixels from its middle.
fn from_middle(pixel: F64, zoom: Int) -> F64 { pixel / F64(zoom) - F64(span / 2) }
