// A close-up of one moth, on the wall where it rests or else on a plain card.
import ../paint/color { Color, rgb }
import ../paint/picture { Picture }
import ../paint/silhouette { Pose }
import ../paint/wings
import ../rules/genes { Genes }
import ../rules/layout { Point }
import ../street/street { Street }
import ./game
import ./picture_view { PictureView }

// A portrait shows this many of the street's pixels each way.
const span = 68

const usual_zoom = 2

// dusk.css gives the loupe this color too.
const card_color = rgb(228.0, 220.0, 202.0)

// What a moth is pictured on. A `zoom` is how many of the portrait's pixels go to the street's one.
// A `wall` is a piece of the street that's already painted, so that many portraits can share it.
pub type Backdrop = card(zoom: Int) | street(night: Int, spot: Point, zoom: Int) | wall(Picture)

pub view Portrait(looks: Genes, backdrop: Backdrop) {
  live picture = match backdrop {
    :card(zoom) => paint(looks, zoom, (_, _) => card_color)
    :street(night, spot, zoom) => {
      street = Street(game.seed, night)
      paint(looks, zoom, (x, y) => color_near(street, spot, zoom, x, y))
    }
    :wall(piece) => paint(looks, usual_zoom, (x, y) => piece.sample(x, y))
  }

  <PictureView picture={@picture} class="portrait" aria-hidden="true"/>
}

pub const plain_card = Backdrop.card(usual_zoom)

// That night's street round a moth's spot, or a card if it has none.
pub fn resting_place(night: Int, spot: Point?, zoom: Int = usual_zoom) -> Backdrop {
  if spot is some(point) { :street(night, point, zoom) } else { :card(zoom) }
}

pub fn wall_at(street: Street, spot: Point) -> Backdrop {
  side = span * usual_zoom
  :wall(Picture.painted(side, side, (x, y) => color_near(street, spot, usual_zoom, x, y)))
}

fn paint(looks: Genes, zoom: Int, under: fn(F64, F64) -> Color) -> Picture {
  pose = Pose { x: 0, y: 0, hour: looks.angle }
  Picture.painted(span * zoom, span * zoom, (x, y) => {
    place = pose.offset_of(from_middle(x, zoom), from_middle(y, zoom))
    wings.cover(under(x, y), looks, place, F64(zoom))
  })
}

fn color_near(street: Street, spot: Point, zoom: Int, x: F64, y: F64) -> Color {
  street.color_at(F64(spot.x) + from_middle(x, zoom), F64(spot.y) + from_middle(y, zoom))
}

// Turns a portrait's pixel into the street's pixels from its middle.
fn from_middle(pixel: F64, zoom: Int) -> F64 { pixel / F64(zoom) - F64(span / 2) }
