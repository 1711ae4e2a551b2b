// A close-up of one moth, on the wall where it rests or else on a plain card.
import ../paint/color { rgb }
import ../paint/picture { Picture }
import ../paint/silhouette { Pose }
import ../paint/wings
import ../rules/genes { Genes }
import ../rules/layout { Point }
import ../street/street { Street }
import ./game
import ./picture_view { PictureView }

// A portrait shows this many of the street's pixels each way.
const span = 68

// The style sheet gives the loupe this color too.
const card = rgb(228.0, 220.0, 202.0)

// The street is tonight's, unless another night is given.
pub view Portrait(looks: Genes, spot: Point? = none, night: Int? = none, zoom: Int = 2) {
  live picture = paint(looks, Street(game.seed, night else game.night), spot, zoom)

  <PictureView picture={@picture} class="portrait" aria-hidden="true"/>
}

fn paint(looks: Genes, street: Street, spot: Point?, zoom: Int) -> Picture {
  pose = Pose { x: 0, y: 0, hour: looks.angle }
  Picture.painted(span * zoom, span * zoom, (x, y) => {
    (across, down) = (x / F64(zoom) - F64(span / 2), y / F64(zoom) - F64(span / 2))
    under = match spot {
      some(point) => street.color_at(F64(point.x) + across, F64(point.y) + down)
      none => card
    }

    wings.cover(under, looks, pose.offset_of(across, down), F64(zoom))
  })
}
