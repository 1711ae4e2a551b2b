// A magnified place on the street, with one of the things that the bird saw there drawn over it.
import browser
import math { tau }
import ../bird/evidence { Evidence, Patch, patch_radius }
import ../bird/outline
import ../bird/retina { Retina }
import ../bird/search { Cue }
import ../paint/color { ramp }
import ../paint/picture { Picture }
import ../paint/silhouette { Offset, Pose }
import ./overlay
import ./picture_view { PictureView }

// These are in the street's pixels.
const width = 144
const height = 100

const zoom = 4

pub view CloseUp(scene: Picture, retina: Retina, pose: Pose, cue: Cue) {
  var pen: CanvasRenderingContext2D? = none
  live seen = evidence.examine(retina, pose)

  task draw {
    restart on @pen, pose, cue, @seen

    if @pen is some(pen) { draw_cue(pen, @seen, pose, cue) }
  }

  <div class="layers close-up" role="img" aria-label="Close-up, marked to show: {cue.label}">
    <PictureView picture={scene.around(pose.x, pose.y, width, height)}/>
    <canvas
      class="cue-drawing"
      width={width * zoom}
      height={height * zoom}
      on.mount={@pen = element.get_context("2d")}
    ></canvas>
  </div>
}

fn draw_cue(pen: CanvasRenderingContext2D, seen: Evidence, pose: Pose, cue: Cue) {
  pen.reset()
  pen.scale(zoom, zoom)

  // From here on, the pen works in the street's pixels, measured to their middles.
  pen.translate(F64(width / 2 - pose.x) + 0.5, F64(height / 2 - pose.y) + 0.5)
  pen.line_cap = :round
  match cue {
    :outline | :likeness => draw_edges(pen, seen, pose)
    :contrast => for patch in [seen.inside][..] + seen.beside { draw_swatch(pen, patch) }
    :texture => {
      draw_grain(pen, seen.inside, overlay.red)
      for patch in seen.beside { draw_grain(pen, patch, overlay.gold) }
    }
  }
}

// The sharper a piece of the outline is, the thicker it's drawn. A piece that blends in isn't
// drawn.
fn draw_edges(pen: CanvasRenderingContext2D, seen: Evidence, pose: Pose) {
  for (color, rim) in [("rgb(10 12 24 / 0.7)", 1.0), (overlay.gold, 0.0)] {
    pen.stroke_style = color
    for at, probe in outline.probes {
      strength = ramp(0.0, 0.5, seen.edges[at] - 0.7 * seen.clutter)
      if strength < 0.1 { continue }
      along = Offset { across: -probe.outward.along, along: probe.outward.across } * 1.2
      pen.line_width = 0.4 + 1.4 * strength + rim
      stroke_line(pen, pose.locate(probe.middle - along), pose.locate(probe.middle + along))
    }
  }
}

fn draw_swatch(pen: CanvasRenderingContext2D, patch: Patch) {
  draw_disc(pen, patch, patch.tone.color().css(), "#fff")
}

// Strokes lie along a patch's grain. They're long for stripes, and shrink to dots for speckles.
fn draw_grain(pen: CanvasRenderingContext2D, patch: Patch, color: Str) {
  draw_disc(pen, patch, "rgb(10 12 24 / 0.62)", color)
  facing = patch.grain.1.atan2(patch.grain.0) / 2.0
  (across, down) = (facing.cos(), facing.sin())
  length = 0.1 + 6.0 * patch.grain.0.hypot(patch.grain.1)
  pen.line_width = (patch.roughness / 9.0).clamp(0.4, 2.0)
  for step in [-3.6, 0.0, 3.6] {
    (x, y) = (patch.x + across * step, patch.y + down * step)
    stroke_line(
      pen,
      (x + down * length, y - across * length),
      (x - down * length, y + across * length),
    )
  }
}

fn draw_disc(pen: CanvasRenderingContext2D, patch: Patch, fill: Str, rim: Str) {
  pen.begin_path()
  pen.arc(patch.x, patch.y, patch_radius, 0, tau)
  pen.fill_style = fill
  pen.fill()
  pen.stroke_style = rim
  pen.line_width = 0.6
  pen.stroke()
}

fn stroke_line(pen: CanvasRenderingContext2D, from: (F64, F64), to: (F64, F64)) {
  pen.begin_path()
  pen.move_to(from.0, from.1)
  pen.line_to(to.0, to.1)
  pen.stroke()
}
