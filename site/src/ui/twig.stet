// A twig with one clutch of caterpillars on it, which grow with each leaf and then spin cocoons.
import browser
import math { tau }
import ../paint/color { Color }
import ../paint/wings
import ../rules/genes { Genes }
import ../rules/moth { Leaf, meals_to_grow }
import ./game
import ./motion

const height = 300

// Each caterpillar has this much of the twig.
const spacing = 155

fn width_for(count: Int) -> Int { 20 + spacing * count }

table leaf_color(leaf: Leaf) -> Str {
  :ivy    => "#2f5a3c"
  :willow => "#b4c8a0"
  :dock   => "#a8603a"
  :nettle => "#5c9a48"
  :clover => "#7fa86c"
}

pub view Twig(brood: [Genes], diet: [Leaf]) {
  var pen: CanvasRenderingContext2D? = none

  task wriggle {
    restart on @pen, brood, diet

    if @pen is some(pen) {
      is_still = diet.size == meals_to_grow or motion.prefers_stillness()
      draw(pen, brood, diet, 0.0)
      while not is_still { draw(pen, brood, diet, await Window.next_frame() / 1000.0) }
    }
  }

  <canvas
    class="twig"
    width={width_for(brood.size)}
    height={height}
    role="img"
    aria-label={describe(brood.size, diet.size)}
    on.mount={@pen = element.get_context("2d")}
  ></canvas>
}

fn describe(count: Int, meals: Int) -> Text {
  "{count} {["tiny caterpillars", "growing caterpillars", "plump caterpillars", "cocoons"][meals]}"
}

fn draw(pen: CanvasRenderingContext2D, brood: [Genes], diet: [Leaf], seconds: F64) {
  width = width_for(brood.size)
  pen.clear_rect(0, 0, width, height)
  for at, leaf in diet {
    draw_leaf(pen, leaf, F64(spacing * (at + 1) * brood.size / 4 - 9))
  }

  pen.stroke_style = "#6b5238"
  pen.line_width = 13
  pen.begin_path()
  for x in -20..=width + 20 by 20 { pen.line_to(x, twig_y(F64(x))) }
  pen.stroke()
  for at, looks in brood {
    x = F64(85 + spacing * at)
    if diet.size == meals_to_grow {
      draw_cocoon(pen, wings.ground_color(looks), x)
    } else {
      draw_caterpillar(pen, looks, x, 0.62 + 0.27 * F64(diet.size), seconds * 2.4 + 1.9 * F64(at))
    }
  }
}

fn twig_y(x: F64) -> F64 { 150.0 - 0.05 * x + 9.0 * (x / 90.0).sin() }

// These are loopers, which walk by arching their backs. Each has the color that its wings will.
fn draw_caterpillar(
  pen: CanvasRenderingContext2D,
  looks: Genes,
  middle: F64,
  size: F64,
  stride: F64,
) {
  (color, arch) = (wings.ground_color(looks), 0.5 + 0.5 * stride.sin())
  for segment in 0..=12 {
    along = F64(segment - 6) / 6.0
    x = middle + along * size * (54.0 - 20.0 * arch)
    lift = arch * 46.0 * (0.5 + 0.5 * (along * tau / 2.0).cos())
    y = twig_y(x) - 5.0 - size * (10.0 + lift)
    band = if segment % 2 == 1 { 1.0 + 0.035 * F64(looks.bands - 10) } else { 1.0 }
    oval(pen, (color * 0.55).css(), x, y, size * 11.6, size * 11.6)
    oval(pen, (color * band).css(), x, y - 1.0, size * 10.4, size * 10.2)
    if looks.speckles >= 6 and segment < 12 {
      oval(pen, "rgb(0 0 0 / 0.35)", x - size * 4.0, y - size * 3.0, size * 1.7, size * 1.7)
    }

    if segment == 12 {
      oval(pen, "#15171f", x + size * 4.0, y - size * 2.0, size * 2.2, size * 2.2)
    }
  }
}

fn draw_cocoon(pen: CanvasRenderingContext2D, color: Color, x: F64) {
  top = twig_y(x)
  oval(pen, "#a89c84", x, top + 14.0, 1.2, 14.0)
  for ring in reverse 0..7 {
    girth = [12.0, 18.0, 21.0, 21.0, 18.0, 13.0, 7.0][ring]
    oval(pen, (color * 0.6).css(), x, top + 38.0 + 12.0 * F64(ring), girth + 1.0, 13.0)
    oval(pen, color.css(), x, top + 36.5 + 12.0 * F64(ring), girth, 12.0)
  }
}

// A leaf that has been eaten keeps its place on the twig, with bites out of it.
fn draw_leaf(pen: CanvasRenderingContext2D, leaf: Leaf, x: F64) {
  pen.save()
  pen.translate(x, twig_y(x))
  pen.rotate(-0.3)
  pen.fill_style = leaf_color(leaf)
  pen.begin_path()
  pen.move_to(0, 0)
  pen.bezier_curve_to(-58, 44, -34, 100, 0, 138)
  pen.bezier_curve_to(34, 100, 58, 44, 0, 0)
  pen.fill()
  oval(pen, "rgb(0 0 0 / 0.25)", 0.0, 62.0, 1.6, 64.0)
  pen.global_composite_operation = :destination_out
  for (bite_x, bite_y) in [(33.0, 58.0), (25.0, 78.0), (-26.0, 100.0)] {
    oval(pen, "#000", bite_x, bite_y, 14.0, 14.0)
  }

  pen.restore()
}

fn oval(pen: CanvasRenderingContext2D, color: Str, x: F64, y: F64, across: F64, down: F64) {
  pen.fill_style = color
  pen.begin_path()
  pen.ellipse(x, y, across, down, 0, 0, tau)
  pen.fill()
}
