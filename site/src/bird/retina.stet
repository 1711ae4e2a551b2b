// A picture as the bird's eye takes it in.
import ../paint/color { Color, rgb }
import ../paint/picture { Picture, Side }

// A color as lightness and two oppositions, scaled so that equal steps look about equally large.
pub data Tone { light: F64 = 0.0, rust: F64 = 0.0, yellow: F64 = 0.0 }
pub Tone is vector

pub fn Tone.of(color: Color) -> Tone {
  (red, green, blue) = (color.red.sqrt(), color.green.sqrt(), color.blue.sqrt())
  Tone {
    light: 8.0 * (0.3 * red + 0.59 * green + 0.11 * blue),
    rust: 7.0 * (red - green),
    yellow: 5.0 * ((red + green) / 2.0 - blue),
  }
}

// This undoes `Tone.of`.
pub fn Tone.color(self) -> Color {
  (more_red, more_blue) = (@rust / 7.0, @rust / 14.0 - @yellow / 5.0)
  green = @light / 8.0 - 0.3 * more_red - 0.11 * more_blue
  rgb((green + more_red).powi(2), green.powi(2), (green + more_blue).powi(2))
}

test "a tone gives back its color" (red: u8, green: u8, blue: u8) {
  gap = Tone.of(rgb(F64(red), F64(green), F64(blue))).color() - rgb(F64(red), F64(green), F64(blue))
  expect gap.red.abs() + gap.green.abs() + gap.blue.abs() < 0.001
}

pub fn Tone.distance(self, other: Tone) -> F64 {
  gap = self - other
  (gap.light * gap.light + gap.rust * gap.rust + gap.yellow * gap.yellow).sqrt()
}

// The channels are kept apart, since JavaScript is far quicker with lists of plain numbers.
pub type Retina {
  pub readonly width: Side,
  pub readonly height: Side,
  lights: List<F32>,
  rusts: List<F32>,
  yellows: List<F32>,
}

pub fn Retina.new(scene: Picture) -> Retina {
  claim result.width == scene.width and result.height == scene.height

  blank = List.filled(scene.width * scene.height, F32(0.0))
  var retina = Retina {
    width: scene.width,
    height: scene.height,
    lights: blank,
    rusts: blank,
    yellows: blank,
  }

  for y in 0..scene.height {
    for x in 0..scene.width {
      (tone, at) = (Tone.of(scene.at(x, y)), y * scene.width + x)
      retina.lights[at] = F32(tone.light)
      retina.rusts[at] = F32(tone.rust)
      retina.yellows[at] = F32(tone.yellow)
    }
  }

  retina
}

// Where a pixel is in the retina, or how far apart two are there.
pub fn Retina.index(self, x: Int, y: Int) -> i32 { i32(y * @width + x) }

// Beyond its edges, the retina repeats its outermost pixels.
pub fn Retina.nearest_index(self, x: Int, y: Int) -> i32 {
  @index(x.clamp(0, @width - 1), y.clamp(0, @height - 1))
}

pub fn Retina.light(self, index: i32) -> F64 { F64(@lights[index]) }

pub fn Retina.tone(self, index: i32) -> Tone {
  Tone { light: F64(@lights[index]), rust: F64(@rusts[index]), yellow: F64(@yellows[index]) }
}

pub fn Retina.at(self, x: Int, y: Int) -> Tone { @tone(@nearest_index(x, y)) }

// How sharp an edge lies between two pixels, from 0 to 1. It levels off, so that a faint outline
// all the way round counts for more than one glaring side.
pub fn Retina.edge(self, first: i32, second: i32) -> F64 {
  step = @tone(first).distance(@tone(second))
  step / (step + 9.0)
}

pub fn nearest(coordinate: F64) -> Int {
  (coordinate + 0.5).floor().to_int_clamped(-10_000, 10_000)
}
