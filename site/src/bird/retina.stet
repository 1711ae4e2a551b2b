// A picture as the bird's eye takes it in.
import ../paint/color { Color, rgb }
import ../paint/picture { Picture, Side }

// A color as lightness and two oppositions, scaled so that equal steps look about equally large.
pub data Tone { light: F64 = 0.0, rust: F64 = 0.0, yellow: F64 = 0.0 }
pub Tone is vector

pub fn Tone.of(color: Color) -> Tone {
  (red, green, blue) = (color.red.sqrt(), color.green.sqrt(), color.blue.sqrt())
  Tone {
    light: 8.0 * (0.3 * red + 0.59 * green + 0.11 * blue),
    rust: 7.0 * (red - green),
    yellow: 5.0 * ((red + green) / 2.0 - blue),
  }
}

// This undoes `Tone.of`.
pub fn Tone.color(self) -> Color {
  (more_red, more_blue) = (@rust / 7.0, @rust / 14.0 - @yellow / 5.0)
  green = @light / 8.0 - 0.3 * more_red - 0.11 * more_blue
  rgb((green + more_red).powi(2), green.powi(2), (green + more_blue).powi(2))
}

test "a tone gives back its color" (red: u8, green: u8, blue: u8) {
  gap = Tone.of(rgb(F64(red), F64(green), F64(blue))).color() - rgb(F64(red), F64(green), F64(blue))
  expect gap.red.abs() + gap.green.abs() + gap.blue.abs() < 0.001
}

pub fn Tone.distance(self, other: Tone) -> F64 {
  gap = self - other
  (gap.light * gap.light + gap.rust * gap.rust + gap.yellow * gap.yellow).sqrt()
}

// The channels are kept apart, since JavaScript is far quicker with lists of plain numbers.
pub type Retina {
  pub readonly width: Side,
  pub readonly height: Side,
  lights: List<F32>,
  rusts: List<F32>,
  yellows: List<F32>,
}

pub fn Retina.new(scene: Picture) -> Retina {
  claim result.width == scene.width and result.height == scene.height
  claim result.is_of(scene)

  blank = List.filled(scene.width * scene.height, F32(0.0))
  var retina = Retina {
    width: scene.width,
    height: scene.height,
    lights: blank,
    rusts: blank,
    yellows: blank,
  }

  for at in 0..blank.size { retina.take_in(scene, at) }
  retina
}

// Turns from one scene to another. It's far quicker than a new retina if few pixels differ.
pub fn Retina.follow(edit self, before: Picture, after: Picture) {
  proved require @is_of(before)
  proved require after.width == before.width and after.height == before.height
  claim @is_of(after)

  for at in 0..@lights.size {
    // The pixels so far are the new scene's, and the rest are still the old one's.
    invariant every other in 0..@lights.size {
      if other < at { @has_taken_in(after, other) } else { @has_taken_in(before, other) }
    }

    if not after.has_same_pixel(before, at) { @take_in(after, at) }
  }
}

fn Retina.take_in(edit self, scene: Picture, at: Int) {
  tone = Tone.of(scene.pixel(at))
  @lights[at] = F32(tone.light)
  @rusts[at] = F32(tone.rust)
  @yellows[at] = F32(tone.yellow)
}

// So a retina that has followed a change of scene is just what a new one would be.
pub proof fn a_scene_has_one_retina(first: Retina, second: Retina, scene: Picture) {
  require first.is_of(scene) and second.is_of(scene)
  claim identical(first, second)
}

pub spec fn Retina.is_of(self, scene: Picture) -> Bool {
  count = scene.width * scene.height
  @width == scene.width
    and @height == scene.height
    and @lights.size == count
    and @rusts.size == count
    and @yellows.size == count
    and every at in 0..count { @has_taken_in(scene, at) }
}

spec fn Retina.has_taken_in(self, scene: Picture, at: Int) -> Bool {
  tone = Tone.of(scene.pixel(at))
  identical(@lights[at], F32(tone.light))
    and identical(@rusts[at], F32(tone.rust))
    and identical(@yellows[at], F32(tone.yellow))
}

// Where a pixel is in the retina, or how far apart two are there.
pub fn Retina.index(self, x: Int, y: Int) -> i32 { i32(y * @width + x) }

// Beyond its edges, the retina repeats its outermost pixels.
pub fn Retina.nearest_index(self, x: Int, y: Int) -> i32 {
  @index(x.clamp(0, @width - 1), y.clamp(0, @height - 1))
}

pub fn Retina.light(self, index: i32) -> F64 { F64(@lights[index]) }

pub fn Retina.tone(self, index: i32) -> Tone {
  Tone { light: F64(@lights[index]), rust: F64(@rusts[index]), yellow: F64(@yellows[index]) }
}

pub fn Retina.at(self, x: Int, y: Int) -> Tone { @tone(@nearest_index(x, y)) }

// How sharp an edge lies between two pixels, from 0 to 1. It levels off, so that a faint outline
// all the way round counts for more than one glaring side.
pub fn Retina.edge(self, first: i32, second: i32) -> F64 {
  step = @tone(first).distance(@tone(second))
  step / (step + 9.0)
}

pub fn nearest(coordinate: F64) -> Int {
  (coordinate + 0.5).floor().to_int_clamped(-10_000, 10_000)
}
