// A grid of pixels. The page and the bird are both given the same one.
import json { Json }
import ./color { Color, rgb }

pub type Side = Int where 1 <= it <= 4096

// There are four bytes for each pixel, in the order that a canvas takes them.
pub data Picture { width: Side, height: Side, bytes: List<u8> }
  where bytes.size == width * height * 4

pub Picture is Json

pub fn Picture.painted(width: Side, height: Side, color_at: fn(F64, F64) -> Color) -> Picture {
  var picture = Picture { width, height, bytes: List.filled(width * height * 4, u8(255)) }
  for y in 0..height {
    for x in 0..width { picture.set(x, y, color_at(F64(x), F64(y))) }
  }

  picture
}

// Beyond its edges, a picture repeats its outermost pixels.
pub fn Picture.at(self, x: Int, y: Int) -> Color {
  @pixel(y.clamp(0, @height - 1) * @width + x.clamp(0, @width - 1))
}

// The pixels are numbered row by row.
pub fn Picture.pixel(self, number: Int) -> Color {
  start = number * 4
  rgb(F64(@bytes[start]), F64(@bytes[start + 1]), F64(@bytes[start + 2]))
}

pub fn Picture.has_same_pixel(self, other: Picture, number: Int) -> Bool {
  claim if result { identical(@pixel(number), other.pixel(number)) }

  start = number * 4
  @bytes[start] == other.bytes[start]
    and @bytes[start + 1] == other.bytes[start + 1]
    and @bytes[start + 2] == other.bytes[start + 2]
}

// Blends the four pixels around a place that falls between them.
pub fn Picture.sample(self, x: F64, y: F64) -> Color {
  (left, top) = (x.floor().to_int_clamped(-1, 4096), y.floor().to_int_clamped(-1, 4096))
  upper = @at(left, top).mix(@at(left + 1, top), x - x.floor())
  lower = @at(left, top + 1).mix(@at(left + 1, top + 1), x - x.floor())
  upper.mix(lower, y - y.floor())
}

// Copies out the part that's centered on a pixel.
pub fn Picture.around(self, x: Int, y: Int, width: Side, height: Side) -> Picture {
  (left, top) = (F64(x - width / 2), F64(y - height / 2))
  Picture.painted(width, height, (across, down) => @sample(left + across, top + down))
}

// Paint that falls beyond the edges is lost.
pub fn Picture.set(edit self, x: Int, y: Int, color: Color) {
  if not (0 <= x < @width and 0 <= y < @height) { return }
  start = (y * @width + x) * 4
  @bytes[start] = to_byte(color.red)
  @bytes[start + 1] = to_byte(color.green)
  @bytes[start + 2] = to_byte(color.blue)
}

fn to_byte(channel: F64) -> u8 { u8((channel + 0.5).to_int_clamped(0, 255)) }

test "a picture keeps its pixels, blends between them and repeats its edges" {
  picture = Picture.painted(2, 2, (x, y) => rgb(x * 100.0, y * 300.0, -5.0))
  expect picture.bytes == [0, 0, 0, 255, 100, 0, 0, 255, 0, 255, 0, 255, 100, 255, 0, 255]
  expect picture.sample(0.25, 0.5) == rgb(25.0, 127.5, 0.0)
  expect picture.around(1, 1, 1, 1).bytes == [100, 255, 0, 255]
  expect picture.at(9, -9) == rgb(100.0, 0.0, 0.0)
}
