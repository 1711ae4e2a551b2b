// Block capitals for the posters. They're drawn here, and not in a font, so that the street has the
// same pixels on every device.
import ../paint/color { coverage }

// A letter is some strokes through the points of a grid that's 4 wide and 6 tall. Each point is
// two digits, which say how far across it is and how far down.
table strokes(letter: u8) -> Str {
  'A'  => "06 01 10 30 41 46,04 44"
  'C'  => "41 30 10 01 05 16 36 45"
  'D'  => "00 30 41 45 36 06 00"
  'E'  => "40 00 06 46,03 33"
  'F'  => "40 00 06,03 33"
  'I'  => "10 30,20 26,16 36"
  'N'  => "06 00 46 40"
  'O'  => "10 30 41 45 36 16 05 01 10"
  'P'  => "06 00 30 41 42 33 03"
  'R'  => "06 00 30 41 42 33 03,23 46"
  'S'  => "41 30 10 01 02 13 33 44 45 36 16 05"
  'T'  => "00 40,20 26"
  'U'  => "00 05 16 36 45 40"
  'W'  => "00 16 22 36 40"
  else => ""
}

// Each letter starts this many grid steps after the one before.
const advance = 6.2
const stroke_radius = 0.62

data Stroke { x: F64, y: F64, across: F64, down: F64 }

pub type Word { letters: List<List<Stroke>> }

pub fn Word.new(text: Str) -> Word {
  Word { letters: text.bytes.map(letter => strokes_of(letter)) }
}

fn strokes_of(letter: u8) -> List<Stroke> {
  var found = List<Stroke>()
  for path in strokes(letter).split(',') {
    points = path.words().list().map(digits => (F64(digits[0] - '0'), F64(digits[1] - '0')))
    for at in 1..points.size {
      (x, y) = points[at - 1]
      found.push(Stroke { x, y, across: points[at].0 - x, down: points[at].1 - y })
    }
  }

  found
}

// How much ink is at a place, measured from the middle of the word. A grid step is `size` pixels.
pub fn Word.ink_at(self, x: F64, y: F64, size: F64) -> F64 {
  along = x / size + F64(@letters.size) * advance / 2.0
  down = y / size + 3.0
  if not (-1.0 < down < 7.0) { return 0.0 }
  index = (along / advance).floor()
  letter = @letters.get(index.to_int_clamped()) else return 0.0
  across = along - (index + 0.5) * advance + 2.0
  var nearest = advance
  for stroke in letter { nearest = min(nearest, stroke.distance_to(across, down)) }
  coverage((stroke_radius - nearest) * size)
}

fn Stroke.distance_to(self, x: F64, y: F64) -> F64 {
  part = ((x - @x) * @across + (y - @y) * @down) / (@across * @across + @down * @down)
  (x - @x - @across * part.clamp(0.0, 1.0)).hypot(y - @y - @down * part.clamp(0.0, 1.0))
}

test "a T has ink on its bar and its stem, and none beside them" {
  word = Word("T")
  expect word.ink_at(0.0, 8.0, 4.0) == 1.0 and word.ink_at(-8.0, -12.0, 4.0) == 1.0
  expect word.ink_at(-8.0, 8.0, 4.0) == 0.0 and word.ink_at(-30.0, -12.0, 4.0) == 0.0
}
