// The hoarding and its posters, which peel a little more each night until they're pasted over.
import ../paint/color { Color, coverage, ramp, rgb }
import ../paint/noise { Noise }
import ./lettering { Word }

// The bill sticker covers one poster on each of these nights.
const pasting_nights = [4, 7]

const half_width = 76.0
const half_height = 88.0
const cream = rgb(226.0, 212.0, 180.0)

// Stripes slope by so many degrees, which suits moths that rest at a slant.
type Design = stripes(degrees: F64) | small_print | dots

data Bill { word: Word, design: Design, paper: Color, ink: Color, headline: Color }

const bills = [
  Bill {
    word: Word("CIRCUS"),
    design: :stripes(60.0),
    paper: rgb(184.0, 104.0, 70.0),
    ink: cream,
    headline: rgb(150.0, 44.0, 38.0),
  },
  Bill {
    word: Word("NEWS"),
    design: :small_print,
    paper: rgb(210.0, 200.0, 176.0),
    ink: rgb(92.0, 86.0, 80.0),
    headline: rgb(48.0, 46.0, 50.0),
  },
  Bill {
    word: Word("TEA"),
    design: :dots,
    paper: rgb(204.0, 166.0, 106.0),
    ink: rgb(128.0, 92.0, 54.0),
    headline: rgb(36.0, 78.0, 104.0),
  },
  Bill {
    word: Word("DANCE"),
    design: :stripes(-30.0),
    paper: rgb(134.0, 156.0, 116.0),
    ink: rgb(60.0, 84.0, 60.0),
    headline: rgb(40.0, 84.0, 76.0),
  },
  Bill {
    word: Word("SOAP"),
    design: :dots,
    paper: rgb(196.0, 198.0, 186.0),
    ink: rgb(116.0, 122.0, 118.0),
    headline: rgb(46.0, 84.0, 140.0),
  },
  Bill {
    word: Word("FAIR"),
    design: :stripes(30.0),
    paper: rgb(98.0, 84.0, 70.0),
    ink: rgb(200.0, 176.0, 130.0),
    headline: rgb(176.0, 76.0, 34.0),
  },
]

const middles = [(678.0, 250.0), (832.0, 246.0), (680.0, 428.0), (834.0, 426.0)]

data Poster { bill: Bill, x: F64, y: F64, tilt: F64, wear: F64, noise: Noise }

pub type Hoarding { posters: List<Poster>, noise: Noise }

pub fn Hoarding.new(noise: Noise, night: Int) -> Hoarding {
  var posters = List.filled_by(middles.size, number => paste(noise, number, night - 1))
  for count, pasted in pasting_nights {
    number = middles.size + count
    if night >= pasted {
      posters[place_of(number)] = paste(noise, number, night - pasted)
    }
  }

  Hoarding { posters, noise }
}

// The first four posters fill the hoarding, and later ones go on opposite corners.
table place_of(number: Int) -> Int {
  4    => 0
  5    => 3
  else => number
}

// Names the poster that will be covered on the night after this one, if any will.
pub fn next_pasting(night: Int) -> Str? {
  count = try pasting_nights.find(night + 1)
  ["top left", "top right", "bottom left", "bottom right"][place_of(middles.size + count)]
}

expect [2, 3, 6].map(night => next_pasting(night) else "none")
  == ["none", "top left", "bottom right"]

fn paste(noise: Noise, number: Int, age: Int) -> Poster {
  (x, y) = middles[place_of(number)]
  own = noise.layer(u32.wrap(10 + number))
  bill = bills[(noise.choice(bills.size) + number) % bills.size]
  Poster { bill, x, y, tilt: 0.03 * own.cell(0.0, 0.0), wear: 2.4 * F64(age), noise: own }
}

pub fn Hoarding.color_at(self, x: F64, y: F64) -> Color {
  var color = planks(@noise, x, y)
  for poster in @posters { color = poster.cover(color, x, y) }
  grime = 0.05 * @noise.layer(1).ragged(x / 34.0, y / 70.0) + 0.025 * @noise.layer(2).cell(x, y)
  color * (0.98 + grime)
}

fn planks(noise: Noise, x: F64, y: F64) -> Color {
  plank = x / 26.0
  gap = ramp(1.6, 0.4, (plank - plank.round()).abs() * 26.0)
  grain = 0.12 * noise.layer(3).smooth(x / 2.0, y / 30.0) + 0.08 * noise.cell(plank, 0.0)
  rgb(72.0, 82.0, 72.0) * (1.0 + grain - 0.45 * gap)
}

// Whether the boards are hidden here, and not laid bare by a tear or a gap between posters.
pub fn Hoarding.has_paper_at(self, street_x: F64, street_y: F64) -> Bool {
  @posters.any(poster => {
    (x, y) = poster.locate(street_x, street_y)
    min(depth_in_sheet(x, y), poster.depth_in_untorn(x, y)) >= 0.5
  })
}

// Where a place in the street is, measured from the middle of the poster.
fn Poster.locate(self, street_x: F64, street_y: F64) -> (F64, F64) {
  (street_x - @x + @tilt * (street_y - @y), street_y - @y - @tilt * (street_x - @x))
}

fn depth_in_sheet(x: F64, y: F64) -> F64 { min(half_width - x.abs(), half_height - y.abs()) }

// Paper tears from the corners first.
fn Poster.depth_in_untorn(self, x: F64, y: F64) -> F64 {
  (from_side, from_end) = (half_width - x.abs(), half_height - y.abs())
  depth_in_sheet(x, y)
    + 0.22 * (from_side + from_end)
    + 30.0 * @noise.ragged(x / 38.0, y / 38.0)
    - 1.0
    - @wear
}

fn Poster.cover(self, under: Color, street_x: F64, street_y: F64) -> Color {
  (x, y) = @locate(street_x, street_y)
  inside = depth_in_sheet(x, y)
  if inside < -3.0 { return under }

  // A tear shows its white fibers, and casts a shadow.
  untorn = @depth_in_untorn(x, y)
  face = @bill.color_at(@noise, x, y).mix(rgb(238.0, 232.0, 214.0), ramp(4.5, 2.5, untorn))
  depth = min(inside, untorn)
  (under * (1.0 - 0.3 * ramp(-3.0, 0.0, depth))).mix(face, coverage(depth))
}

fn Bill.color_at(self, noise: Noise, x: F64, y: F64) -> Color {
  worn_ink = 0.86 + 0.14 * noise.layer(1).smooth(x / 2.5, y / 2.5)
  if y < -42.0 {
    rule = coverage(1.0 - (y + 46.0).abs())
    return cream.mix(@headline, max(rule, @word.ink_at(x, y + 64.0, 3.3)) * worn_ink)
  }

  @paper.mix(@ink, 0.72 * pattern(@design, noise, x, y) * worn_ink)
}

fn pattern(design: Design, noise: Noise, x: F64, y: F64) -> F64 {
  match design {
    :stripes(degrees) => {
      slope = degrees.to_radians()
      line(y * slope.cos() - x * slope.sin(), 11.0)
    }
    :small_print => {
      row = (y / 8.0).round() * 9.0
      letters = ramp(-0.9, 0.1, noise.layer(2).smooth(x / 1.6, row))
      words = ramp(-0.72, -0.6, noise.layer(3).smooth(x / 5.0, row))
      line(y, 8.0) * letters * words * coverage(half_width - 8.0 - x.abs())
    }
    :dots => ramp(0.15, 0.5, noise.layer(4).smooth((x + y) / 3.3, (x - y) / 3.3))
  }
}

fn line(across: F64, spacing: F64) -> F64 {
  ramp(2.2, 0.9, (across - (across / spacing).round() * spacing).abs())
}
