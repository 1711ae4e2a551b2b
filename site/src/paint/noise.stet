// Random-looking values that are always the same for the same seed and place. They use only 32-bit
// arithmetic, which JavaScript does quickly, since a street takes millions of them.
import ./color { ramp }

pub data Noise { seed: u32 }

// Gives an unrelated noise for each number.
pub fn Noise.layer(self, number: u32) -> Noise { Noise { seed: scramble(@seed +% number) } }

// A value from -1 to 1 that's constant within each unit square.
pub fn Noise.cell(self, x: F64, y: F64) -> F64 { @corner(whole(x), whole(y)) }

// A value from -1 to 1 whose bumps are about one unit apart.
pub fn Noise.smooth(self, x: F64, y: F64) -> F64 {
  claim if x.abs() <= 1e6 and y.abs() <= 1e6 { result.abs() <= 1.01 }

  (column, row) = (whole(x), whole(y))
  (across, down) = (ramp(0.0, 1.0, x - x.floor()), ramp(0.0, 1.0, y - y.floor()))
  prove if x.abs() <= 1e6 { 0.0 <= across <= 1.001 }
  prove if y.abs() <= 1e6 { 0.0 <= down <= 1.001 }
  upper = blend(@corner(column, row), @corner(column +% 1, row), across)
  lower = blend(@corner(column, row +% 1), @corner(column +% 1, row +% 1), across)
  blend(upper, lower, down)
}

// This is like `smooth`, with finer detail on top, as for stains and torn edges.
pub fn Noise.ragged(self, x: F64, y: F64) -> F64 {
  claim if x.abs() <= 1e5 and y.abs() <= 1e5 { result.abs() <= 1.02 }

  weigh(@smooth(x, y), @smooth(x * 2.7 + 31.0, y * 2.7), @smooth(x * 7.3, y * 7.3 + 17.0))
}

fn weigh(broad: F64, fine: F64, finest: F64) -> F64 {
  claim if broad.abs() <= 1.01 and fine.abs() <= 1.01 and finest.abs() <= 1.01 {
    result.abs() <= 1.02
  }

  0.62 * broad + 0.26 * fine + 0.12 * finest
}

// Picks a number from 0 to `count - 1`.
pub fn Noise.choice(self, count: Size) -> Int { Int(scramble(@seed)) % count }

fn Noise.corner(self, column: u32, row: u32) -> F64 {
  claim result.abs() <= 1.0

  F64(scramble(@seed +% column *% 0x9e3779b1 +% row *% 0x85ebca77) >> 8) / 8_388_608.0 - 1.0
}

fn whole(coordinate: F64) -> u32 {
  u32.wrap(coordinate.floor().to_int_clamped(-1_000_000, 1_000_000))
}

fn blend(from: F64, to: F64, amount: F64) -> F64 {
  claim if 0.0 <= amount <= 1.001 {
    (not (from.abs() <= 1.0 and to.abs() <= 1.0) or result.abs() <= 1.004)
      and (not (from.abs() <= 1.004 and to.abs() <= 1.004) or result.abs() <= 1.01)
  }

  from + (to - from) * amount
}

fn scramble(bits: u32) -> u32 {
  once = (bits ^ (bits >> 16)) *% 0x7feb352d
  twice = (once ^ (once >> 15)) *% 0x846ca68b
  twice ^ (twice >> 16)
}

test "noise stays in range, and changes gradually" (seed: u32, x: i16, y: i16) {
  noise = Noise { seed }
  (across, down) = (F64(x) / 10.0, F64(y) / 10.0)
  expect noise.ragged(across, down).abs() <= 1.0
  expect (noise.smooth(across, down) - noise.smooth(across - 0.01, down)).abs() < 0.04
}
