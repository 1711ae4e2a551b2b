import ../rules/season { Night }

// The posters hide the boards wherever it makes no difference what color those are.
fn hides_boards(hoarding: Hoarding, x: F64, y: F64) -> Bool {
  var on_black = rgb(0.0, 0.0, 0.0), on_white = rgb(255.0, 255.0, 255.0)
  for poster in hoarding.posters {
    (on_black, on_white) = (poster.cover(on_black, x, y), poster.cover(on_white, x, y))
  }

  (on_white - on_black).lightness() < 1e-9
}

fn expect_paper_where_painted(seed: u32, night: Night) {
  hoarding = Hoarding(Noise { seed }, night)
  for y in 180..=502 by 7 {
    for x in 622..=886 by 3 {
      is_paper = hoarding.has_paper_at(F64(x), F64(y))
      expect is_paper == hides_boards(hoarding, F64(x), F64(y))
    }
  }
}

test "there's said to be paper just where paper is painted" (seed: u32, night: Night) {
  set_time_limit(120s)
  expect_paper_where_painted(seed, night)
}

test "a pixel that a torn edge all but covers isn't paper" { expect_paper_where_painted(770, 5) }
