// The windows that README.md promises a layout for, and what it is to be in sight in one.
import random
import test_tabs { BoundingBox, BrowserTab, css }
import ../rules/season { Season }
import ./playing { open_season }

pub data Viewport { width: Int, height: Int }

pub const phone = Viewport { width: 390, height: 800 }

// A browser's bars can leave just this much of a phone's screen.
const short_phone = Viewport { width: 390, height: 664 }

// A test that plays every night, or that's too slow for every window, tries just these.
pub const tightest_windows = [
  phone,
  Viewport { width: 1024, height: 640 },
  Viewport { width: 1366, height: 650 },
]

// The promise is for windows of at least 390 by 800 or 1024 by 640, and for the short phone.
fn promised_windows() -> List<Viewport> {
  var windows = tightest_windows[..] + [short_phone]

  // A layout is tightest at the least height, so that's tried at widths all the way up.
  for width in [430, 500, 599, 600, 700, 768, 800, 801, 900, 901, 960, 1023] {
    windows.push(Viewport { width, height: 800 })
  }

  for width in [1100, 1366, 3840] { windows.push(Viewport { width, height: 640 }) }

  // These are upright tablets and narrow windows, and then the tallest and the largest.
  for (width, height) in [
    (600, 900), (768, 1024), (810, 1080), (900, 900), (390, 2000), (3840, 2160),
  ] {
    windows.push(Viewport { width, height })
  }

  var rng = random.new(1)
  for _ in 0..8 {
    windows.push(Viewport { width: 390 + rng.below(634), height: 800 + rng.below(600) })
    windows.push(Viewport { width: 1024 + rng.below(1000), height: 640 + rng.below(600) })
  }

  windows
}

// Tries each promised window on what the tab shows, and leaves it at its top.
pub fn in_every_window(tab: BrowserTab, check: fn(Viewport)) {
  for window in promised_windows() {
    tab.resize(window.width, window.height)
    expect is_at_top(tab)
    check(window)
    tab.scroll_by(css(".way-forward"), 0.0, -4000.0)
  }
}

// A window that's as narrow as a phone has a touch screen.
pub fn Viewport.open(self, season: Season) -> BrowserTab {
  tab = open_season(season, browser: "{@width} wide", has_touch: @width < 500)
  tab.resize(@width, @height)
  tab
}

pub fn scroll_to_end(tab: BrowserTab) { tab.scroll_by(css(".way-forward"), 0.0, 4000.0) }

pub fn is_at_top(tab: BrowserTab) -> Bool { tab.bounding_box(css("html")).y == 0.0 }

pub fn Viewport.holds(self, box: BoundingBox) -> Bool {
  0.0 <= box.x <= F64(@width) - box.width and 0.0 <= box.y <= F64(@height) - box.height
}

// The street, the panel's buttons and these parts are wholly in the window, and none is on another.
pub fn Viewport.expect_in_sight(self, tab: BrowserTab, parts: [Str] = []) {
  var boxes = tab.bounding_boxes(css(".way-forward > *"))
  buttons = tab.bounding_box(css(".way-forward"))
  for part in [".overlay"] + parts {
    box = tab.bounding_box(css(part))
    expect not box.overlaps(buttons) and not boxes.any(other => other.overlaps(box))
    boxes.push(box)
  }

  for box in boxes { expect @holds(box) }

  // The street fills its frame, or is in the middle of one that's wider than its own pixels.
  frame = tab.bounding_box(css(".stage"))
  spare = max(frame.width - 960.0, 0.0)
  street = tab.bounding_box(css(".overlay"))
  expect street == BoundingBox { ..frame, x: street.x, width: frame.width - spare }
  expect street.x.is_near(frame.x + spare / 2.0, min(spare, 0.02))
  expect not tab.overflows_horizontally(css("html"))
}

// At dusk, so are the instruction or refusal and, except on the short phone, the loupe's picture.
pub fn Viewport.expect_dusk_in_sight(self, tab: BrowserTab) {
  if self == short_phone {
    @expect_in_sight(tab, [".instruction"])
  } else {
    @expect_in_sight(tab, [".instruction", ".loupe canvas"])
  }
}

// By day, so are the words about the spot that's being tried, and the chalk.
pub fn Viewport.expect_day_in_sight(self, tab: BrowserTab, parts: [Str] = []) {
  @expect_in_sight(tab, [".trying > p", ".chalk-box"] + parts)
}

pub fn Viewport.expect_clear_of_buttons(self, tab: BrowserTab, part: Str) {
  box = tab.bounding_box(css(part))
  expect @holds(box) and not box.overlaps(tab.bounding_box(css(".way-forward")))
}
