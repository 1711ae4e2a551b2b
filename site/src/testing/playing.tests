// Steps that the page tests share.
import json
import test_tabs { BoundingBox, BrowserTab, css, open_blank_tab, wait }
import ../rules/layout { Point }
import ../rules/season { Season }
import ./seasons { roost_of }

// The page's words for its refusals.
pub const too_far =
  "A moth can't settle there. Try nearer the middle of the wall, the trunk or the posters."

pub const no_paper = "There's no paper there. A moth needs a foot on a poster."
pub const too_close = "That's too close to another moth."

// Opens the page as if an earlier visit had saved this text as its season.
pub fn open_save(saved: Str, browser: Str = "tab", has_touch: Bool = false) -> BrowserTab {
  tab = open_blank_tab(browser)
  if has_touch { tab.add_touch_screen() }
  tab.set_frame_rate(4)
  tab.store(:local, "season", saved)
  tab.visit("/")
  wait(100ms)
  tab
}

pub fn open_season(season: Season, browser: Str = "tab", has_touch: Bool = false) -> BrowserTab {
  open_save(json.encode(season), browser, has_touch)
}

pub fn saved_season(tab: BrowserTab) -> Season {
  json.try_decode<Season>(tab.stored(:local, "season") else "") else panic("no season is saved")
}

pub fn spot_of(tab: BrowserTab, index: Int) -> Point? {
  roost_of(saved_season(tab)).guests[index].spot
}

// A screen's pixels aren't the street's, so a click may be one off.
pub fn is_at(tab: BrowserTab, index: Int, x: Int, y: Int) -> Bool {
  spot_of(tab, index) is some(spot) and spot.is_within(2, Point { x, y })
}

// The place is in the street's own pixels, whatever size it's drawn at.
pub fn point_at_street(tab: BrowserTab, x: Int, y: Int) {
  scale = tab.bounding_box(css(".overlay")).width / F64(layout.width)
  tab.point_at(css(".overlay"), F64(x) * scale, F64(y) * scale)
}

// This pauses afterward, so that the next click isn't taken for a double one.
pub fn click_street(tab: BrowserTab, x: Int, y: Int) {
  point_at_street(tab, x, y)
  tab.pointer_down()
  tab.pointer_up()
  wait(600ms)
}

// Presses whatever is now at a place in the window, which is `across` of the way along `box`.
pub fn press_where(tab: BrowserTab, box: BoundingBox, has_touch: Bool, across: F64 = 0.5) {
  body = tab.bounding_box(css("body"))
  (x, y) = (box.x + box.width * across - body.x, box.y + box.height / 2.0 - body.y)
  if has_touch {
    tab.finger_down(css("body"), x, y)
    tab.finger_up()
  } else {
    tab.point_at(css("body"), x, y)
    tab.pointer_down()
    tab.pointer_up()
  }
}

// Aims with the keyboard, which can't be a pixel off, and presses Enter.
pub fn pick_exactly(tab: BrowserTab, x: Int, y: Int) {
  tab.hover(css("h1"))
  tab.focus("New street")
  tab.focus(css(".overlay"))
  for (steps, back, on) in [(x - 488, "left", "right"), (y - 330, "up", "down")] {
    key = if steps < 0 { back } else { on }
    for _ in 0..steps.abs() / 12 { tab.press(key) }
    for _ in 0..steps.abs() % 12 { tab.press("shift+{key}") }
  }

  tab.press("enter")
}

// Where the chalk marks are drawn, to the nearest of the street's pixels.
pub fn drawn_marks(tab: BrowserTab) -> List<(Int, Int)> {
  if tab.count(css(".mark")) == 0 { return [] }
  whole = tab.bounding_box(css(".overlay"))
  tab.bounding_boxes(css(".mark")).map(
    ring => (
      ((ring.x + ring.width / 2.0 - whole.x) * 960.0 / whole.width).round().to_int_clamped(0, 960),
      ((ring.y + ring.height / 2.0 - whole.y) * 960.0 / whole.width).round().to_int_clamped(0, 600),
    )
  )
}

pub fn status(tab: BrowserTab) -> Text { tab.texts(css("main hgroup [role=status]")).join("") }

// The masthead's counts of those that returned and those that were chased away.
pub fn totals(tab: BrowserTab) -> List<Text> { tab.texts(css(".totals b")) }
