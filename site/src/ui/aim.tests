import test_tabs { BoundingBox, BrowserTab, css, wait }
import ../rules/season { Season }
import ./playing { is_at, open_season, spot_of }

with test_tabs

// The part of the street that the browser has in the frame, in the street's own pixels.
fn view_of(tab: BrowserTab) -> BoundingBox {
  (frame, whole) = (tab.bounding_box(css(".stage")), tab.bounding_box(css(".overlay")))
  scale = whole.width / 960.0
  BoundingBox {
    x: (frame.x - whole.x) / scale,
    y: (frame.y - whole.y) / scale,
    width: frame.width / scale,
    height: frame.height / scale,
  }
}

// A ring's paint reaches 39 pixels from its middle, and the browser rounds what it measures.
fn has_ring(box: BoundingBox, middle: Point) -> Bool {
  box.x + 38.9 <= F64(middle.x) <= box.x + box.width - 38.9
    and box.y + 38.9 <= F64(middle.y) <= box.y + box.height - 38.9
}

fn zoomed_in_twice() -> BrowserTab {
  tab = open_season(Season(3))
  for _ in 0..2 { tab.click("Zoom in") }
  tab
}

fn tab_to_street(tab: BrowserTab) {
  tab.focus("New street")
  for _ in 0..2 { tab.press("tab") }
  expect tab.is_focused(css(".overlay"))
}

test "when the whole street shows, the keyboard's aim begins on the trunk" {
  set_time_limit(120s)
  tab = open_season(Season(3))
  whole = view_of(tab)
  tab_to_street(tab)
  for _ in 0..30 { tab.press("left") }
  tab.press("enter")
  expect spot_of(tab, 0) == Point { x: 128, y: 330 } and view_of(tab) == whole
}

test "a zoomed view follows the keyboard's aim, so the moth settles in sight" {
  set_time_limit(120s)
  tab = zoomed_in_twice()
  first = view_of(tab)
  tab_to_street(tab)
  tab.press("left")
  expect view_of(tab) == first
  for presses in 2..=30 {
    tab.press("left")
    aimed = Point { x: 480 - 12 * presses, y: 300 }
    expect has_ring(view_of(tab), layout.resting_place_near(aimed) else aimed)
    expect view_of(tab).width.is_near(240.0, 0.01)
  }

  tab.press("enter")
  spot = Point { x: 120, y: 300 }
  expect spot_of(tab, 0) == spot and has_ring(view_of(tab), spot)
}

test "an aim that begins while zoomed begins in the middle of the view" {
  set_time_limit(120s)
  tab = zoomed_in_twice()
  scale = tab.bounding_box(css(".overlay")).width / 960.0
  for _ in 0..2 {
    tab.point_at(css(".stage"), 100.0, 200.0)
    tab.pointer_down()
    tab.point_at(css(".stage"), 100.0 + 140.0 * scale, 200.0)
    wait(1s)
    tab.pointer_up()
  }

  tab.hover(css("h1"))
  tab_to_street(tab)
  tab.press("enter")
  expect is_at(tab, 0, 200, 300)
}
