import random { Rng }
import test_tabs { BoundingBox, BrowserTab, css, wait }
import ../rules/season { Season }
import ../testing/playing { is_at, open_season, point_at_street, spot_of, status, too_far }
import ../testing/street_3

with test_tabs

// The part of the street that the browser has in the frame, in the street's own pixels.
fn view_of(tab: BrowserTab) -> BoundingBox {
  (frame, whole) = (tab.bounding_box(css(".stage")), tab.bounding_box(css(".overlay")))
  scale = whole.width / 960.0
  BoundingBox {
    x: (frame.x - whole.x) / scale,
    y: (frame.y - whole.y) / scale,
    width: frame.width / scale,
    height: frame.height / scale,
  }
}

// A ring's paint reaches 39 pixels from its middle, and the browser rounds what it measures.
fn has_ring(box: BoundingBox, middle: Point) -> Bool {
  box.x + 38.9 <= F64(middle.x) <= box.x + box.width - 38.9
    and box.y + 38.9 <= F64(middle.y) <= box.y + box.height - 38.9
}

fn zoomed_in_twice() -> BrowserTab {
  tab = open_season(Season(3))
  for _ in 0..2 { tab.click("Zoom in") }
  tab
}

fn tab_to_street(tab: BrowserTab) {
  tab.focus("New street")
  for _ in 0..2 { tab.press("tab") }
  expect tab.is_focused(css(".overlay"))
}

test "when the whole street shows, the keyboard's aim begins on the trunk" {
  set_time_limit(120s)
  tab = open_season(Season(3))
  whole = view_of(tab)
  tab_to_street(tab)
  for _ in 0..30 { tab.press("left") }
  tab.press("enter")
  expect spot_of(tab, 0) == Point { x: 128, y: 330 } and view_of(tab) == whole
}

test "the aim stops at the street's edge, and Space picks as Enter does" {
  set_time_limit(120s)
  tab = open_season(street_3.small_dusk())
  tab.focus(css(".overlay"))
  for _ in 0..50 { tab.press("left") }
  tab.press("space")
  expect status(tab) == too_far
  for _ in 0..10 { tab.press("right") }
  tab.press("space")
  expect spot_of(tab, 0) == Point { x: 120, y: 330 } and tab.is_visible("Olive, on the brick")
}

test "a zoomed view follows the keyboard's aim, so the moth settles in sight" {
  set_time_limit(120s)
  tab = zoomed_in_twice()
  first = view_of(tab)
  tab_to_street(tab)
  tab.press("left")
  expect view_of(tab) == first
  for presses in 2..=30 {
    tab.press("left")
    aimed = Point { x: 480 - 12 * presses, y: 300 }
    expect has_ring(view_of(tab), layout.resting_place_near(aimed) else aimed)
    expect view_of(tab).width.is_near(240.0, 0.01)
  }

  tab.press("enter")
  spot = Point { x: 120, y: 300 }
  expect spot_of(tab, 0) == spot and has_ring(view_of(tab), spot)
}

test "an aim that begins while zoomed begins in the middle of the view" {
  set_time_limit(120s)
  tab = zoomed_in_twice()
  scale = tab.bounding_box(css(".overlay")).width / 960.0
  for _ in 0..2 {
    tab.point_at(css(".stage"), 100.0, 200.0)
    tab.pointer_down()
    tab.point_at(css(".stage"), 100.0 + 140.0 * scale, 200.0)
    wait(1s)
    tab.pointer_up()
  }

  tab.hover(css("h1"))
  tab_to_street(tab)
  tab.press("enter")
  expect is_at(tab, 0, 200, 300)
}

// Does one of the things that can part the aim from the view, and leaves the focus on the street.
fn wander(tab: BrowserTab, edit rng: Rng) {
  (frame, before) = (css(".stage"), view_of(tab))
  (x, y) = (10.0 + 780.0 * rng.float(), 10.0 + 540.0 * rng.float())
  match rng.below(5) {
    0 => tab.point_at(frame, x, y)
    1 => {
      tab.finger_down(frame, x, y)
      tab.finger_move(frame, if x < 400.0 { 880.0 } else { 10.0 }, 280.0)
      wait(500ms)
      tab.finger_up()
    }
    2 => tab.click(if before.width < 300.0 { "Zoom out" } else { "Zoom in" })
    else => {
      key = ["left", "right", "up", "down"][rng.below(4)]
      for _ in 0..=rng.below(14) { tab.press(key) }
      expect view_of(tab).width.is_near(before.width, 0.01)
    }
  }

  tab.focus(css(".overlay"))
}

test "however the aim and the view have been moved, Enter settles a moth only in view" {
  set_time_limit(400s)
  var rng = random.new(1), settled = 0
  tab = zoomed_in_twice()
  for _ in 0..100 {
    wander(tab, edit rng)
    tab.press("enter")
    if spot_of(tab, settled) is some(spot) {
      expect has_ring(view_of(tab), spot)
      settled += 1
      if settled == 12 { break }
    }

    // Enter may have picked a moth up instead.
    tab.press("escape")
  }

  expect settled == 12
}

test "a moth settles in view even if a pinch has left the aim behind" {
  set_time_limit(120s)
  tab = open_season(Season(3))
  tab_to_street(tab)
  for _ in 0..30 { tab.press("left") }
  for finger in 1..=2 {
    tab.finger_down(css(".stage"), 600.0 + 40.0 * F64(finger), 280.0, finger)
  }

  tab.finger_move(css(".stage"), 780.0, 280.0, 2)
  for finger in 1..=2 { tab.finger_up(finger) }
  expect view_of(tab).x > 200.0
  tab.press("enter")
  expect spot_of(tab, 0) is some(spot) and has_ring(view_of(tab), spot)
}

test "a near miss is followed where its ring is drawn, before and after the moth settles" {
  set_time_limit(120s)
  tab = zoomed_in_twice()
  tab_to_street(tab)
  for _ in 0..15 { tab.press("up") }
  expect view_of(tab).y.is_near(150.0 - 39.0, 0.1)
  tab.press("enter")
  spot = Point { x: 480, y: 150 }
  expect spot_of(tab, 0) == spot and has_ring(view_of(tab), spot)
  expect has_ring(view_of(tab), Point { x: 480, y: 120 })
}

test "an aim that has been zoomed away from is brought back in view as its moth settles" {
  set_time_limit(120s)
  (tab, spot) = (open_season(Season(3)), Point { x: 120, y: 300 })
  point_at_street(tab, spot.x, spot.y)
  tab.press_in("Zoom in", "enter")
  tab_to_street(tab)
  expect not has_ring(view_of(tab), spot)
  tab.press("enter")
  expect is_at(tab, 0, 120, 300)
  expect spot_of(tab, 0) is some(settled) and has_ring(view_of(tab), settled)
}
