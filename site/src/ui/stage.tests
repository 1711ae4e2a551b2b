import test_tabs { BrowserTab, css }
import ../rules/season { Season }
import ./playing { first_dawn, is_at, open_season, point_at_street, status }

with test_tabs

fn scale_of(tab: BrowserTab) -> F64 {
  tab.bounding_box(css(".overlay")).width / tab.bounding_box(css(".stage")).width
}

fn tap_street(tab: BrowserTab, x: Int, y: Int) {
  scale = tab.bounding_box(css(".overlay")).width / F64(layout.width)
  tab.finger_down(css(".overlay"), F64(x) * scale, F64(y) * scale)
  tab.finger_up()
}

fn double_click_street(tab: BrowserTab, x: Int, y: Int) {
  point_at_street(tab, x, y)
  tab.double_click(css(".overlay"))
}

test "a double click at dusk settles one moth, and doesn't zoom" {
  set_time_limit(120s)
  tab = open_season(Season(3))
  double_click_street(tab, 200, 300)
  expect is_at(tab, 0, 200, 300) and status(tab) == "Find a wall that looks like Brindle. 11 to go."
  expect scale_of(tab) == 1.0
}

test "a double tap at dusk does the same" {
  set_time_limit(120s)
  tab = open_season(Season(3))
  tab.resize(390, 800)
  for _ in 0..2 { tap_street(tab, 200, 300) }
  expect is_at(tab, 0, 200, 300) and status(tab) == "Find a wall that looks like Brindle. 11 to go."
  expect scale_of(tab) == 1.0
}

test "after the hunt, a double click or a double tap zooms" {
  set_time_limit(120s)
  season = first_dawn()
  (clicked, tapped) = (open_season(season), open_season(season, browser: "phone"))
  double_click_street(clicked, 200, 300)
  for _ in 0..2 { tap_street(tapped, 200, 300) }
  expect scale_of(clicked) == 2.0 and scale_of(tapped) == 2.0
}
