import test_tabs { BrowserTab, css, wait }
import ../rules/season { Season }
import ../testing/playing {
  click_street, is_at, open_season, point_at_street, saved_season, status,
}
import ../testing/street_1

with test_tabs

fn scale_of(tab: BrowserTab) -> F64 {
  tab.bounding_box(css(".overlay")).width / tab.bounding_box(css(".stage")).width
}

fn tap_street(tab: BrowserTab, x: Int, y: Int) {
  scale = tab.bounding_box(css(".overlay")).width / F64(layout.width)
  tab.finger_down(css(".overlay"), F64(x) * scale, F64(y) * scale)
  tab.finger_up()
}

fn double_click_street(tab: BrowserTab, x: Int, y: Int) {
  point_at_street(tab, x, y)
  tab.double_click(css(".overlay"))
}

test "a double click at dusk settles one moth, and doesn't zoom" {
  set_time_limit(120s)
  tab = open_season(Season(3))
  double_click_street(tab, 200, 300)
  expect is_at(tab, 0, 200, 300) and status(tab) == "Find a wall that looks like Brindle. 11 to go."
  expect scale_of(tab) == 1.0
}

test "a double tap at dusk does the same" {
  set_time_limit(120s)
  tab = open_season(Season(3))
  tab.resize(390, 800)
  for _ in 0..2 { tap_street(tab, 200, 300) }
  expect is_at(tab, 0, 200, 300) and status(tab) == "Find a wall that looks like Brindle. 11 to go."
  expect scale_of(tab) == 1.0
}

test "after the hunt, a double click or a double tap zooms" {
  set_time_limit(120s)
  season = street_1.dawn()
  (clicked, tapped) = (open_season(season), open_season(season, browser: "phone"))
  double_click_street(clicked, 200, 300)
  for _ in 0..2 { tap_street(tapped, 200, 300) }
  expect scale_of(clicked) == 2.0 and scale_of(tapped) == 2.0
}

test "at dusk a double press leaves the page as a single one does, whatever it lands on" {
  set_time_limit(400s)

  // A free spot, a near miss, a crowded spot, no spot, a settled moth, and a new spot for that.
  places = [(300, 300), (402, 400), (300, 345), (391, 200), (300, 300), (500, 200)]
  for at, (is_touch, zooms) in [(false, 0), (true, 0), (false, 1), (true, 1)] {
    once = open_season(Season(3), browser: "once {at}")
    twice = open_season(Season(3), browser: "twice {at}")
    for tab in [once, twice] {
      for _ in 0..zooms { tab.click("Zoom in") }
    }

    for (x, y) in places {
      if is_touch {
        for tab in [once, twice, twice] { tap_street(tab, x, y) }
        wait(600ms)
      } else {
        double_click_street(twice, x, y)
        click_street(once, x, y)
      }

      expect twice.bounding_box(css(".overlay")) == once.bounding_box(css(".overlay"))
      expect twice.screen() == once.screen() and saved_season(twice) == saved_season(once)
    }

    expect is_at(twice, 0, 500, 200) and is_at(twice, 1, 432, 400)
    for tab in [once, twice] { tab.close() }
  }
}

test "two quick taps on different spots settle two moths" {
  set_time_limit(120s)
  tab = open_season(Season(3))
  for x in [150, 300] { tap_street(tab, x, 300) }
  expect is_at(tab, 0, 150, 300) and is_at(tab, 1, 300, 300)
}

test "at dusk a pinch, the keys and the buttons zoom, and a double click doesn't zoom back out" {
  set_time_limit(120s)
  tab = open_season(Season(3))
  for finger in 1..=2 {
    tab.finger_down(css(".stage"), 100.0 * F64(finger), 280.0, finger)
  }

  tab.finger_move(css(".stage"), 300.0, 280.0, 2)
  for finger in 1..=2 { tab.finger_up(finger) }
  expect scale_of(tab).is_near(2.0, 0.01) and tab.is_visible("Ash, waiting")
  tab.click("Show all")
  expect scale_of(tab) == 1.0
  tab.press_in(css(".zoomable-frame"), "+")
  expect scale_of(tab) > 1.0
  for _ in 0..2 { tab.click("Zoom in") }
  double_click_street(tab, 480, 300)
  expect scale_of(tab) == 4.0 and is_at(tab, 0, 480, 300)
}
