import test_tabs { BrowserTab, css, wait }
import ../rules/season { Season }
import ../testing/pixels { color_on_street }
import ../testing/playing {
  click_street, drawn_marks, open_season, pick_exactly, saved_season, spot_of, status, too_close,
}
import ../testing/seasons { chalked }
import ../testing/street_3

with test_tabs

fn brood_with(marks: [(Int, Int)]) -> Season {
  var season = chalked(street_3.eggs(), marks)
  season.feed_the_rest(:willow)
  season
}

fn dusk_with(marks: [(Int, Int)]) -> Season {
  var season = brood_with(marks)
  season.take_out_brood()
  season
}

fn tagged_points(tab: BrowserTab) -> List<Text> { tab.texts(css(".mark small")) }

fn mark_buttons(tab: BrowserTab) -> List<Text> { tab.texts(css(".mark-buttons button")) }

// The points that the nursery gives one of the first clutch on each of two marks.
fn nursery_points(tab: BrowserTab, egg: Int) -> List<Text> {
  [1, 2].map(mark => {
    tab.click("Try mark {mark}")
    Text(tab.texts(css(".reading summary b"))[egg - 1].cut(' ').0)
  })
}

test "at dusk each mark has the points that the nursery gave the moth in hand" {
  set_time_limit(180s)
  tab = open_season(brood_with([(700, 450), (200, 300)]))
  (olive, quaker) = (nursery_points(tab, 1), nursery_points(tab, 3))
  tab.click("Take them to the street")
  expect drawn_marks(tab) == [(700, 450), (200, 300)] and not tab.is_visible("Chalk this spot")
  expect tagged_points(tab) == olive and olive != quaker
  tab.click("Quaker, waiting")
  expect tagged_points(tab) == quaker
  expect mark_buttons(tab) == ["Mark 1 {quaker[0]}", "Mark 2 {quaker[1]}"]
  tab.click("Scatter the rest")
  expect tab.texts(css(".mark")) == ["1", "2"]
}

test "a pick near a mark settles a moth exactly on it, unless another is there or too close" {
  set_time_limit(180s)
  tab = open_season(dusk_with([(700, 450), (760, 450), (200, 300)]))
  click_street(tab, 708, 455)
  expect spot_of(tab, 0) == Point { x: 700, y: 450 }

  // This pick is far enough from Olive, but the mark that it goes to isn't.
  click_street(tab, 768, 450)
  expect status(tab) == too_close and spot_of(tab, 1) is none
  click_street(tab, 708, 455)
  expect status(tab) == "Pick a new spot for Olive." and spot_of(tab, 1) is none
  tab.press("escape")
  pick_exactly(tab, 213, 300)
  expect spot_of(tab, 1) == Point { x: 213, y: 300 }
  tab.click("Pug, on the brick")
  pick_exactly(tab, 212, 300)
  expect spot_of(tab, 1) == Point { x: 200, y: 300 }
}

test "a mark's button settles the moth in hand there, or gives the usual refusal" {
  set_time_limit(180s)
  var season = chalked(street_3.eggs(), [(200, 300), (700, 450), (488, 300)])
  season.feed_the_rest(:clover)
  tab = open_season(season)
  tab.click("Take them to the street")
  expect mark_buttons(tab) == ["Mark 1 95", "Mark 2 30", "Mark 3 36"]
  wait(600ms)
  tab.click("Mark 2, 30 points")
  expect spot_of(tab, 0) == Point { x: 700, y: 450 }
  expect mark_buttons(tab) == ["Mark 1 69", "Mark 2 50", "Mark 3 47"]
  tab.click("Mark 2, 50 points")
  expect status(tab) == too_close and spot_of(tab, 1) is none
  expect tab.attribute("Pug, waiting", "aria-pressed") == "true"
  tab.click("Undo")
  expect tab.is_visible("Olive, waiting") and spot_of(tab, 0) is none
}

test "the marks have buttons only while a moth is in hand, and they move one that has settled" {
  set_time_limit(180s)
  expect mark_buttons(open_season(dusk_with([]), browser: "plain")) == []
  tab = open_season(dusk_with([(700, 450), (200, 300)]), has_touch: true)
  tab.resize(390, 800)
  tab.tap(css(".mark-buttons button:nth-child(2)"))
  expect spot_of(tab, 0) == Point { x: 200, y: 300 }
  tab.tap("Olive, on the brick")
  tab.tap(css(".mark-buttons button:nth-child(1)"))
  expect spot_of(tab, 0) == Point { x: 700, y: 450 } and spot_of(tab, 1) is none
  tab.tap("Scatter the rest")
  expect mark_buttons(tab) == []
  tab.tap("Olive, on the posters")
  expect mark_buttons(tab).size == 2
}

test "the chalk goes with the lamps, and leaves the scene and the hunt as they'd be without it" {
  set_time_limit(180s)
  marked = open_season(dusk_with([(700, 450), (200, 300)]))
  plain = open_season(dusk_with([]), browser: "plain")
  click_street(marked, 708, 455)
  pick_exactly(plain, 700, 450)
  for tab in [marked, plain] {
    for button in ["Scatter the rest", "Put out the lamps"] { tab.click(button) }
    wait(2s)
    tab.click("Skip to the end")
  }

  expect drawn_marks(marked) == [] and saved_season(marked) == saved_season(plain)
  for (x, y) in [(700, 450), (200, 300)] {
    for (across, down) in [(0, 0), (11, 0), (0, -11), (0, 28)] {
      expect color_on_street(marked, ".scene", x + across, y + down)
        == color_on_street(plain, ".scene", x + across, y + down)
    }
  }
}

test "on a phone, the tags of a row of marks a wingspan apart don't cover each other" {
  set_time_limit(120s)
  tab = open_season(dusk_with([(100, 300), (163, 300), (226, 300), (700, 450), (713, 450)]))
  tab.resize(390, 800)
  tags = tab.bounding_boxes(css(".mark > span"))
  for at, tag in tags { expect not tags[..at].any(earlier => earlier.overlaps(tag)) }
}
