// Steps that the page tests share.
import json
import test_tabs { BoundingBox, BrowserTab, TestColor, css, open_blank_tab, wait }
import ../bird/search { Sighting }
import ../paint/color { Color }
import ../paint/silhouette { Offset, Pose }
import ../paint/wings
import ../rules/dawn { Dawn, Visit }
import ../rules/genes { Genes }
import ../rules/layout { Point }
import ../rules/nursery { Clutch }
import ../rules/roost { Roost }
import ../rules/season { Entry, Season }

// Opens the page as if this season had been saved on an earlier visit.
pub fn open_season(season: Season, browser: Str = "tab", has_touch: Bool = false) -> BrowserTab {
  tab = open_blank_tab(browser)
  if has_touch { tab.add_touch_screen() }
  tab.set_frame_rate(4)
  tab.store(:local, "season", json.encode(season))
  tab.visit("/")
  wait(100ms)
  tab
}

// On street 1, the bird finds five of the twelve moths when they're scattered.
pub fn scattered(seed: u32 = 1) -> Season {
  var season = Season(seed)
  season.scatter()
  season
}

pub fn first_dawn(seed: u32 = 1) -> Season {
  var season = scattered(seed)
  season.put_out_lamps()
  season
}

pub fn first_morning() -> Season {
  var season = first_dawn()
  season.go_home()
  season
}

pub fn first_pair() -> Season {
  var season = first_morning()
  season.pair(0, 1)
  season
}

pub fn first_eggs() -> Season {
  var season = first_pair()
  season.lay_eggs()
  season
}

pub fn first_brood() -> Season {
  var season = first_eggs()
  season.feed_the_rest(:clover)
  season
}

// The shed on street 3 has Ash, Brindle, Carpet, Footman, Gothic, Heath, Lackey, Magpie and Nutmeg.
pub fn third_street_shed() -> Season {
  var season = first_dawn(seed: 3)
  season.go_home()
  season
}

// Footman with Heath, Lackey with Brindle, and Magpie with Nutmeg.
pub fn three_pairs() -> Season {
  var season = third_street_shed()
  for (mother, father) in [(3, 5), (6, 1), (7, 8)] { season.pair(mother, father) }
  season
}

pub fn third_street_eggs() -> Season {
  var season = three_pairs()
  season.lay_eggs()
  season
}

// Night 2 on street 3, with twelve moths waiting and six marks.
pub fn marked_dusk() -> Season {
  marks = [(200, 300), (700, 450), (488, 300), (830, 260), (300, 420), (500, 200)]
  var season = chalked(third_street_eggs(), marks)
  season.feed_the_rest(:clover)
  season.take_out_brood()
  season
}

pub fn chalked(before: Season, spots: [(Int, Int)]) -> Season {
  var season = copy before
  for (x, y) in spots { season.chalk_spot(Point { x, y }) }
  season
}

// Seven came home from the first dawn. On the second, four pale ones are all found on sooty brick.
pub fn fatal_dawn() -> Season {
  var season = first_eggs()
  season.feed_the_rest(:willow)
  season.take_out_brood()
  for at in 0..4 { _ = season.settle(at, Point { x: 100 + 70 * at, y: 200 }) }

  season.put_out_lamps()
  season
}

// Puts a first night later in the season, after nights on which 6 of 8 returned.
pub fn moved_to_night(season: Season, night: Int) -> Season {
  earlier = List.filled(night - 1, Entry { released: 8, returned: 6, chased: 2, example: none })
  (before, after) = (json.encode(season.journal), json.encode(earlier + season.journal))
  saved = json.encode(season).replace(`"night":1,`, `"night":` + "{night},")
  json.decode<Season>(saved.replace(`"journal":` + before, `"journal":` + after))
}

// Seven nights on which 6 of 8 returned, and then a dawn on which 7 of 12 did.
pub fn last_dawn() -> Season { moved_to_night(first_dawn(), 8) }

pub fn ended() -> Season {
  var season = last_dawn()
  season.go_home()
  season
}

pub fn dawn_of(season: Season) -> Dawn {
  :dawn(morning) = season.phase else panic("it isn't dawn")
  morning.dawn
}

pub fn clutches_of(season: Season) -> List<Clutch> {
  :nursery(clutches) = season.phase else panic("there are no eggs")
  clutches
}

pub fn roost_of(season: Season) -> Roost {
  :dusk(roost) = season.phase else panic("it isn't dusk")
  roost
}

// A dawn's save, edited so that the bird also stares at one more place.
pub fn save_with_stare(season: Season, x: Int, y: Int) -> Text {
  visits = dawn_of(season).visits
  sighting = Sighting { pose: Pose { x, y, hour: 0 }, outline: 5, contrast: 5, texture: 5 }
  stare = Visit { sighting, outcome: :passed_over }
  json.encode(season).replace(json.encode(visits), json.encode(visits + [stare]))
}

pub fn saved_season(tab: BrowserTab) -> Season {
  json.try_decode<Season>(tab.stored(:local, "season") else "") else panic("no season is saved")
}

pub fn spot_of(tab: BrowserTab, index: Int) -> Point? {
  :dusk(roost) = saved_season(tab).phase else panic("it isn't dusk")
  roost.guests[index].spot
}

// A screen's pixels aren't the street's, so a click may be one off.
pub fn is_at(tab: BrowserTab, index: Int, x: Int, y: Int) -> Bool {
  spot_of(tab, index) is some(spot) and spot.is_within(2, Point { x, y })
}

// The place is in the street's own pixels, whatever size it's drawn at.
pub fn point_at_street(tab: BrowserTab, x: Int, y: Int) {
  scale = tab.bounding_box(css(".overlay")).width / F64(layout.width)
  tab.point_at(css(".overlay"), F64(x) * scale, F64(y) * scale)
}

// This pauses afterward, so that the next click isn't taken for a double one.
pub fn click_street(tab: BrowserTab, x: Int, y: Int) {
  point_at_street(tab, x, y)
  tab.pointer_down()
  tab.pointer_up()
  wait(600ms)
}

// Presses whatever is now at a place in the window, which is `across` of the way along `box`.
pub fn press_where(tab: BrowserTab, box: BoundingBox, has_touch: Bool, across: F64 = 0.5) {
  body = tab.bounding_box(css("body"))
  (x, y) = (box.x + box.width * across - body.x, box.y + box.height / 2.0 - body.y)
  if has_touch {
    tab.finger_down(css("body"), x, y)
    tab.finger_up()
  } else {
    tab.point_at(css("body"), x, y)
    tab.pointer_down()
    tab.pointer_up()
  }
}

// Aims with the keyboard, which can't be a pixel off, and presses Enter.
pub fn pick_exactly(tab: BrowserTab, x: Int, y: Int) {
  tab.hover(css("h1"))
  tab.focus("New street")
  tab.focus(css(".overlay"))
  for (steps, back, on) in [(x - 488, "left", "right"), (y - 330, "up", "down")] {
    key = if steps < 0 { back } else { on }
    for _ in 0..steps.abs() / 12 { tab.press(key) }
    for _ in 0..steps.abs() % 12 { tab.press("shift+{key}") }
  }

  tab.press("enter")
}

// Where the chalk marks are drawn, to the nearest of the street's pixels.
pub fn drawn_marks(tab: BrowserTab) -> List<(Int, Int)> {
  if tab.count(css(".mark")) == 0 { return [] }
  whole = tab.bounding_box(css(".overlay"))
  tab.bounding_boxes(css(".mark")).map(
    ring => (
      ((ring.x + ring.width / 2.0 - whole.x) * 960.0 / whole.width).round().to_int_clamped(0, 960),
      ((ring.y + ring.height / 2.0 - whole.y) * 960.0 / whole.width).round().to_int_clamped(0, 600),
    )
  )
}

// Reads the canvas at a place that's measured from its middle, in the street's pixels.
pub fn color_in(tab: BrowserTab, canvas: Str, columns: F64, x: F64, y: F64) -> TestColor {
  box = tab.bounding_box(css(canvas))
  scale = box.width / columns
  tab.color_at(
    css(canvas),
    box.width / 2.0 + (x + 0.5) * scale,
    box.height / 2.0 + (y + 0.5) * scale,
  )
}

// Whether the pixel in the middle of a canvas is the color of this moth's back.
pub fn shows_moth(tab: BrowserTab, canvas: Str, looks: Genes) -> Bool {
  box = tab.bounding_box(css(canvas))
  found = tab.color_at(css(canvas), box.width / 2.0 + 0.2, box.height / 2.0 + 0.2)
  back = wings.cover(Color {}, looks, Offset { across: 0.0, along: 0.0 }, 1.0)
  (F64(found.r) - back.red).abs() <= 1.0 and (F64(found.b) - back.blue).abs() <= 1.0
}

pub fn status(tab: BrowserTab) -> Text { tab.texts(css("main hgroup [role=status]")).join("") }
