import json
import random
import test_tabs { BoundingBox, BrowserTab, css, open_blank_tab, open_tab, wait }
import ./rules/layout { Point }
import ./rules/season { Season, last_night }
import ./testing/playing {
  click_street, open_save, open_season, saved_season, spot_of, status, too_far,
}
import ./testing/seasons { chalked, moved_to_night, save_with_stare }
import ./testing/street_1
import ./testing/street_3

with test_tabs

fn totals(tab: BrowserTab) -> List<Text> { tab.texts(css(".totals b")) }

test "a first visit opens on the street, with twelve moths to hide" {
  set_time_limit(120s)
  tab = open_tab("/")
  expect tab.texts(css("h1")) == ["Moths at First Light"]
    and tab.texts(css(".nights")) == ["Night 1 of 8"]
  expect tab.count(css(".tray li")) == 12 and totals(tab) == ["0", "0"]
  tab.click("Journal")
  expect tab.is_visible("The bird hasn't been yet.")
}

test "How to play opens at its top, and tells of the chalk, the eight eggs, the eye and Undo" {
  set_time_limit(120s)
  tab = open_tab("/")
  tab.resize(390, 800)
  tab.click("How to play")
  expect tab.bounding_box(css("#sheet-title")).y > 0.0
  for words in [
    "chalk six spots a day",
    "eight eggs",
    "Keep four young for each pair",
    "An eye marks",
    "Undo takes back your last move",
  ] {
    expect tab.has_text(css(".help"), words)
  }
}

test "the totals and the journal don't give away a hunt that's still being shown" {
  set_time_limit(120s)
  tab = open_season(street_1.scattered())
  tab.click("Put out the lamps")
  wait(2s)
  expect totals(tab) == ["0", "0"]
  tab.click("Skip to the end")
  expect totals(tab) == ["7", "5"]
  tab.click("Journal")
  expect tab.texts(css("tbody td")) == ["1", "12", "7", "5"]
}

test "a worse season leaves the best score alone" {
  set_time_limit(120s)
  tab = open_season(street_1.last_dawn())
  tab.store(:local, "best", "60")
  tab.click("End the season")
  expect tab.texts(css(".stats dd")) == ["49", "19", "60"]
}

test "the last dawn leads to the score, which is kept as the best" {
  set_time_limit(120s)
  tab = open_season(street_1.last_dawn())
  tab.click("End the season")
  expect tab.texts(css("h2")) == ["A promising moth keeper"]
  expect tab.is_visible("Your family lasted all 8 nights, and 7 moths came home from the last.")
  expect tab.texts(css(".stats dd")) == ["49", "19", "49"]
  expect tab.texts(css("tbody td"))[24..] == ["7", "8", "6", "2", "8", "12", "7", "5"]
  expect tab.texts(css(".lineage li")) == ["Night 8: Ash"]
  tab.click("Try another street")
  expect totals(tab) == ["0", "0"] and tab.stored(:local, "best") == "49"
}

test "a score isn't lost by going to a new street straight from the last dawn" {
  set_time_limit(120s)
  tab = open_season(street_1.last_dawn())
  tab.click("New street")
  tab.click("Leave")
  expect tab.stored(:local, "best") == "49"
}

test "a season counts toward the best just when its score is final, however it's left" {
  set_time_limit(300s)
  ways_out: List<List<Text>> = [
    ["End the season"],
    ["New street", "Leave"],
    ["Watch again", "New street", "Leave"],
  ]
  for (season, score) in [(street_1.last_dawn(), "49"), (street_1.fatal_dawn(), "7")] {
    for at, clicks in ways_out {
      tab = open_season(season, browser: "score {score}, way {at}")
      for target in clicks { tab.click(target) }
      expect tab.stored(:local, "best") == score
      tab.close()
    }
  }

  unfinished = open_season(street_1.dawn())
  for target in ways_out[1] { unfinished.click(target) }
  expect unfinished.stored(:local, "best") is none
}

test "leaving a street in the middle of a season asks first" {
  set_time_limit(120s)
  season = street_1.shed()
  tab = open_season(season)
  tab.click("New street")
  tab.click("Stay")
  expect saved_season(tab) == season
  tab.click("New street")
  tab.click("Leave")
  expect saved_season(tab).seed != 1 and status(tab) == "Find a wall that looks like Ash. 12 to go."
}

test "spots that were chosen on the first night aren't thrown away without asking" {
  set_time_limit(120s)
  tab = open_tab("/")
  click_street(tab, 200, 300)
  tab.click("New street")
  expect tab.is_visible("Leave this street?")
  tab.click("Stay")
  expect tab.is_visible("Ash, on the brick")
}

test "New street asks first at every stage, unless the season is untouched or over" {
  set_time_limit(300s)
  stages = [
    Season(1),
    street_1.scattered(),
    street_1.dawn(),
    street_1.shed(),
    street_1.eggs(),
    street_1.second_dusk(),
    street_1.ended(),
  ]
  for at, season in stages {
    tab = open_season(season, browser: "browser {at}")
    tab.click("New street")
    has_play_to_lose = 0 < at < stages.size - 1
    expect tab.is_visible("Leave this street?") == has_play_to_lose
    expect (saved_season(tab).seed == 1) == has_play_to_lose
    tab.close()
  }
}

test "a new street that's begun while the lamps fade isn't replaced by the old one's dawn" {
  set_time_limit(120s)
  tab = open_season(street_1.scattered())
  tab.click("Put out the lamps")
  tab.click("New street")
  tab.click("Leave")
  wait(3s)
  expect status(tab) == "Find a wall that looks like Ash. 12 to go." and totals(tab) == ["0", "0"]
}

test "two tabs that put out the lamps together count the dawn once" {
  set_time_limit(180s)
  (first, second) = (open_season(street_1.scattered()), open_tab("/"))
  first.click("Put out the lamps")
  second.click("Put out the lamps")
  wait(2s)
  expect saved_season(first) == street_1.dawn()
  second.reload()
  expect totals(second) == ["7", "5"]
}

test "a double click on Skip doesn't skip the report too" {
  set_time_limit(120s)
  tab = open_season(street_1.dawn())
  tab.click("Watch again")
  tab.double_click("Skip to the end")
  expect tab.is_visible("The bird has gone")
}

test "a save whose counts don't add up is set aside, and the game goes on when nothing can be saved" {
  set_time_limit(120s)
  tab = open_tab("/")
  tab.store(:local, "season", json.encode(street_1.dawn()).replace(`"returned":7`, `"returned":12`))
  expect totals(tab) == ["0", "0"]
  tab.set_storage_full(true)
  click_street(tab, 200, 300)
  expect tab.is_visible("Ash, on the brick")
}

const set_aside = "Your saved season couldn't be read, so this is a new street."

fn half_a_save() -> Text {
  saved = json.encode(street_3.shed())
  saved.first_bytes(saved.size / 2)
}

test "a save that's cut in half gives a new street, and says why until the first move" {
  set_time_limit(120s)
  open_blank_tab().store(:local, "best", "31")
  tab = open_save(half_a_save())
  expect tab.texts(css(".nights")) == ["Night 1 of 8"] and tab.is_visible(set_aside)

  // Neither time, nor a refused pick, nor choosing a moth is a move.
  wait(20s)
  click_street(tab, 391, 300)
  tab.click("Brindle, waiting")
  expect tab.is_visible(set_aside)
  click_street(tab, 200, 300)
  expect not tab.is_visible(set_aside) and saved_season(tab).seed != 3
  tab.reload()
  expect tab.is_visible("Brindle, on the brick") and not tab.is_visible(set_aside)
  expect tab.stored(:local, "best") == "31"
}

test "any save that's set aside gives that message, and a first visit or a good save doesn't" {
  set_time_limit(180s)
  tab = open_tab("/")
  expect not tab.is_visible(set_aside)
  good = json.encode(Season(3))
  miscounted = json.encode(street_3.shed()).replace(`"returned":7`, `"returned":12`)
  for saved in [
    good,
    miscounted,
    "",
    "null",
    "\{}",
    save_with_stare(street_1.dawn(), 5000, 300),
    good,
  ] {
    tab.store(:local, "season", saved, is_heard: false)
    tab.reload()
    expect tab.is_visible(set_aside) == (saved != good)
  }
}

test "a page that's open when its save is damaged keeps its season, and has no such message" {
  set_time_limit(120s)
  for is_heard in [true, false] {
    tab = open_season(street_3.marked_dusk(), browser: "heard {is_heard}")
    tab.store(:local, "season", half_a_save(), is_heard)
    expect tab.is_visible("Olive, waiting") and not tab.is_visible(set_aside)
    tab.click("Scatter the rest")
    expect saved_season(tab).night == 2 and not tab.is_visible(set_aside)
    tab.close()
  }
}

test "the message goes at any first move or a new street, and stays gone, even if nothing can be saved" {
  set_time_limit(300s)
  damaged = half_a_save()
  ways_on: List<List<Text>> = [["New street"], ["Scatter the rest", "Undo"], [css(".overlay")]]
  for is_full in [false, true] {
    for at, clicks in ways_on {
      tab = open_save(damaged, browser: "way {at}, full {is_full}")
      tab.set_storage_full(is_full)
      expect tab.is_visible(set_aside)
      for target in clicks {
        tab.click(target)
        wait(600ms)
        expect not tab.is_visible(set_aside)
      }

      tab.close()
    }
  }
}

test "a save that sends the bird outside the picture is set aside, and any other replays" {
  set_time_limit(300s)
  season = street_3.dawn()
  tab = open_season(season)
  for saved in [
    json.encode(season),
    save_with_stare(season, 0, 0),
    save_with_stare(season, 959, 599),
  ] {
    tab.store(:local, "season", saved)
    tab.reload()
    tab.click("Watch again")
    expect tab.is_visible("The bird is here")
    wait(18s)
    expect tab.is_visible("The bird has gone")
  }

  for (x, y) in [(5000, 300), (960, 300), (300, -1)] {
    damaged = save_with_stare(season, x, y)
    tab.store(:local, "season", damaged)
    tab.reload()
    expect status(tab) == "Find a wall that looks like Ash. 12 to go."
    click_street(tab, 200, 300)
    expect tab.stored(:local, "season.unread") == damaged
    tab.store(:local, "season.unread", none)
  }
}

test "random clicks and reloads break nothing, whichever screen they start on" {
  set_time_limit(400s)
  for at, season in [
    street_1.scattered(),
    street_1.dawn(),
    street_1.shed(),
    chalked(street_1.brood(), [(200, 300)]),
  ] {
    tab = open_season(season, browser: "browser {at}")
    tab.run_random_steps(25)
    expect tab.texts(css("h1")) == ["Moths at First Light"]
    tab.close()
  }
}

data Screen { width: Int, height: Int }

const small_screens = [
  Screen { width: 390, height: 800 },
  Screen { width: 1024, height: 640 },
  Screen { width: 1366, height: 650 },
]

fn Screen.open(self, season: Season) -> BrowserTab {
  tab = open_season(season, browser: "{@width} wide", has_touch: @width < 500)
  tab.resize(@width, @height)
  tab
}

fn Screen.holds(self, box: BoundingBox) -> Bool {
  0.0 <= box.x <= F64(@width) - box.width and 0.0 <= box.y <= F64(@height) - box.height
}

// The street, the panel's buttons and these parts are wholly on the screen, and none is on another.
fn Screen.expect_in_sight(self, tab: BrowserTab, parts: [Str]) {
  var boxes = tab.bounding_boxes(css(".panel > footer > *"))
  footer = tab.bounding_box(css(".panel > footer"))
  for part in [".overlay"] + parts {
    box = tab.bounding_box(css(part))
    expect not box.overlaps(footer) and not boxes.any(other => other.overlaps(box))
    boxes.push(box)
  }

  for box in boxes { expect @holds(box) }

  // The street fills its frame, or is in the middle of one that's wider than its own pixels.
  frame = tab.bounding_box(css(".stage"))
  spare = max(frame.width - 960.0, 0.0)
  street = tab.bounding_box(css(".overlay"))
  expect street == BoundingBox { ..frame, x: street.x, width: frame.width - spare }
  expect street.x.is_near(frame.x + spare / 2.0, min(spare, 0.02))
  expect not tab.overflows_horizontally(css("html"))
}

const dusk_parts = [".instruction", ".loupe canvas"]
const day_parts = [".trying > p", ".chalk-box"]

// A full jar that's ready to go out on each of nights 2 to 8, when the bird knows a pattern.
fn every_brood() -> List<Season> {
  var season = street_3.shed()
  for first in [0, 2, 4] { season.pair(first, first + 1) }
  season.lay_eggs()
  season.feed_the_rest(:clover)
  expect season.memory is not none
  List.filled_by(last_night - 1, at => moved_to_night(season, at + 1))
}

test "on a small screen, every night shows the whole street and the way forward together" {
  set_time_limit(900s)
  seasons = [Season(3)] + every_brood()
  for screen in small_screens {
    for season in seasons {
      tab = screen.open(season)
      if season.phase is :nursery(_) {
        screen.expect_in_sight(tab, day_parts)
        tab.click("Take them to the street")
      }

      for button in ["Scatter the rest", "Put out the lamps"] {
        screen.expect_in_sight(tab, dusk_parts)
        tab.click(button)
      }

      wait(2.5s)
      screen.expect_in_sight(tab, [])
      tab.click("Skip to the end")

      // Without a pause, the next press would be dropped as the rest of a double one.
      wait(600ms)
      screen.expect_in_sight(tab, [])
      is_last = saved_season(tab).night == last_night
      tab.click(if is_last { "End the season" } else { "Back to the shed" })
      expect saved_season(tab).phase is :pairing(_) | :over(_)
      if not is_last { screen.expect_in_sight(tab, day_parts) }
      tab.close()
    }
  }
}

test "on a small screen, no refusal pushes the loupe or the buttons out of sight" {
  set_time_limit(180s)
  for screen in small_screens {
    tab = screen.open(moved_to_night(Season(3), 8))
    click_street(tab, 200, 300)
    for (x, y) in [(391, 300), (752, 340), (245, 300)] {
      tab.click("Brindle, waiting")
      click_street(tab, x, y)
      screen.expect_in_sight(tab, [".instruction.warning", ".loupe canvas"])
    }

    tab.close()
  }
}

test "on a small screen, six marks' buttons and Undo are in sight too, and a finger can hit them" {
  set_time_limit(600s)
  dusks = every_brood().map(brood => {
    var season = chalked(brood, List.filled_by(6, at => (100 + 50 * at, 300)))
    season.take_out_brood()
    season
  })

  for screen in small_screens {
    tab = screen.open(dusks[0])
    for season in dusks {
      tab.store(:local, "season", json.encode(season))
      expect tab.texts(css(".panel > footer > button"))
        == ["Undo", "Scatter the rest", "Put out the lamps"]
      screen.expect_in_sight(tab, dusk_parts)
      buttons = tab.bounding_boxes(css(".panel > footer .mark-buttons button"))
      expect buttons.size == 6
      for at, box in buttons {
        expect screen.holds(box) and box.width >= 44.0 and box.height >= 44.0
        expect not buttons[..at].any(other => other.overlaps(box))
      }
    }

    // This gets the longest refusal.
    click_street(tab, 391, 300)
    screen.expect_in_sight(tab, [".instruction.warning", ".loupe canvas"])
    tab.close()
  }
}

test "on a small screen, the focus and the wheel bring the rest out from under the buttons" {
  set_time_limit(180s)
  seasons = [Season(3), street_3.dawn()]
  for screen in small_screens {
    for season in seasons {
      (tab, footer) = (screen.open(season), css(".panel > footer"))
      if season.phase is :dawn(_) {
        for row in 1..=3 {
          cue = css("button.cue:nth-child({row})")
          tab.focus(cue)
          box = tab.bounding_box(cue)
          expect screen.holds(box) and not box.overlaps(tab.bounding_box(footer))
        }
      }

      tab.scroll_by(footer, 0.0, 2000.0)
      expect screen.holds(tab.bounding_box(css(".bird-card")))
      for box in tab.bounding_boxes(css(".tray, .panel > :not(footer)")) {
        expect box.y + box.height <= F64(screen.height)
          and not box.overlaps(tab.bounding_box(footer))
      }

      tab.close()
    }
  }
}

test "on a small screen, any of the day's moths can be seen along with the street and the buttons" {
  set_time_limit(400s)
  var shed = chalked(street_3.shed(), List.filled_by(6, at => (100 + 50 * at, 300)))
  for first in [0, 4, 7] { shed.pair(first, first + 1) }
  var nursery = copy shed
  nursery.lay_eggs()
  nursery.feed_the_rest(:clover)
  nursery.keep_or_leave(0, 0)
  for screen in small_screens {
    for (season, moths) in [
      (shed, ["Heath", "Nutmeg", "Ash"]),
      (nursery, ["Keep egg 8 of clutch 3", "Keep egg 5 of clutch 2", "Keep egg 1 of clutch 1"]),
    ] {
      tab = screen.open(season)
      tab.click("Try mark 6")
      wait(2s)
      screen.expect_in_sight(tab, day_parts)
      for moth in moths {
        tile = "[aria-label='{moth}']"
        tab.focus(css(tile))
        screen.expect_in_sight(tab, day_parts[..] + ["{tile} canvas"])
        expect not tab.bounding_box(css("{tile} canvas")).overlaps(tab.bounding_box(css(".trying")))
      }

      tab.scroll_by(css(".panel > footer"), 0.0, 4000.0)
      screen.expect_in_sight(tab, day_parts[..] + [".bird-card"])
      tab.close()
    }
  }
}

test "in a narrow window, the first night's dusk and dawn show the way forward" {
  set_time_limit(180s)
  for screen in [Screen { width: 900, height: 900 }, Screen { width: 768, height: 800 }] {
    tab = screen.open(Season(3))
    for button in ["Scatter the rest", "Put out the lamps"] {
      screen.expect_in_sight(tab, dusk_parts)
      tab.click(button)
    }

    wait(2.5s)
    screen.expect_in_sight(tab, [])
    tab.click("Skip to the end")
    expect tab.texts(css(".panel > footer > button")) == ["Watch again", "Back to the shed"]
    screen.expect_in_sight(tab, [])
    tab.close()
  }
}

// A browser's bars can leave just this much of a phone's screen.
const short_phone = Screen { width: 390, height: 664 }

const marked_dusk_screens = [
  Screen { width: 390, height: 800 },
  Screen { width: 600, height: 900 },
  Screen { width: 768, height: 800 },
  Screen { width: 768, height: 1024 },
  Screen { width: 810, height: 1080 },
  Screen { width: 900, height: 900 },
  Screen { width: 1024, height: 640 },
  short_phone,
]

fn Screen.dusk_parts(self) -> List<Text> {
  if self == short_phone { [".instruction"] } else { [".instruction", ".loupe canvas"] }
}

test "a mark that's taken is refused in plain sight, on a phone, a tablet or a laptop" {
  set_time_limit(400s)
  season = street_3.marked_dusk()
  for has_touch in [false, true] {
    tab = open_season(season, browser: "touch {has_touch}", has_touch)
    for screen in marked_dusk_screens {
      tab.resize(screen.width, screen.height)
      for _ in 0..2 {
        mark = css(".mark-buttons button:nth-child(2)")
        if has_touch { tab.tap(mark) } else { tab.click(mark) }
        wait(1s)
      }

      expect spot_of(tab, 0) == Point { x: 700, y: 450 }
      expect tab.texts(css(".tray [aria-pressed=true]")) == ["Pug"]
      expect status(tab) == "That's too close to another moth."
      expect is_at_top(tab) and tab.count(css(".panel > footer button")) == 9
      screen.expect_in_sight(tab, screen.dusk_parts())
      tab.click("Undo")
    }

    tab.close()
  }
}

// Browsers share out a row's width in sixty-fourths of a pixel.
fn are_one_size(boxes: [BoundingBox]) -> Bool {
  boxes.all(
    box => box.width.is_near(boxes[0].width, 0.05) and box.height.is_near(boxes[0].width, 0.05)
  )
}

test "a long name doesn't make its picture in the tray larger" {
  set_time_limit(120s)
  tab = open_season(street_3.marked_dusk())
  expect tab.is_visible("Wainscot, waiting")
  for screen in marked_dusk_screens {
    tab.resize(screen.width, screen.height)
    pictures = tab.bounding_boxes(css(".tray .portrait"))
    expect pictures.size == 12 and are_one_size(pictures)
  }
}

fn scroll_to_end(tab: BrowserTab) { tab.scroll_by(css(".panel > footer"), 0.0, 4000.0) }

fn is_at_top(tab: BrowserTab) -> Bool { tab.bounding_box(css("html")).y == 0.0 }

// Windows of at least 390 by 800 or 1024 by 640, and the short phone. A layout is tightest at the
// least height, so that's tried at widths all the way up, and the others are drawn at random.
fn promised_screens() -> List<Screen> {
  var screens: List<Screen> = [
    short_phone,
    Screen { width: 390, height: 2000 },
    Screen { width: 3840, height: 2160 },
  ]
  for width in [390, 430, 500, 599, 600, 700, 800, 801, 900, 901, 960, 1023] {
    screens.push(Screen { width, height: 800 })
  }

  for width in [1024, 1100, 1366, 3840] { screens.push(Screen { width, height: 640 }) }
  var rng = random.new(1)
  for _ in 0..8 {
    screens.push(Screen { width: 390 + rng.below(634), height: 800 + rng.below(600) })
    screens.push(Screen { width: 1024 + rng.below(1000), height: 640 + rng.below(600) })
  }

  screens
}

// Tries each of those windows on what the tab shows, and leaves it at its top.
fn in_every_window(tab: BrowserTab, check: fn(Screen)) {
  for screen in promised_screens() {
    tab.resize(screen.width, screen.height)
    expect is_at_top(tab)
    check(screen)
    tab.scroll_by(css(".panel > footer"), 0.0, -4000.0)
  }
}

fn Screen.expect_tidy_tray(self, tab: BrowserTab) {
  pictures = tab.bounding_boxes(css(".tray .portrait"))
  expect are_one_size(pictures) and pictures.all(box => @holds(box))
  names = tab.bounding_boxes(css(".tray .tile > span:last-child"))
  for at, name in names {
    expect @holds(name) and not names[..at].any(other => other.overlaps(name))
  }
}

test "every promised window shows the way forward at dusk and dawn, and a tray of one size" {
  set_time_limit(900s)
  dusk = street_3.marked_dusk()
  for has_touch in [false, true] {
    tab = open_season(dusk, browser: "touch {has_touch}", has_touch)
    tab.set_reduced_motion(true)

    // This gets the longest refusal.
    click_street(tab, 391, 300)
    expect status(tab) == too_far
    in_every_window(tab, screen => {
      screen.expect_in_sight(tab, screen.dusk_parts())
      screen.expect_tidy_tray(tab)
      scroll_to_end(tab)
      screen.expect_clear_of_buttons(tab, ".bird-card")
    })

    for button in ["Scatter the rest", "Put out the lamps"] { tab.click(button) }
    wait(2s)
    expect tab.is_visible("Back to the shed")
    in_every_window(tab, screen => {
      screen.expect_in_sight(tab, [])
      screen.expect_tidy_tray(tab)
      scroll_to_end(tab)
      screen.expect_clear_of_buttons(tab, ".bird-card")
    })

    tab.close()
  }
}

test "the message about a save is in sight in any window, and hides nothing that's promised" {
  set_time_limit(400s)
  damaged = half_a_save()
  for has_touch in [false, true] {
    tab = open_save(damaged, browser: "touch {has_touch}", has_touch)
    tab.set_reduced_motion(true)
    expect tab.texts(css(".panel > footer > p")) == [set_aside]
    in_every_window(tab, screen => screen.expect_in_sight(tab, screen.dusk_parts()))
    for (width, height) in [
      (320, 568), (568, 320), (844, 390), (932, 430), (599, 600), (900, 600),
    ] {
      tab.resize(width, height)
      expect Screen { width, height }.holds(tab.bounding_box(css(".set-aside")))
    }

    // If the street moved as it went, the rest of a double tap would settle a second moth.
    tab.resize(390, 800)
    street = tab.bounding_box(css(".overlay"))
    click_street(tab, 200, 300)
    expect not tab.is_visible(set_aside) and tab.bounding_box(css(".overlay")) == street
    tab.close()
  }
}

fn Screen.expect_clear_of_buttons(self, tab: BrowserTab, part: Str) {
  box = tab.bounding_box(css(part))
  expect @holds(box) and not box.overlaps(tab.bounding_box(css(".panel > footer")))
}

test "by day, every promised window keeps the street, the chalk and the buttons in sight" {
  set_time_limit(900s)

  // On this day the notes are at their longest, since a poster is about to be pasted over.
  shed = chalked(
    moved_to_night(street_3.three_pairs(), 3),
    List.filled_by(6, at => (100 + 50 * at, 300)),
  )
  var nursery = copy shed
  nursery.lay_eggs()
  nursery.feed_the_rest(:clover)
  for at, (season, has_touch) in [(shed, false), (shed, true), (nursery, false), (nursery, true)] {
    tab = open_season(season, browser: "browser {at}", has_touch)
    tab.set_reduced_motion(true)
    tab.click("Try mark 6")
    expect tab.count(css(".forecast")) == 1
    in_every_window(tab, screen => {
      screen.expect_in_sight(tab, day_parts)
      expect are_one_size(tab.bounding_boxes(css(".tile .portrait")))
      scroll_to_end(tab)
      screen.expect_in_sight(tab, day_parts[..] + [".bird-card"])
    })

    tab.close()
  }
}

test "on a small screen, the nursery opens with its headings in sight, wherever the shed was" {
  set_time_limit(300s)
  for screen in small_screens {
    tab = screen.open(street_3.shed())
    for name in ["Footman", "Heath", "Lackey", "Brindle", "Magpie", "Nutmeg"] { tab.click(name) }
    scroll_to_end(tab)
    expect not is_at_top(tab)
    tab.click("Lay 24 eggs")
    expect tab.texts(css("h2, .clutch:first-child h3"))
      == ["Raise the caterpillars", "Footman and Heath"]
    screen.expect_in_sight(tab, day_parts[..] + ["h2", ".clutch:first-child h3"])
    tab.close()
  }
}

test "each screen opens at its top, and a move or an Undo within one doesn't scroll it" {
  set_time_limit(300s)
  tab = small_screens[0].open(street_3.eggs())
  tab.set_reduced_motion(true)
  for (button, opens_a_screen) in [
    ("Give the rest clover", false),
    ("Undo", false),
    ("Give the rest clover", false),
    ("Take them to the street", true),
    ("Undo", true),
    ("Take them to the street", true),
    ("Scatter the rest", false),
    ("Put out the lamps", true),
    ("Back to the shed", true),
  ] {
    scroll_to_end(tab)
    expect not is_at_top(tab)
    tab.click(button)
    wait(2s)
    expect is_at_top(tab) == opens_a_screen
  }

  // So does the same kind of screen, when another tab brings a later night's.
  scroll_to_end(tab)
  tab.store(:local, "season", json.encode(moved_to_night(street_3.shed(), 5)))
  expect is_at_top(tab)
}
