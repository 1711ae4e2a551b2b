import json
import random
import test_tabs { BoundingBox, BrowserTab, css, open_blank_tab, open_tab, wait }
import ./rules/layout { Point }
import ./rules/season { Season, last_night }
import ./ui/damaged_saves { half_a_save, set_aside }
import ./testing/playing {
  click_street, open_save, open_season, saved_season, spot_of, status, too_far, totals,
}
import ./testing/seasons { chalked, moved_to_night }
import ./testing/street_1
import ./testing/street_3

with test_tabs

test "a first visit opens on the street, with twelve moths to hide" {
  set_time_limit(120s)
  tab = open_tab("/")
  expect tab.texts(css("h1")) == ["Moths at First Light"]
    and tab.texts(css(".nights")) == ["Night 1 of 8"]
  expect tab.count(css(".tray li")) == 12 and totals(tab) == ["0", "0"]
  tab.click("Journal")
  expect tab.is_visible("The bird hasn't been yet.")
}

test "random clicks and reloads break nothing, whichever screen they start on" {
  set_time_limit(400s)
  for at, season in [
    street_1.scattered(),
    street_1.dawn(),
    street_1.shed(),
    chalked(street_1.brood(), [(200, 300)]),
  ] {
    tab = open_season(season, browser: "browser {at}")
    tab.run_random_steps(25)
    expect tab.texts(css("h1")) == ["Moths at First Light"]
    tab.close()
  }
}

data Screen { width: Int, height: Int }

const small_screens = [
  Screen { width: 390, height: 800 },
  Screen { width: 1024, height: 640 },
  Screen { width: 1366, height: 650 },
]

fn Screen.open(self, season: Season) -> BrowserTab {
  tab = open_season(season, browser: "{@width} wide", has_touch: @width < 500)
  tab.resize(@width, @height)
  tab
}

fn Screen.holds(self, box: BoundingBox) -> Bool {
  0.0 <= box.x <= F64(@width) - box.width and 0.0 <= box.y <= F64(@height) - box.height
}

// The street, the panel's buttons and these parts are wholly on the screen, and none is on another.
fn Screen.expect_in_sight(self, tab: BrowserTab, parts: [Str]) {
  var boxes = tab.bounding_boxes(css(".panel > footer > *"))
  footer = tab.bounding_box(css(".panel > footer"))
  for part in [".overlay"] + parts {
    box = tab.bounding_box(css(part))
    expect not box.overlaps(footer) and not boxes.any(other => other.overlaps(box))
    boxes.push(box)
  }

  for box in boxes { expect @holds(box) }

  // The street fills its frame, or is in the middle of one that's wider than its own pixels.
  frame = tab.bounding_box(css(".stage"))
  spare = max(frame.width - 960.0, 0.0)
  street = tab.bounding_box(css(".overlay"))
  expect street == BoundingBox { ..frame, x: street.x, width: frame.width - spare }
  expect street.x.is_near(frame.x + spare / 2.0, min(spare, 0.02))
  expect not tab.overflows_horizontally(css("html"))
}

const dusk_parts = [".instruction", ".loupe canvas"]
const day_parts = [".trying > p", ".chalk-box"]

// A full jar that's ready to go out on each of nights 2 to 8, when the bird knows a pattern.
fn every_brood() -> List<Season> {
  var season = street_3.shed()
  for first in [0, 2, 4] { season.pair(first, first + 1) }
  season.lay_eggs()
  season.feed_the_rest(:clover)
  expect season.memory is not none
  List.filled_by(last_night - 1, at => moved_to_night(season, at + 1))
}

test "on a small screen, every night shows the whole street and the way forward together" {
  set_time_limit(900s)
  seasons = [Season(3)] + every_brood()
  for screen in small_screens {
    for season in seasons {
      tab = screen.open(season)
      if season.phase is :nursery(_) {
        screen.expect_in_sight(tab, day_parts)
        tab.click("Take them to the street")
      }

      for button in ["Scatter the rest", "Put out the lamps"] {
        screen.expect_in_sight(tab, dusk_parts)
        tab.click(button)
      }

      wait(2.5s)
      screen.expect_in_sight(tab, [])
      tab.click("Skip to the end")

      // Without a pause, the next press would be dropped as the rest of a double one.
      wait(600ms)
      screen.expect_in_sight(tab, [])
      is_last = saved_season(tab).night == last_night
      tab.click(if is_last { "End the season" } else { "Back to the shed" })
      expect saved_season(tab).phase is :pairing(_) | :over(_)
      if not is_last { screen.expect_in_sight(tab, day_parts) }
      tab.close()
    }
  }
}

test "on a small screen, no refusal pushes the loupe or the buttons out of sight" {
  set_time_limit(180s)
  for screen in small_screens {
    tab = screen.open(moved_to_night(Season(3), 8))
    click_street(tab, 200, 300)
    for (x, y) in [(391, 300), (752, 340), (245, 300)] {
      tab.click("Brindle, waiting")
      click_street(tab, x, y)
      screen.expect_in_sight(tab, [".instruction.warning", ".loupe canvas"])
    }

    tab.close()
  }
}

test "on a small screen, six marks' buttons and Undo are in sight too, and a finger can hit them" {
  set_time_limit(600s)
  dusks = every_brood().map(brood => {
    var season = chalked(brood, List.filled_by(6, at => (100 + 50 * at, 300)))
    season.take_out_brood()
    season
  })

  for screen in small_screens {
    tab = screen.open(dusks[0])
    for season in dusks {
      tab.store(:local, "season", json.encode(season))
      expect tab.texts(css(".panel > footer > button"))
        == ["Undo", "Scatter the rest", "Put out the lamps"]
      screen.expect_in_sight(tab, dusk_parts)
      buttons = tab.bounding_boxes(css(".panel > footer .mark-buttons button"))
      expect buttons.size == 6
      for at, box in buttons {
        expect screen.holds(box) and box.width >= 44.0 and box.height >= 44.0
        expect not buttons[..at].any(other => other.overlaps(box))
      }
    }

    // This gets the longest refusal.
    click_street(tab, 391, 300)
    screen.expect_in_sight(tab, [".instruction.warning", ".loupe canvas"])
    tab.close()
  }
}

test "on a small screen, the focus and the wheel bring the rest out from under the buttons" {
  set_time_limit(180s)
  seasons = [Season(3), street_3.dawn()]
  for screen in small_screens {
    for season in seasons {
      (tab, footer) = (screen.open(season), css(".panel > footer"))
      if season.phase is :dawn(_) {
        for row in 1..=3 {
          cue = css("button.cue:nth-child({row})")
          tab.focus(cue)
          box = tab.bounding_box(cue)
          expect screen.holds(box) and not box.overlaps(tab.bounding_box(footer))
        }
      }

      tab.scroll_by(footer, 0.0, 2000.0)
      expect screen.holds(tab.bounding_box(css(".bird-card")))
      for box in tab.bounding_boxes(css(".tray, .panel > :not(footer)")) {
        expect box.y + box.height <= F64(screen.height)
          and not box.overlaps(tab.bounding_box(footer))
      }

      tab.close()
    }
  }
}

test "on a small screen, any of the day's moths can be seen along with the street and the buttons" {
  set_time_limit(400s)
  var shed = chalked(street_3.shed(), List.filled_by(6, at => (100 + 50 * at, 300)))
  for first in [0, 4, 7] { shed.pair(first, first + 1) }
  var nursery = copy shed
  nursery.lay_eggs()
  nursery.feed_the_rest(:clover)
  nursery.keep_or_leave(0, 0)
  for screen in small_screens {
    for (season, moths) in [
      (shed, ["Heath", "Nutmeg", "Ash"]),
      (nursery, ["Keep egg 8 of clutch 3", "Keep egg 5 of clutch 2", "Keep egg 1 of clutch 1"]),
    ] {
      tab = screen.open(season)
      tab.click("Try mark 6")
      wait(2s)
      screen.expect_in_sight(tab, day_parts)
      for moth in moths {
        tile = "[aria-label='{moth}']"
        tab.focus(css(tile))
        screen.expect_in_sight(tab, day_parts[..] + ["{tile} canvas"])
        expect not tab.bounding_box(css("{tile} canvas")).overlaps(tab.bounding_box(css(".trying")))
      }

      tab.scroll_by(css(".panel > footer"), 0.0, 4000.0)
      screen.expect_in_sight(tab, day_parts[..] + [".bird-card"])
      tab.close()
    }
  }
}

test "in a narrow window, the first night's dusk and dawn show the way forward" {
  set_time_limit(180s)
  for screen in [Screen { width: 900, height: 900 }, Screen { width: 768, height: 800 }] {
    tab = screen.open(Season(3))
    for button in ["Scatter the rest", "Put out the lamps"] {
      screen.expect_in_sight(tab, dusk_parts)
      tab.click(button)
    }

    wait(2.5s)
    screen.expect_in_sight(tab, [])
    tab.click("Skip to the end")
    expect tab.texts(css(".panel > footer > button")) == ["Watch again", "Back to the shed"]
    screen.expect_in_sight(tab, [])
    tab.close()
  }
}

// A browser's bars can leave just this much of a phone's screen.
const short_phone = Screen { width: 390, height: 664 }

const marked_dusk_screens = [
  Screen { width: 390, height: 800 },
  Screen { width: 600, height: 900 },
  Screen { width: 768, height: 800 },
  Screen { width: 768, height: 1024 },
  Screen { width: 810, height: 1080 },
  Screen { width: 900, height: 900 },
  Screen { width: 1024, height: 640 },
  short_phone,
]

fn Screen.dusk_parts(self) -> List<Text> {
  if self == short_phone { [".instruction"] } else { [".instruction", ".loupe canvas"] }
}

test "a mark that's taken is refused in plain sight, on a phone, a tablet or a laptop" {
  set_time_limit(400s)
  season = street_3.marked_dusk()
  for has_touch in [false, true] {
    tab = open_season(season, browser: "touch {has_touch}", has_touch)
    for screen in marked_dusk_screens {
      tab.resize(screen.width, screen.height)
      for _ in 0..2 {
        mark = css(".mark-buttons button:nth-child(2)")
        if has_touch { tab.tap(mark) } else { tab.click(mark) }
        wait(1s)
      }

      expect spot_of(tab, 0) == Point { x: 700, y: 450 }
      expect tab.texts(css(".tray [aria-pressed=true]")) == ["Pug"]
      expect status(tab) == "That's too close to another moth."
      expect is_at_top(tab) and tab.count(css(".panel > footer button")) == 9
      screen.expect_in_sight(tab, screen.dusk_parts())
      tab.click("Undo")
    }

    tab.close()
  }
}

// Browsers share out a row's width in sixty-fourths of a pixel.
fn are_one_size(boxes: [BoundingBox]) -> Bool {
  boxes.all(
    box => box.width.is_near(boxes[0].width, 0.05) and box.height.is_near(boxes[0].width, 0.05)
  )
}

test "a long name doesn't make its picture in the tray larger" {
  set_time_limit(120s)
  tab = open_season(street_3.marked_dusk())
  expect tab.is_visible("Wainscot, waiting")
  for screen in marked_dusk_screens {
    tab.resize(screen.width, screen.height)
    pictures = tab.bounding_boxes(css(".tray .portrait"))
    expect pictures.size == 12 and are_one_size(pictures)
  }
}

fn scroll_to_end(tab: BrowserTab) { tab.scroll_by(css(".panel > footer"), 0.0, 4000.0) }

fn is_at_top(tab: BrowserTab) -> Bool { tab.bounding_box(css("html")).y == 0.0 }

// Windows of at least 390 by 800 or 1024 by 640, and the short phone. A layout is tightest at the
// least height, so that's tried at widths all the way up, and the others are drawn at random.
fn promised_screens() -> List<Screen> {
  var screens: List<Screen> = [
    short_phone,
    Screen { width: 390, height: 2000 },
    Screen { width: 3840, height: 2160 },
  ]
  for width in [390, 430, 500, 599, 600, 700, 800, 801, 900, 901, 960, 1023] {
    screens.push(Screen { width, height: 800 })
  }

  for width in [1024, 1100, 1366, 3840] { screens.push(Screen { width, height: 640 }) }
  var rng = random.new(1)
  for _ in 0..8 {
    screens.push(Screen { width: 390 + rng.below(634), height: 800 + rng.below(600) })
    screens.push(Screen { width: 1024 + rng.below(1000), height: 640 + rng.below(600) })
  }

  screens
}

// Tries each of those windows on what the tab shows, and leaves it at its top.
fn in_every_window(tab: BrowserTab, check: fn(Screen)) {
  for screen in promised_screens() {
    tab.resize(screen.width, screen.height)
    expect is_at_top(tab)
    check(screen)
    tab.scroll_by(css(".panel > footer"), 0.0, -4000.0)
  }
}

fn Screen.expect_tidy_tray(self, tab: BrowserTab) {
  pictures = tab.bounding_boxes(css(".tray .portrait"))
  expect are_one_size(pictures) and pictures.all(box => @holds(box))
  names = tab.bounding_boxes(css(".tray .tile > span:last-child"))
  for at, name in names {
    expect @holds(name) and not names[..at].any(other => other.overlaps(name))
  }
}

test "every promised window shows the way forward at dusk and dawn, and a tray of one size" {
  set_time_limit(900s)
  dusk = street_3.marked_dusk()
  for has_touch in [false, true] {
    tab = open_season(dusk, browser: "touch {has_touch}", has_touch)
    tab.set_reduced_motion(true)

    // This gets the longest refusal.
    click_street(tab, 391, 300)
    expect status(tab) == too_far
    in_every_window(tab, screen => {
      screen.expect_in_sight(tab, screen.dusk_parts())
      screen.expect_tidy_tray(tab)
      scroll_to_end(tab)
      screen.expect_clear_of_buttons(tab, ".bird-card")
    })

    for button in ["Scatter the rest", "Put out the lamps"] { tab.click(button) }
    wait(2s)
    expect tab.is_visible("Back to the shed")
    in_every_window(tab, screen => {
      screen.expect_in_sight(tab, [])
      screen.expect_tidy_tray(tab)
      scroll_to_end(tab)
      screen.expect_clear_of_buttons(tab, ".bird-card")
    })

    tab.close()
  }
}

test "the message about a save is in sight in any window, and hides nothing that's promised" {
  set_time_limit(400s)
  damaged = half_a_save()
  for has_touch in [false, true] {
    tab = open_save(damaged, browser: "touch {has_touch}", has_touch)
    tab.set_reduced_motion(true)
    expect tab.texts(css(".panel > footer > p")) == [set_aside]
    in_every_window(tab, screen => screen.expect_in_sight(tab, screen.dusk_parts()))
    for (width, height) in [
      (320, 568), (568, 320), (844, 390), (932, 430), (599, 600), (900, 600),
    ] {
      tab.resize(width, height)
      expect Screen { width, height }.holds(tab.bounding_box(css(".set-aside")))
    }

    // If the street moved as it went, the rest of a double tap would settle a second moth.
    tab.resize(390, 800)
    street = tab.bounding_box(css(".overlay"))
    click_street(tab, 200, 300)
    expect not tab.is_visible(set_aside) and tab.bounding_box(css(".overlay")) == street
    tab.close()
  }
}

fn Screen.expect_clear_of_buttons(self, tab: BrowserTab, part: Str) {
  box = tab.bounding_box(css(part))
  expect @holds(box) and not box.overlaps(tab.bounding_box(css(".panel > footer")))
}

test "by day, every promised window keeps the street, the chalk and the buttons in sight" {
  set_time_limit(900s)

  // On this day the notes are at their longest, since a poster is about to be pasted over.
  shed = chalked(
    moved_to_night(street_3.three_pairs(), 3),
    List.filled_by(6, at => (100 + 50 * at, 300)),
  )
  var nursery = copy shed
  nursery.lay_eggs()
  nursery.feed_the_rest(:clover)
  for at, (season, has_touch) in [(shed, false), (shed, true), (nursery, false), (nursery, true)] {
    tab = open_season(season, browser: "browser {at}", has_touch)
    tab.set_reduced_motion(true)
    tab.click("Try mark 6")
    expect tab.count(css(".forecast")) == 1
    in_every_window(tab, screen => {
      screen.expect_in_sight(tab, day_parts)
      expect are_one_size(tab.bounding_boxes(css(".tile .portrait")))
      scroll_to_end(tab)
      screen.expect_in_sight(tab, day_parts[..] + [".bird-card"])
    })

    tab.close()
  }
}

test "on a small screen, the nursery opens with its headings in sight, wherever the shed was" {
  set_time_limit(300s)
  for screen in small_screens {
    tab = screen.open(street_3.shed())
    for name in ["Footman", "Heath", "Lackey", "Brindle", "Magpie", "Nutmeg"] { tab.click(name) }
    scroll_to_end(tab)
    expect not is_at_top(tab)
    tab.click("Lay 24 eggs")
    expect tab.texts(css("h2, .clutch:first-child h3"))
      == ["Raise the caterpillars", "Footman and Heath"]
    screen.expect_in_sight(tab, day_parts[..] + ["h2", ".clutch:first-child h3"])
    tab.close()
  }
}

test "each screen opens at its top, and a move or an Undo within one doesn't scroll it" {
  set_time_limit(300s)
  tab = small_screens[0].open(street_3.eggs())
  tab.set_reduced_motion(true)
  for (button, opens_a_screen) in [
    ("Give the rest clover", false),
    ("Undo", false),
    ("Give the rest clover", false),
    ("Take them to the street", true),
    ("Undo", true),
    ("Take them to the street", true),
    ("Scatter the rest", false),
    ("Put out the lamps", true),
    ("Back to the shed", true),
  ] {
    scroll_to_end(tab)
    expect not is_at_top(tab)
    tab.click(button)
    wait(2s)
    expect is_at_top(tab) == opens_a_screen
  }

  // So does the same kind of screen, when another tab brings a later night's.
  scroll_to_end(tab)
  tab.store(:local, "season", json.encode(moved_to_night(street_3.shed(), 5)))
  expect is_at_top(tab)
}
