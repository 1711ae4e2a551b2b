// The way forward is in sight. Each group of tests guards one part of that promise in README.md.
import json
import test_tabs { css, wait }
import ../rules/layout { Point }
import ../rules/season { Season, last_night }
import ../testing/playing {
  click_street, no_paper, open_season, saved_season, spot_of, status, too_close, too_far,
}
import ../testing/seasons { chalked, moved_to_night }
import ../testing/street_3
import ../testing/windows { in_every_window, is_at_top, scroll_to_end, tightest_windows }

with test_tabs

// ---- The whole street and the buttons show together, without scrolling.

test "the street and the buttons show together on each screen of every night" {
  set_time_limit(900s)
  seasons = [Season(3)] + street_3.every_brood()
  for window in tightest_windows {
    for season in seasons {
      tab = window.open(season)
      if season.phase is :nursery(_) {
        window.expect_day_in_sight(tab)
        tab.click("Take them to the street")
      }

      for button in ["Scatter the rest", "Put out the lamps"] {
        window.expect_dusk_in_sight(tab)
        tab.click(button)
      }

      wait(2.5s)
      window.expect_in_sight(tab)
      tab.click("Skip to the end")

      // Without a pause, the next press would be dropped as the rest of a double one.
      wait(600ms)
      window.expect_in_sight(tab)
      is_last = saved_season(tab).night == last_night
      tab.click(if is_last { "End the season" } else { "Back to the shed" })
      expect saved_season(tab).phase is :pairing(_) | :over(_)
      if not is_last { window.expect_day_in_sight(tab) }
      tab.close()
    }
  }
}

test "the street and the buttons show together in every window, from the first dusk to its dawn" {
  set_time_limit(400s)
  tab = open_season(Season(3))
  for button in ["Scatter the rest", "Put out the lamps"] {
    in_every_window(tab, window => window.expect_dusk_in_sight(tab))
    tab.click(button)
  }

  wait(2.5s)
  in_every_window(tab, window => window.expect_in_sight(tab))
  tab.click("Skip to the end")
  expect tab.texts(css(".way-forward > button")) == ["Watch again", "Back to the shed"]
  in_every_window(tab, window => window.expect_in_sight(tab))
}

test "the buttons include Undo and six marks', each large enough for a finger, on every night" {
  set_time_limit(600s)
  dusks = street_3.every_brood().map(brood => {
    var season = chalked(brood, street_3.row_of_marks)
    season.take_out_brood()
    season
  })

  for window in tightest_windows {
    tab = window.open(dusks[0])
    for season in dusks {
      tab.store(:local, "season", json.encode(season))
      expect tab.texts(css(".way-forward > button"))
        == ["Undo", "Scatter the rest", "Put out the lamps"]
      window.expect_dusk_in_sight(tab)
      buttons = tab.bounding_boxes(css(".way-forward .mark-buttons button"))
      expect buttons.size == 6
      for at, box in buttons {
        expect window.holds(box) and box.width >= 44.0 and box.height >= 44.0
        expect not buttons[..at].any(other => other.overlaps(box))
      }
    }

    // They still fit beside the longest refusal.
    click_street(tab, 391, 300)
    expect tab.texts(css(".instruction.warning")) == [too_far]
    window.expect_dusk_in_sight(tab)
    tab.close()
  }
}

// ---- At dusk a refusal shows too, and pushes nothing out of sight.

test "each kind of refusal is in sight, along with the loupe" {
  set_time_limit(180s)
  for window in tightest_windows {
    tab = window.open(moved_to_night(Season(3), 8))
    click_street(tab, 200, 300)
    for (x, y, refusal) in [(391, 300, too_far), (752, 340, no_paper), (245, 300, too_close)] {
      tab.click("Brindle, waiting")
      click_street(tab, x, y)
      expect tab.texts(css(".instruction.warning")) == [refusal]
      window.expect_dusk_in_sight(tab)
    }

    tab.close()
  }
}

test "a mark that's taken is refused in plain sight, in every window" {
  set_time_limit(900s)
  dusk = street_3.marked_dusk()
  for has_touch in [false, true] {
    tab = open_season(dusk, browser: "touch {has_touch}", has_touch)
    in_every_window(tab, window => {
      for _ in 0..2 {
        mark = css(".mark-buttons button:nth-child(2)")
        if has_touch { tab.tap(mark) } else { tab.click(mark) }
        wait(1s)
      }

      expect spot_of(tab, 0) == Point { x: 700, y: 450 }
      expect tab.texts(css(".tray [aria-pressed=true]")) == ["Pug"] and status(tab) == too_close
      expect is_at_top(tab) and tab.count(css(".way-forward button")) == 9
      window.expect_dusk_in_sight(tab)
      tab.click("Undo")
    })

    tab.close()
  }
}

// ---- The rest of the panel scrolls out from under the buttons.

test "the fullest dusk and its dawn show the way forward in every window, and scroll to their ends" {
  set_time_limit(900s)
  dusk = street_3.marked_dusk()
  for has_touch in [false, true] {
    tab = open_season(dusk, browser: "touch {has_touch}", has_touch)
    tab.set_reduced_motion(true)
    click_street(tab, 391, 300)
    expect status(tab) == too_far
    in_every_window(tab, window => {
      window.expect_dusk_in_sight(tab)
      scroll_to_end(tab)
      window.expect_clear_of_buttons(tab, ".bird-card")
    })

    for button in ["Scatter the rest", "Put out the lamps"] { tab.click(button) }
    wait(2s)
    expect tab.is_visible("Back to the shed")
    in_every_window(tab, window => {
      window.expect_in_sight(tab)
      scroll_to_end(tab)
      window.expect_clear_of_buttons(tab, ".bird-card")
    })

    tab.close()
  }
}

test "the focus and the wheel bring the rest of dusk and dawn out from under the buttons" {
  set_time_limit(180s)
  seasons = [Season(3), street_3.dawn()]
  for window in tightest_windows {
    for season in seasons {
      tab = window.open(season)
      if season.phase is :dawn(_) {
        for row in 1..=3 {
          cue = "button.cue:nth-child({row})"
          tab.focus(css(cue))
          window.expect_clear_of_buttons(tab, cue)
        }
      }

      scroll_to_end(tab)
      window.expect_clear_of_buttons(tab, ".bird-card")
      buttons = tab.bounding_box(css(".way-forward"))
      for box in tab.bounding_boxes(css(".tray, .panel > :not(.way-forward)")) {
        expect box.y + box.height <= F64(window.height) and not box.overlaps(buttons)
      }

      tab.close()
    }
  }
}

// ---- By day, the street and the chalk stay put while the moths scroll by.

test "by day the street, the chalk and the buttons stay in sight, in every window" {
  set_time_limit(900s)
  for season in street_3.busiest_days() {
    for has_touch in [false, true] {
      tab = open_season(season, browser: "{season.phase.name}, touch {has_touch}", has_touch)
      tab.set_reduced_motion(true)
      tab.click("Try mark 6")
      expect tab.count(css(".forecast")) == 1
      in_every_window(tab, window => {
        window.expect_day_in_sight(tab)
        scroll_to_end(tab)
        window.expect_day_in_sight(tab, [".bird-card"])
      })

      tab.close()
    }
  }
}

test "by day any moth that takes the focus shows along with the street, the chalk and the buttons" {
  set_time_limit(400s)
  var shed = chalked(street_3.shed(), street_3.row_of_marks)
  for first in [0, 4, 7] { shed.pair(first, first + 1) }
  var nursery = copy shed
  nursery.lay_eggs()
  nursery.feed_the_rest(:clover)
  nursery.keep_or_leave(0, 0)
  for window in tightest_windows {
    for (season, moths) in [
      (shed, ["Heath", "Nutmeg", "Ash"]),
      (nursery, ["Keep egg 8 of clutch 3", "Keep egg 5 of clutch 2", "Keep egg 1 of clutch 1"]),
    ] {
      tab = window.open(season)
      tab.click("Try mark 6")
      wait(2s)
      window.expect_day_in_sight(tab)
      for moth in moths {
        tile = "[aria-label='{moth}']"
        tab.focus(css(tile))
        window.expect_day_in_sight(tab, ["{tile} canvas"])
        expect not tab.bounding_box(css("{tile} canvas")).overlaps(tab.bounding_box(css(".trying")))
      }

      scroll_to_end(tab)
      window.expect_day_in_sight(tab, [".bird-card"])
      tab.close()
    }
  }
}
