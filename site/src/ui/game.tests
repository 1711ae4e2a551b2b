import json
import test_tabs { BrowserTab, css, wait }
import ./playing {
  click_street, ended, first_brood, first_dawn, first_eggs, first_morning, first_pair, last_dawn,
  marked_dusk, open_season, saved_season, scattered, status,
}

with test_tabs

// A tab that's frozen, or in the back/forward cache, doesn't hear what another one saves.
fn save_unheard(tab: BrowserTab, key: Str, text: Str) {
  tab.store(:local, key, text, is_heard: false)
}

test "a click in a tab that was asleep doesn't undo the night that another tab played" {
  set_time_limit(120s)
  (tab, newer) = (open_season(Season(1)), first_morning())
  save_unheard(tab, "season", json.encode(newer))
  click_street(tab, 200, 300)
  expect saved_season(tab).journal == newer.journal
}

test "a tab that was asleep doesn't lower the best score" {
  set_time_limit(120s)
  tab = open_season(last_dawn())
  save_unheard(tab, "best", "60")
  tab.click("End the season")
  expect tab.stored(:local, "best") == "60"
}

// Each kind of move that the page can save, with a season in which it's on offer.
fn every_move() -> List<(Season, List<Text>)> {
  [
    (Season(1), [css(".overlay")]),
    (Season(1), ["Scatter the rest"]),
    (Season(1), ["New street"]),
    (scattered(), ["Put out the lamps"]),
    (first_dawn(), ["Back to the shed"]),
    (first_morning(), ["Ash", "Brindle"]),
    (first_morning(), ["New street", "Leave"]),
    (first_morning(), [css(".overlay"), "Chalk this spot"]),
    (first_pair(), ["Ash"]),
    (first_pair(), ["Part Ash and Brindle"]),
    (first_pair(), ["Lay 8 eggs"]),
    (first_eggs(), ["Feed Ivy to clutch 1"]),
    (first_eggs(), ["Give the rest clover"]),
    (first_brood(), ["Take back a leaf from clutch 1"]),
    (first_brood(), ["Keep egg 5 of clutch 1"]),
    (first_brood(), ["Take them to the street"]),
    (last_dawn(), ["End the season"]),
    (ended(), ["Try another street"]),
  ]
}

test "no move changes a season that the player hasn't seen, and the tab catches up instead" {
  set_time_limit(400s)
  for at, (shown, clicks) in every_move() {
    // The same move would be allowed in the newer season, which is on another street.
    newer = if shown == Season(1) {
      json.encode(Season(2))
    } else {
      json.encode(shown).replace(`"seed":1,`, `"seed":2,`)
    }

    tab = open_season(shown, browser: "browser {at}")
    tab.set_reduced_motion(true)
    save_unheard(tab, "season", newer)
    for target in clicks { tab.click(target) }
    wait(1.5s)
    expect tab.stored(:local, "season") == newer

    // Now that the player has seen it, the move goes through.
    for target in clicks { tab.click(target) }
    wait(1.5s)
    expect tab.stored(:local, "season") != newer
    tab.close()
  }
}

test "a moth that was waiting for a mate is forgotten when another tab brings a later shed" {
  set_time_limit(120s)
  tab = open_season(first_morning())
  tab.click("Ash")
  var later = first_brood()
  later.take_out_brood()
  later.scatter()
  later.put_out_lamps()
  later.go_home()
  tab.store(:local, "season", json.encode(later))
  expect status(tab) == "Choose two moths. Each pair lays 8 eggs."
}

test "when nothing can be saved, each move still builds on the last" {
  set_time_limit(120s)
  tab = open_season(Season(1))
  tab.set_storage_full(true)
  click_street(tab, 200, 300)
  click_street(tab, 490, 400)
  expect tab.is_visible("Ash, on the brick") and tab.is_visible("Brindle, on the bark")
}

const scripts_save: [u8] = embed "../../test/support/marked_dusk.json"

test "the scripts in site/test start from the marked dusk" {
  set_time_limit(120s)
  expect json.decode<Season>(scripts_save.utf8_lossy()) == marked_dusk()
}
