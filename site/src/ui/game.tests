import json
import test_tabs { BrowserTab, wait }
import ../testing/moves { every_move }
import ../testing/playing { click_street, open_season, saved_season, status }
import ../testing/street_1
import ../testing/street_3

with test_tabs

// A tab that's frozen, or in the back/forward cache, doesn't hear what another one saves.
fn save_unheard(tab: BrowserTab, key: Str, text: Str) {
  tab.store(:local, key, text, is_heard: false)
}

test "a click in a tab that was asleep doesn't undo the night that another tab played" {
  set_time_limit(120s)
  (tab, newer) = (open_season(Season(1)), street_1.shed())
  save_unheard(tab, "season", json.encode(newer))
  click_street(tab, 200, 300)
  expect saved_season(tab).journal == newer.journal
}

test "a tab that was asleep doesn't lower the best score" {
  set_time_limit(120s)
  tab = open_season(street_1.last_dawn())
  save_unheard(tab, "best", "60")
  tab.click("End the season")
  expect tab.stored(:local, "best") == "60"
}

test "no move changes a season that the player hasn't seen, and the tab catches up instead" {
  set_time_limit(400s)
  for at, move in every_move() {
    (shown, clicks) = (move.season, move.clicks)

    // The same move would be allowed in the newer season, which is on another street.
    newer = if shown == Season(1) {
      json.encode(Season(2))
    } else {
      json.encode(shown).replace(`"seed":1,`, `"seed":2,`)
    }

    tab = open_season(shown, browser: "browser {at}")
    tab.set_reduced_motion(true)
    save_unheard(tab, "season", newer)
    for target in clicks { tab.click(target) }
    wait(1.5s)
    expect tab.stored(:local, "season") == newer

    // Now that the player has seen it, the move goes through.
    for target in clicks { tab.click(target) }
    wait(1.5s)
    expect tab.stored(:local, "season") != newer
    tab.close()
  }
}

test "a moth that was waiting for a mate is forgotten when another tab brings a later shed" {
  set_time_limit(120s)
  tab = open_season(street_1.shed())
  tab.click("Ash")
  var later = street_1.second_dusk()
  later.scatter()
  later.put_out_lamps()
  later.go_home()
  tab.store(:local, "season", json.encode(later))
  expect status(tab) == "Choose two moths. Each pair lays 8 eggs."
}

test "when nothing can be saved, each move still builds on the last" {
  set_time_limit(120s)
  tab = open_season(Season(1))
  tab.set_storage_full(true)
  click_street(tab, 200, 300)
  click_street(tab, 490, 400)
  expect tab.is_visible("Ash, on the brick") and tab.is_visible("Brindle, on the bark")
}

const first_dusk_save: [u8] = embed "../../test/support/first_dusk.json"
const marked_dusk_save: [u8] = embed "../../test/support/marked_dusk.json"

test "the scripts in site/test start from street 3's first dusk, or its marked one" {
  set_time_limit(120s)
  expect json.decode<Season>(first_dusk_save.utf8_lossy()) == Season(3)
  expect json.decode<Season>(marked_dusk_save.utf8_lossy()) == street_3.marked_dusk()
}
