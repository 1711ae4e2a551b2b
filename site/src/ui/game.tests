import json
import test_tabs { BrowserTab }
import ./playing { click_street, first_morning, last_dawn, open_season, saved_season }

with test_tabs

// A tab that's frozen, or in the back/forward cache, doesn't hear what another one saves.
fn save_unheard(tab: BrowserTab, key: Str, text: Str) {
  tab.store(:local, key, text, is_heard: false)
}

test "a click in a tab that was asleep doesn't undo the night that another tab played" {
  set_time_limit(120s)
  (tab, newer) = (open_season(Season(1)), first_morning())
  save_unheard(tab, "season", json.encode(newer))
  click_street(tab, 200, 300)
  expect saved_season(tab).journal == newer.journal
}

test "a tab that was asleep doesn't lower the best score" {
  set_time_limit(120s)
  tab = open_season(last_dawn())
  save_unheard(tab, "best", "60")
  tab.click("End the season")
  expect tab.stored(:local, "best") == "60"
}
