import json
import test_tabs { BrowserTab, css, open_tab, wait }
import ../rules/layout { Point }
import ../rules/season { Season }
import ./playing {
  click_street, is_at, open_season, pick_exactly, roost_of, saved_season, spot_of, status,
}

with test_tabs

test "Undo takes back just the last moth that was settled, and that's saved" {
  set_time_limit(120s)
  tab = open_season(Season(3))
  expect tab.is_disabled("Undo")
  click_street(tab, 200, 300)
  click_street(tab, 488, 300)
  tab.click("Undo")
  for _ in 0..2 {
    expect tab.is_visible("Brindle, waiting") and is_at(tab, 0, 200, 300)
    expect status(tab) == "Find a wall that looks like Brindle. 11 to go."
    expect tab.is_disabled("Undo")
    tab.reload()
  }
}

test "picking a moth up and a refused pick leave the last move to be taken back" {
  set_time_limit(120s)
  tab = open_season(Season(3))
  click_street(tab, 200, 300)
  tab.click("Ash, on the brick")
  click_street(tab, 700, 450)
  expect is_at(tab, 0, 700, 450)
  tab.click("Brindle, waiting")
  click_street(tab, 391, 300)
  expect status(tab).starts_with("A moth can't settle there.")
  tab.click("Undo")
  expect is_at(tab, 0, 200, 300) and status(tab) == "Find a wall that looks like Brindle. 11 to go."
}

test "so does putting a moth back down where it was, and Undo lets go of one that's in hand" {
  set_time_limit(120s)
  tab = open_season(Season(3))
  pick_exactly(tab, 200, 300)
  tab.click("Ash, on the brick")
  pick_exactly(tab, 200, 300)
  tab.click("Carpet, waiting")
  tab.click("Undo")
  expect saved_season(tab) == Season(3)
  expect status(tab) == "Find a wall that looks like Ash. 12 to go."
}

test "a scattering is one move, comes out the same again, and is final after a reload or new street" {
  set_time_limit(180s)
  ways_on: List<List<Text>> = [[], ["New street", "Leave"]]
  for at, clicks in ways_on {
    tab = open_season(Season(3), browser: "browser {at}")
    click_street(tab, 200, 300)
    tab.click("Scatter the rest")
    scattered = saved_season(tab)
    tab.click("Undo")
    expect is_at(tab, 0, 200, 300) and roost_of(saved_season(tab)).waiting_count() == 11
    tab.click("Scatter the rest")
    expect saved_season(tab) == scattered and tab.is_enabled("Undo")
    if clicks.is_empty() { tab.reload() }
    for target in clicks { tab.click(target) }
    expect tab.is_disabled("Undo") and (saved_season(tab) == scattered) == clicks.is_empty()
    expect tab.is_disabled("Scatter the rest") == clicks.is_empty()
    tab.close()
  }
}

test "the very first move of a first visit can be taken back, on the same street" {
  set_time_limit(120s)
  tab = open_tab("/")
  tab.click("Scatter the rest")
  seed = saved_season(tab).seed
  tab.click("Undo")
  expect saved_season(tab) == Season(seed)
}

test "of two tabs, only the one that moved last can undo" {
  set_time_limit(120s)
  (first, second) = (open_season(Season(3)), open_tab("/"))
  click_street(first, 200, 300)
  expect first.is_enabled("Undo") and second.is_disabled("Undo")
  click_street(second, 488, 300)
  expect first.is_disabled("Undo") and second.is_enabled("Undo")
  second.click("Undo")
  expect first.is_visible("Ash, on the brick") and first.is_visible("Brindle, waiting")
  expect first.is_disabled("Undo") and second.is_disabled("Undo")
}

test "a tab that was asleep can't undo another's move, or a move of its own that was dropped" {
  set_time_limit(120s)
  for button in ["Undo", "Scatter the rest"] {
    tab = open_season(Season(3), browser: button)
    click_street(tab, 200, 300)
    var newer = saved_season(tab)
    expect newer.settle(1, Point { x: 488, y: 300 }) is none
    tab.store(:local, "season", json.encode(newer), is_heard: false)
    tab.click(button)
    expect saved_season(tab) == newer and tab.is_visible("Brindle, on the bark")
    expect tab.is_disabled("Undo")
    tab.close()
  }
}

test "Undo works when nothing can be saved" {
  set_time_limit(120s)
  tab = open_season(Season(3))
  tab.set_storage_full(true)
  for x in [200, 488] { click_street(tab, x, 300) }
  tab.click("Undo")
  expect tab.is_visible("Ash, on the brick") and tab.is_visible("Brindle, waiting")
}
