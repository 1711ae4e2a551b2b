import json
import test_tabs { BrowserTab, css, open_tab, wait }
import ./rules/season { Season }
import ./ui/playing {
  click_street, ended, fatal_dawn, first_brood, first_dawn, first_eggs, first_morning, last_dawn,
  open_season, save_with_stare, saved_season, scattered, status,
}

with test_tabs

fn totals(tab: BrowserTab) -> List<Text> { tab.texts(css(".totals b")) }

test "a first visit opens on the street, with twelve moths to hide" {
  set_time_limit(120s)
  tab = open_tab("/")
  expect tab.texts(css("h1")) == ["Moths at First Light"]
    and tab.texts(css(".nights")) == ["Night 1 of 8"]
  expect tab.count(css(".tray li")) == 12 and totals(tab) == ["0", "0"]
  tab.click("Journal")
  expect tab.is_visible("The bird hasn't been yet.")
}

test "the totals and the journal don't give away a hunt that's still being shown" {
  set_time_limit(120s)
  tab = open_season(scattered())
  tab.click("Put out the lamps")
  wait(2s)
  expect totals(tab) == ["0", "0"]
  tab.click("Skip to the end")
  expect totals(tab) == ["7", "5"]
  tab.click("Journal")
  expect tab.texts(css("tbody td")) == ["1", "12", "7", "5"]
}

test "a worse season leaves the best score alone" {
  set_time_limit(120s)
  tab = open_season(last_dawn())
  tab.store(:local, "best", "60")
  tab.click("End the season")
  expect tab.texts(css(".stats dd")) == ["49", "19", "60"]
}

test "the last dawn leads to the score, which is kept as the best" {
  set_time_limit(120s)
  tab = open_season(last_dawn())
  tab.click("End the season")
  expect tab.texts(css("h2")) == ["A promising moth keeper"]
  expect tab.is_visible("Your family lasted all 8 nights, and 7 moths came home from the last.")
  expect tab.texts(css(".stats dd")) == ["49", "19", "49"]
  expect tab.texts(css("tbody td"))[24..] == ["7", "8", "6", "2", "8", "12", "7", "5"]
  expect tab.texts(css(".lineage li")) == ["Night 8: Ash"]
  tab.click("Try another street")
  expect totals(tab) == ["0", "0"] and tab.stored(:local, "best") == "49"
}

test "a score isn't lost by going to a new street straight from the last dawn" {
  set_time_limit(120s)
  tab = open_season(last_dawn())
  tab.click("New street")
  tab.click("Leave")
  expect tab.stored(:local, "best") == "49"
}

test "a season counts toward the best just when its score is final, however it's left" {
  set_time_limit(300s)
  ways_out: List<List<Text>> = [
    ["End the season"],
    ["New street", "Leave"],
    ["Watch again", "New street", "Leave"],
  ]
  for (season, score) in [(last_dawn(), "49"), (fatal_dawn(), "7")] {
    for at, clicks in ways_out {
      tab = open_season(season, browser: "score {score}, way {at}")
      for target in clicks { tab.click(target) }
      expect tab.stored(:local, "best") == score
      tab.close()
    }
  }

  unfinished = open_season(first_dawn())
  for target in ways_out[1] { unfinished.click(target) }
  expect unfinished.stored(:local, "best") is none
}

test "leaving a street in the middle of a season asks first" {
  set_time_limit(120s)
  season = first_morning()
  tab = open_season(season)
  tab.click("New street")
  tab.click("Stay")
  expect saved_season(tab) == season
  tab.click("New street")
  tab.click("Leave")
  expect saved_season(tab).seed != 1 and status(tab) == "Find a wall that looks like Ash. 12 to go."
}

test "spots that were chosen on the first night aren't thrown away without asking" {
  set_time_limit(120s)
  tab = open_tab("/")
  click_street(tab, 200, 300)
  tab.click("New street")
  expect tab.is_visible("Leave this street?")
  tab.click("Stay")
  expect tab.is_visible("Ash, on the brick")
}

test "New street asks first at every stage, unless the season is untouched or over" {
  set_time_limit(300s)
  var second_dusk = first_brood()
  second_dusk.take_out_brood()
  stages = [
    Season(1),
    scattered(),
    first_dawn(),
    first_morning(),
    first_eggs(),
    second_dusk,
    ended(),
  ]
  for at, season in stages {
    tab = open_season(season, browser: "browser {at}")
    tab.click("New street")
    has_play_to_lose = 0 < at < stages.size - 1
    expect tab.is_visible("Leave this street?") == has_play_to_lose
    expect (saved_season(tab).seed == 1) == has_play_to_lose
    tab.close()
  }
}

test "a new street that's begun while the lamps fade isn't replaced by the old one's dawn" {
  set_time_limit(120s)
  tab = open_season(scattered())
  tab.click("Put out the lamps")
  tab.click("New street")
  tab.click("Leave")
  wait(3s)
  expect status(tab) == "Find a wall that looks like Ash. 12 to go." and totals(tab) == ["0", "0"]
}

test "two tabs that put out the lamps together count the dawn once" {
  set_time_limit(180s)
  (first, second) = (open_season(scattered()), open_tab("/"))
  first.click("Put out the lamps")
  second.click("Put out the lamps")
  wait(2s)
  expect saved_season(first) == first_dawn()
  second.reload()
  expect totals(second) == ["7", "5"]
}

test "a double click on Skip doesn't skip the report too" {
  set_time_limit(120s)
  tab = open_season(first_dawn())
  tab.click("Watch again")
  tab.double_click("Skip to the end")
  expect tab.is_visible("The bird has gone")
}

test "a save whose counts don't add up is set aside, and the game goes on when nothing can be saved" {
  set_time_limit(120s)
  tab = open_tab("/")
  tab.store(:local, "season", json.encode(first_dawn()).replace(`"returned":7`, `"returned":12`))
  expect totals(tab) == ["0", "0"]
  tab.set_storage_full(true)
  click_street(tab, 200, 300)
  expect tab.is_visible("Ash, on the brick")
}

test "a save that sends the bird outside the picture is set aside, and any other replays" {
  set_time_limit(300s)
  season = first_dawn(seed: 3)
  tab = open_season(season)
  for saved in [
    json.encode(season),
    save_with_stare(season, 0, 0),
    save_with_stare(season, 959, 599),
  ] {
    tab.store(:local, "season", saved)
    tab.reload()
    tab.click("Watch again")
    expect tab.is_visible("The bird is here")
    wait(18s)
    expect tab.is_visible("The bird has gone")
  }

  for (x, y) in [(5000, 300), (960, 300), (300, -1)] {
    damaged = save_with_stare(season, x, y)
    tab.store(:local, "season", damaged)
    tab.reload()
    expect status(tab) == "Find a wall that looks like Ash. 12 to go."
    click_street(tab, 200, 300)
    expect tab.stored(:local, "season.unread") == damaged
    tab.store(:local, "season.unread", none)
  }
}

test "random clicks and reloads break nothing, whichever screen they start on" {
  set_time_limit(400s)
  for at, season in [scattered(), first_dawn(), first_morning()] {
    tab = open_season(season, browser: "browser {at}")
    tab.run_random_steps(25)
    expect tab.texts(css("h1")) == ["Moths at First Light"]
    tab.close()
  }
}
