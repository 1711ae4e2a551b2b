import test_tabs { css, open_tab }
import ../rules/season { Season }
import ../testing/playing { click_street, open_season, saved_season, status }
import ../testing/street_1

with test_tabs

test "How to play opens at its top, and tells of the chalk, the eight eggs, the eye and Undo" {
  set_time_limit(120s)
  tab = open_tab("/")
  tab.resize(390, 800)
  tab.click("How to play")
  expect tab.bounding_box(css("#sheet-title")).y > 0.0
  for words in [
    "chalk six spots a day",
    "eight eggs",
    "Keep four young for each pair",
    "An eye marks",
    "Undo takes back your last move",
  ] {
    expect tab.has_text(css(".help"), words)
  }
}

test "leaving a street in the middle of a season asks first" {
  set_time_limit(120s)
  season = street_1.shed()
  tab = open_season(season)
  tab.click("New street")
  tab.click("Stay")
  expect saved_season(tab) == season
  tab.click("New street")
  tab.click("Leave")
  expect saved_season(tab).seed != 1 and status(tab) == "Find a wall that looks like Ash. 12 to go."
}

test "spots that were chosen on the first night aren't thrown away without asking" {
  set_time_limit(120s)
  tab = open_tab("/")
  click_street(tab, 200, 300)
  tab.click("New street")
  expect tab.is_visible("Leave this street?")
  tab.click("Stay")
  expect tab.is_visible("Ash, on the brick")
}

test "New street asks first at every stage, unless the season is untouched or over" {
  set_time_limit(300s)
  stages = [
    Season(1),
    street_1.scattered(),
    street_1.dawn(),
    street_1.shed(),
    street_1.eggs(),
    street_1.second_dusk(),
    street_1.ended(),
  ]
  for at, season in stages {
    tab = open_season(season, browser: "browser {at}")
    tab.click("New street")
    has_play_to_lose = 0 < at < stages.size - 1
    expect tab.is_visible("Leave this street?") == has_play_to_lose
    expect (saved_season(tab).seed == 1) == has_play_to_lose
    tab.close()
  }
}
