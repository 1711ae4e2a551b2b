// The running totals, and the best score.
import test_tabs { css, wait }
import ../testing/playing { open_season, totals }
import ../testing/street_1

with test_tabs

test "the totals and the journal don't give away a hunt that's still being shown" {
  set_time_limit(120s)
  tab = open_season(street_1.scattered())
  tab.click("Put out the lamps")
  wait(2s)
  expect totals(tab) == ["0", "0"]
  tab.click("Skip to the end")
  expect totals(tab) == ["7", "5"]
  tab.click("Journal")
  expect tab.texts(css("tbody td")) == ["1", "12", "7", "5"]
}

test "a worse season leaves the best score alone" {
  set_time_limit(120s)
  tab = open_season(street_1.last_dawn())
  tab.store(:local, "best", "60")
  tab.click("End the season")
  expect tab.texts(css(".stats dd")) == ["49", "19", "60"]
}

test "the last dawn leads to the score, which is kept as the best" {
  set_time_limit(120s)
  tab = open_season(street_1.last_dawn())
  tab.click("End the season")
  expect tab.texts(css("h2")) == ["A promising moth keeper"]
  expect tab.is_visible("Your family lasted all 8 nights, and 7 moths came home from the last.")
  expect tab.texts(css(".stats dd")) == ["49", "19", "49"]
  expect tab.texts(css("tbody td"))[24..] == ["7", "8", "6", "2", "8", "12", "7", "5"]
  expect tab.texts(css(".lineage li")) == ["Night 8: Ash"]
  tab.click("Try another street")
  expect totals(tab) == ["0", "0"] and tab.stored(:local, "best") == "49"
}

test "a score isn't lost by going to a new street straight from the last dawn" {
  set_time_limit(120s)
  tab = open_season(street_1.last_dawn())
  tab.click("New street")
  tab.click("Leave")
  expect tab.stored(:local, "best") == "49"
}

test "a season counts toward the best just when its score is final, however it's left" {
  set_time_limit(300s)
  ways_out: List<List<Text>> = [
    ["End the season"],
    ["New street", "Leave"],
    ["Watch again", "New street", "Leave"],
  ]
  for (season, score) in [(street_1.last_dawn(), "49"), (street_1.fatal_dawn(), "7")] {
    for at, clicks in ways_out {
      tab = open_season(season, browser: "score {score}, way {at}")
      for target in clicks { tab.click(target) }
      expect tab.stored(:local, "best") == score
      tab.close()
    }
  }

  unfinished = open_season(street_1.dawn())
  for target in ways_out[1] { unfinished.click(target) }
  expect unfinished.stored(:local, "best") is none
}
