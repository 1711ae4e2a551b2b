import json
import test_tabs { css, wait }
import ../rules/season { Entry, Season }
import ../testing/playing { open_season, status }
import ../testing/street_1
import ../testing/street_3

with test_tabs

test "a family that's all chased away ends its season early, and only those that came home show" {
  set_time_limit(120s)
  tab = open_season(street_3.small_dusk_on([(200, 200), (200, 300), (200, 400), (300, 300)]))
  tab.click("Put out the lamps")
  wait(2s)
  tab.click("Skip to the end")
  expect status(tab) == "0 returned, and 4 chased away."
  wait(600ms)
  tab.click("End the season")
  expect tab.texts(css("h2")) == ["A friend to birds"]
  expect status(tab) == "No moth came home on night 2, and that's the end of the family."
  expect tab.texts(css(".stats div")) == ["Returned 7", "Chased away 9", "Your best 7"]
  expect tab.texts(css(".lineage li")) == ["Night 1: Ash"]
}

// Seven came home from the last dawn, and the rest are shared among the seven nights before it.
fn save_with_score(ended: Season, score: Int) -> Text {
  earlier = List.filled_by(7, at => {
    returned = (score - 7 + at) / 7
    Entry { released: 12, returned, chased: 12 - returned, example: none }
  })

  json.encode(ended).replace(json.encode(ended.journal), json.encode(earlier + ended.journal[7..]))
}

test "the heading goes by how many returned in all" {
  set_time_limit(120s)
  ended = street_1.ended()
  tab = open_season(ended)
  for (score, heading) in [
    (34, "A friend to birds"),
    (35, "A promising moth keeper"),
    (49, "A promising moth keeper"),
    (50, "A dealer in disguises"),
    (64, "A dealer in disguises"),
    (65, "A master of the wall"),
    (79, "A master of the wall"),
    (80, "Moths? What moths?"),
  ] {
    tab.store(:local, "season", save_with_score(ended, score))
    expect tab.texts(css("h2, .stats div:first-child dd")) == [heading, "{score}"]
  }
}
