import test_tabs { css, wait }
import ./playing { first_morning, open_season, saved_season, shows_moth, status }

with test_tabs

test "each clutch has its own diet, and the moths that come out are the next night's" {
  set_time_limit(180s)
  var season = first_morning()
  season.pair(0, 1)
  season.pair(2, 8)
  tab = open_season(season)
  tab.click("Lay 8 eggs")
  expect tab.texts(css("h3")) == ["Ash and Brindle", "Carpet and Nutmeg"]
  for leaf in ["Ivy", "Dock", "Ivy"] { tab.click("Feed {leaf} to clutch 2") }
  tab.click("Feed Willow to clutch 1")
  expect tab.texts(css(".diet"))
    == ["Fed on willow. 2 leaves to go.", "Raised on ivy (2) and dock."]
  expect tab.texts(css(".brood li")) == ["Sallow", "Tussock", "Umber", "Vestal"]
  :nursery(clutches) = saved_season(tab).phase else panic("the eggs have been laid")
  (egg, mother) = (clutches[1].eggs[0], clutches[0].mother.moth.genes)
  wait(2s)
  expect shows_moth(tab, ".brood li:first-child canvas", Genes {
    ..egg,
    shade: genes.shifted(egg.shade, -2),
    hue: genes.shifted(egg.hue, 1),
  })

  expect shows_moth(tab, ".parents canvas:first-child", Genes { ..mother, shade: mother.shade + 1 })
  expect tab.is_disabled("Take them to the street")

  tab.click("Give the rest clover")
  expect tab.texts(css(".diet"))
    == ["Raised on willow and clover (2).", "Raised on ivy (2) and dock."]
  came_out = tab.texts(css(".brood li"))
  tab.click("Take them to the street")
  expect tab.texts(css(".tray li")) == came_out and saved_season(tab).night == 2
  expect status(tab) == "Find a wall that looks like Olive. 8 to go."
  expect tab.has_text(
    css(".bird-card"),
    "this pattern. At dawn it has 6 pecks, and uses one when its suspicion reaches 46.",
  )
}
