import json
import test_tabs { BrowserTab, css }
import ../bird/retina { Retina }
import ../rules/dawn { Dawn }
import ../rules/finding
import ../rules/hunt
import ../rules/layout { Point }
import ../rules/moth { Moth }
import ../rules/roost { Perch }
import ../rules/season { Season }
import ../street/street
import ../testing/playing { open_season, pick_exactly, saved_season }
import ../testing/seasons { chalked, clutches_of, moved_to_night }
import ../testing/street_3

with test_tabs

const three_marks = [(200, 300), (700, 450), (488, 300)]

fn points_on(tab: BrowserTab) -> List<Int> {
  tab.texts(css(".reading summary b")).filter_map(text => text.cut(' ').0.to_int())
}

// What the dawn's report would give each of these moths, alone on night 2.
fn reported(season: Season, moths: [Moth], spot: Point) -> List<Int> {
  wall = street.paint(season.seed, 2)
  moths.filter_map(moth => {
    alone = [Perch { moth, spot }]
    retina = Retina(hunt.scene_of(wall, alone))
    finding.of_moth(Dawn(alone), retina, season.memory, 0)?.sighting.suspicion()
  })
}

test "on a mark each adult has its points without its diet, the threshold in words, and its cues" {
  set_time_limit(180s)
  fed = json.encode(street_3.shed()).replace(`"diet":[]`, `"diet":["ivy","ivy","dock"]`)
  tab = open_season(json.decode<Season>(fed))
  pick_exactly(tab, 200, 300)
  expect points_on(tab) == []
  tab.click("Chalk this spot")
  expect points_on(tab) == [61, 52, 88, 87, 54, 97, 40, 86, 67]
  expect tab.texts(css(".reading summary span"))
    == List.filled_by(9, at => Text(if at == 6 { "under 46" } else { "reaches 46" }))

  tab.click(css("[aria-label='How Lackey would do'] summary"))
  expect tab.texts(css(".reading details[open] dl div"))
    == ["Outline 13", "Contrast 7", "Broken texture 20", "Known pattern 0"]
  expect tab.has_text(css(".notes"), "The real hunt can differ")
}

test "points that just equal the coming dawn's threshold reach it" {
  set_time_limit(180s)
  tab = open_season(chalked(moved_to_night(street_3.shed(), 4), [(200, 300)]))
  tab.click("Try mark 1")
  expect tab.texts(css("[aria-label='How Lackey would do'] summary")) == ["40 points reaches 40"]
}

test "each moth has its best mark wherever it's tried, and points only on a mark" {
  set_time_limit(180s)
  tab = open_season(chalked(street_3.shed(), three_marks))
  for mark, expected in [(87, 86), (30, 45), (45, 33)] {
    tab.click("Try mark {mark + 1}")
    expect (points_on(tab)[3], points_on(tab)[7]) == expected
  }

  pick_exactly(tab, 212, 300)
  expect points_on(tab)[3] == 87
  pick_exactly(tab, 213, 300)
  best = tab.texts(css(".best"))
  expect points_on(tab) == []
  expect [best[3], best[5], best[7]]
    == ["Best: mark 2 (30)", "Best: mark 3 (33)", "Best: mark 3 (33)"]

  // Those are its points on its best mark, and not on the one that's being tried.
  tab.click("Try mark 1")
  expect tab.texts(css(".best")) == best
}

test "a young moth's points are for the looks that it has now, as its parents' are before that" {
  set_time_limit(180s)
  var season = chalked(street_3.shed(), [(200, 300)])
  season.pair(6, 1)
  season.lay_eggs()
  (tab, clutch, spot) = (open_season(season), clutches_of(season)[0], Point { x: 200, y: 300 })
  tab.click("Try mark 1")
  expect points_on(tab) == [40, 52]
  for leaf in ["Ivy", "Dock", "Ivy"] { tab.click("Feed {leaf} to clutch 1") }
  darker = points_on(tab)
  expect darker == reported(season, clutches_of(saved_season(tab))[0].young(), spot)

  tab.click("Take back a leaf from clutch 1")
  tab.click("Feed Willow to clutch 1")
  on_dock = clutch.eggs.map(genes => Moth { name: "Young", genes, diet: [:dock] })
  expect points_on(tab) == reported(season, on_dock, spot) and points_on(tab) != darker
}
