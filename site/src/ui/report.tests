import json
import test_tabs { BrowserTab, becomes_true, css, role, wait }
import ../paint/silhouette
import ../paint/wings
import ../rules/season { Season }
import ../testing/pixels { color_in }
import ../testing/playing { click_street, open_season }
import ../testing/seasons { dawn_of }
import ../testing/street_1
import ../testing/street_3

with test_tabs

fn verdict(tab: BrowserTab) -> Text { tab.texts(css(".verdict")).join("") }

test "every discovery shows its own cues, and they add up to its suspicion" {
  set_time_limit(120s)
  season = street_1.dawn()
  (tab, dawn) = (open_season(season), dawn_of(season))
  for at, visit in dawn.visits {
    :chased(index) = visit.outcome else continue
    (name, seen) = (dawn.perches[index].moth.name, visit.sighting)
    tab.click("{name}, chased away")

    // The bird has no pattern in mind until after its first find.
    cues = [seen.outline, seen.contrast, seen.texture, seen.likeness][..if at == 0 { 3 } else { 4 }]
    expect tab.texts(css(".points")) == cues.map(points => "{points}") + ["{cues.sum()}"]
    reasons = ["its outline", "its color", "breaking the grain", "looking familiar"]
    strongest = cues.find(cues.max() else 0) else 0
    expect verdict(tab) == "{name} was chased away, mostly for {reasons[strongest]}."
    expect cues.sum() >= 48 and tab.is_visible("It pecks at 48")
  }
}

test "the close-up traces the moth's own edge, and shows its own color" {
  set_time_limit(120s)
  season = street_1.dawn()
  (tab, dawn) = (open_season(season), dawn_of(season))
  first = dawn.visits[0]
  :chased(index) = first.outcome else panic("the first peck finds a moth")
  pose = first.sighting.pose

  tab.click("Outline: {first.sighting.outline}")
  (edge_x, edge_y) = pose.locate(silhouette.Offset { across: 17.5, along: -12.5 })
  expect color_in(tab, ".cue-drawing", edge_x - F64(pose.x), edge_y - F64(pose.y), zoom: 4).r > 200
  expect color_in(tab, ".cue-drawing", 0.0, 0.0, zoom: 4).a == 0

  tab.click("Contrast: {first.sighting.contrast}")
  swatch = color_in(tab, ".cue-drawing", 0.0, 0.0, zoom: 4)
  ground = wings.ground_color(dawn.perches[index].moth.looks())
  expect swatch.a == 255
    and (F64(swatch.r) - ground.red).abs() < 30.0
    and (F64(swatch.b) - ground.blue).abs() < 30.0
}

test "a click on the street picks a moth, and a lucky one is told from a well-hidden one" {
  set_time_limit(120s)
  season = street_1.dawn()
  (tab, returned) = (open_season(season), dawn_of(season).fates().returned)
  click_street(tab, returned[0].spot.x, returned[0].spot.y)
  expect verdict(tab) == "Ash went unnoticed." and tab.texts(css(".total .points")) == ["40"]
  click_street(tab, returned[4].spot.x, returned[4].spot.y)
  expect verdict(tab) == "Footman was lucky. It shows, but the bird never came."
  expect tab.texts(css(".total .points")) == ["48"]
}

test "the report keeps the outcome back until the bird pecks, and then the bird has learned it" {
  set_time_limit(120s)
  tab = open_season(street_1.dawn())
  tab.click("Watch again")
  wait(1.2s)
  expect verdict(tab) == "Something has caught its eye…"
    and tab.is_visible("The bird knows no pattern yet.")
  wait(700ms)
  expect verdict(tab).contains("was chased away")
    and tab.is_visible("The bird is watching for this pattern.")
}

test "a twin that the bird had no peck left for is shown its points for a known pattern" {
  set_time_limit(120s)

  // Every moth is given the genes of Ash, who scores 40 when it looks like no other.
  moths = dawn_of(street_1.dawn()).perches.map(perch => json.encode(perch.moth.genes))
  var saved = json.encode(street_1.scattered())
  for other in moths { saved = saved.replace(other, moths[0]) }
  var twins = json.decode<Season>(saved)
  twins.put_out_lamps()

  tab = open_season(twins)
  tab.click("Ash, returned")
  expect verdict(tab) == "Ash was lucky. It shows, but the bird never came."
  expect tab.is_visible("Known pattern: 24") and tab.texts(css(".total .points")) == ["64"]
  tab.click("Known pattern: 24")
  expect tab.is_visible(role(:img, "The bird's last find"))
}

test "the report tells of each peck and stare in turn, and afterward of the moth that's picked" {
  set_time_limit(120s)
  tab = open_season(street_3.small_dusk_on(street_3.mixed_spots))
  tab.click("Put out the lamps")
  expect becomes_true(3s, () => tab.is_visible("The bird is here"))
  var told = List<Text>()
  while tab.is_visible("The bird is here") {
    for words in tab.texts(css(".verdict")) {
      if words != "Something has caught its eye…" and words != told.last() { told.push(words) }
    }

    wait(200ms)
  }

  expect told == [
    "Rustic was chased away, mostly for its outline.",
    "Quaker was chased away, mostly for its outline.",
    "The bird stared right at Pug, and let it be.",
    "The bird stared at this, and let it be.",
  ]

  tab.click("Pug, returned")
  expect verdict(tab) == told[2] and tab.texts(css(".total .points")) == ["43"]
  tab.click("Olive, returned")
  expect verdict(tab) == "Olive went unnoticed." and tab.texts(css(".total .points")) == ["30"]
}
