import json
import test_tabs { BrowserTab, TestColor, css, wait }
import ../paint/color { Color }
import ../rules/genes { Genes }
import ../rules/season { Season }
import ../street/street { Street }
import ./playing {
  click_street, clutches_of, color_in, moved_to_night, open_season, pick_exactly, saved_season,
  shows_moth, third_street_eggs, third_street_shed,
}

with test_tabs

const too_far =
  "A moth can't settle there. Try nearer the middle of the wall, the trunk or the posters."

const no_paper = "There's no paper there. A moth needs a foot on a poster."

fn advice_on(tab: BrowserTab) -> Text { tab.texts(css(".trying [role=status]")).join("") }

fn is_alike(found: TestColor, color: Color) -> Bool {
  (F64(found.r) - color.red).abs() <= 1.0 and (F64(found.b) - color.blue).abs() <= 1.0
}

// Whether a portrait has this moth in its middle, and that night's street round this spot beside
// it.
fn is_pictured(tab: BrowserTab, canvas: Str, looks: Genes, night: Int, x: Int, y: Int) -> Bool {
  shows_moth(tab, canvas, looks) and [(-30, -30), (30, -24), (24, 30)].all(((across, down)) => {
    found = color_in(tab, canvas, 136.0, F64(2 * across), F64(2 * down))
    is_alike(found, Street(3, night).color_at(F64(x + across), F64(y + down)))
  })
}

test "a pick pictures every adult on that spot, without its diet's tint, and saves nothing" {
  set_time_limit(180s)
  fed = json.encode(third_street_shed()).replace(`"diet":[]`, `"diet":["ivy","ivy","dock"]`)
  season = json.decode<Season>(fed)
  :pairing(shed) = season.phase else panic("it's morning")
  tab = open_season(season)
  pick_exactly(tab, 200, 300)
  expect advice_on(tab) == "Trying a spot on the brick." and shed.adults.size == 9
  for adult in shed.adults {
    expect is_pictured(tab, "[aria-label={adult.moth.name}] canvas", adult.moth.genes, 2, 200, 300)
  }

  expect saved_season(tab) == season
}

test "the nursery pictures grown young there with their tint, and hungry ones' parents too" {
  set_time_limit(180s)
  var season = third_street_eggs()
  for _ in 0..3 { season.feed(0, :ivy) }
  (tab, clutches) = (open_season(season), clutches_of(season))
  pick_exactly(tab, 700, 450)
  wait(2s)
  for at, egg in clutches[0].eggs {
    darker = Genes { ..egg, shade: genes.shifted(egg.shade, -3) }
    expect is_pictured(tab, ".brood li:nth-child({at + 1}) canvas", darker, 2, 700, 450)
  }

  magpie = ".clutch:nth-child(3) .parents canvas:first-child"
  expect is_pictured(tab, magpie, clutches[2].mother.moth.genes, 2, 700, 450)
}

test "a click or a tap picks with dusk's near misses and refusals, and a double one doesn't zoom" {
  set_time_limit(180s)
  tab = open_season(third_street_shed())
  click_street(tab, 391, 300)
  expect advice_on(tab) == too_far
  pick_exactly(tab, 410, 300)
  :pairing(shed) = saved_season(tab).phase else panic("it's morning")
  expect is_pictured(tab, "[aria-label=Magpie] canvas", shed.adults[7].moth.genes, 2, 432, 300)
  click_street(tab, 700, 450)
  expect advice_on(tab) == "Trying a spot on the posters."
  for _ in 0..2 { tab.tap(css(".overlay")) }
  expect advice_on(tab) == "Trying a spot on the bark."
  expect tab.bounding_box(css(".overlay")) == tab.bounding_box(css(".stage"))
}

test "the street has the coming night's posters, whether they're new or have peeled" {
  set_time_limit(180s)
  expect Street(3, 3).is_bare_at(Point { x: 730, y: 335 })
  pasted = open_season(moved_to_night(third_street_shed(), 3))
  pick_exactly(pasted, 730, 335)
  expect advice_on(pasted) == "Trying a spot on the posters."
  for (x, y) in [(730, 335), (678, 250)] {
    found = color_in(pasted, ".scene", 960.0, F64(x - 480), F64(y - 300))
    expect is_alike(found, Street(3, 4).color_at(F64(x), F64(y)))
      and not is_alike(found, Street(3, 3).color_at(F64(x), F64(y)))
  }

  expect not Street(3, 7).is_bare_at(Point { x: 637, y: 334 })
  peeled = open_season(moved_to_night(third_street_shed(), 7), browser: "later")
  pick_exactly(peeled, 637, 334)
  expect advice_on(peeled) == no_paper
}
