import json
import test_tabs { BrowserTab, css, open_tab, wait }
import ../rules/genes { Genes }
import ../rules/season { Season }
import ../street/street { Street }
import ../testing/pixels { color_in, color_on_street, is_color, shows_moth }
import ../testing/playing {
  click_street, drawn_marks, no_paper, open_season, pick_exactly, saved_season, too_far,
}
import ../testing/seasons { chalked, clutches_of, moved_to_night, shed_of }
import ../testing/street_3

with test_tabs

fn advice_on(tab: BrowserTab) -> Text { tab.texts(css(".trying [role=status]")).join("") }

fn marks_left(tab: BrowserTab) -> Text { tab.texts(css(".marks-left")).join("") }

fn chalk_at(tab: BrowserTab, x: Int, y: Int) {
  pick_exactly(tab, x, y)
  tab.click("Chalk this spot")
}

// Whether a portrait has this moth in its middle, and that night's street round this spot beside
// it.
fn is_pictured(tab: BrowserTab, canvas: Str, looks: Genes, night: Int, x: Int, y: Int) -> Bool {
  shows_moth(tab, canvas, looks) and [(-30, -30), (30, -24), (24, 30)].all(((across, down)) => {
    found = color_in(tab, canvas, F64(2 * across), F64(2 * down))
    is_color(found, Street(3, night).color_at(F64(x + across), F64(y + down)))
  })
}

test "a pick pictures every adult on that spot, without its diet's tint, and saves nothing" {
  set_time_limit(180s)
  fed = json.encode(street_3.shed()).replace(`"diet":[]`, `"diet":["ivy","ivy","dock"]`)
  season = json.decode<Season>(fed)
  (tab, shed) = (open_season(season), shed_of(season))
  pick_exactly(tab, 200, 300)
  expect tab.count(css(".reading")) == 0
  expect advice_on(tab) == "Trying a spot on the brick." and shed.adults.size == 9
  for adult in shed.adults {
    expect is_pictured(tab, "[aria-label={adult.moth.name}] canvas", adult.moth.genes, 2, 200, 300)
  }

  expect saved_season(tab) == season
}

test "the nursery pictures grown young there with their tint, and hungry ones' parents too" {
  set_time_limit(180s)
  var season = street_3.eggs()
  for _ in 0..3 { season.feed(0, :ivy) }
  (tab, clutches) = (open_season(season), clutches_of(season))
  pick_exactly(tab, 700, 450)
  wait(2s)
  for at, egg in clutches[0].eggs {
    darker = Genes { ..egg, shade: genes.shifted(egg.shade, -3) }
    expect is_pictured(tab, ".brood li:nth-child({at + 1}) canvas", darker, 2, 700, 450)
  }

  magpie = ".clutch:nth-child(3) .parents > :first-child canvas"
  expect is_pictured(tab, magpie, clutches[2].mother.moth.genes, 2, 700, 450)
}

test "a click or a tap picks with dusk's near misses and refusals, and a double one doesn't zoom" {
  set_time_limit(180s)
  tab = open_season(street_3.shed())
  click_street(tab, 391, 300)
  expect advice_on(tab) == too_far
  pick_exactly(tab, 410, 300)
  shed = shed_of(saved_season(tab))
  expect is_pictured(tab, "[aria-label=Magpie] canvas", shed.adults[7].moth.genes, 2, 432, 300)
  click_street(tab, 700, 450)
  expect advice_on(tab) == "Trying a spot on the posters."
  for _ in 0..2 { tab.tap(css(".overlay")) }
  expect advice_on(tab) == "Trying a spot on the bark."
  expect tab.bounding_box(css(".overlay")) == tab.bounding_box(css(".stage"))
}

test "the street has the coming night's posters, whether they're new or have peeled" {
  set_time_limit(180s)
  expect Street(3, 3).is_bare_at(Point { x: 730, y: 335 })
  pasted = open_season(moved_to_night(street_3.shed(), 3))
  pick_exactly(pasted, 730, 335)
  expect advice_on(pasted) == "Trying a spot on the posters."
  for (x, y) in [(730, 335), (678, 250)] {
    found = color_on_street(pasted, ".scene", x, y)
    expect is_color(found, Street(3, 4).color_at(F64(x), F64(y)))
      and not is_color(found, Street(3, 3).color_at(F64(x), F64(y)))
  }

  pasted.click("Chalk this spot")
  expect drawn_marks(pasted) == [(730, 335)]

  expect not Street(3, 7).is_bare_at(Point { x: 637, y: 334 })
  peeled = open_season(moved_to_night(street_3.shed(), 7), browser: "later")
  pick_exactly(peeled, 637, 334)
  expect advice_on(peeled) == no_paper and peeled.is_disabled("Chalk this spot")
}

test "the shed and the nursery tell of a poster that's about to be pasted over, and of no other" {
  set_time_limit(180s)
  (shed, nursery) = (street_3.shed(), street_3.eggs())
  tab = open_season(shed)
  for night in 1..=7 {
    expected: List<Text> = match night {
      3 => ["The top left poster will be pasted over tonight."]
      6 => ["The bottom right poster will be pasted over tonight."]
      else => []
    }

    for (season, heading) in [(shed, "Pair the adults"), (nursery, "Raise the caterpillars")] {
      tab.store(:local, "season", json.encode(moved_to_night(season, night)))
      expect tab.texts(css(".nights, h2")) == ["Night {night} of 8", heading]
      expect tab.texts(css(".forecast")) == expected
    }
  }
}

test "marks are numbered, draw nearby picks to them and can't be chalked again" {
  set_time_limit(180s)
  tab = open_season(street_3.shed())
  expect marks_left(tab) == "6 marks left" and tab.is_disabled("Chalk this spot")
  chalk_at(tab, 200, 300)
  expect marks_left(tab) == "5 marks left"
  for (x, y) in [(700, 450), (488, 300)] { chalk_at(tab, x, y) }
  expect drawn_marks(tab) == [(200, 300), (700, 450), (488, 300)]
  expect tab.texts(css(".mark")) == ["1", "2", "3"]

  pick_exactly(tab, 212, 300)
  expect advice_on(tab).starts_with("Mark 1, on the brick.") and tab.is_disabled("Chalk this spot")
  pick_exactly(tab, 213, 300)
  expect tab.is_enabled("Chalk this spot")
  pick_exactly(tab, 391, 300)
  expect advice_on(tab) == too_far and tab.is_disabled("Chalk this spot")
  tab.click("Try mark 2")
  expect advice_on(tab).starts_with("Mark 2, on the posters.") and marks_left(tab) == "3 marks left"
}

test "shed and nursery share six marks, a reload gives no more, and the next day has six again" {
  set_time_limit(300s)
  tab = open_season(chalked(street_3.shed(), [(100, 200), (200, 200), (300, 200)]))
  chalk_at(tab, 488, 300)
  for name in ["Footman", "Heath", "Lackey", "Brindle", "Magpie", "Nutmeg"] { tab.click(name) }
  tab.click("Lay 24 eggs")
  expect clutches_of(saved_season(tab)) == clutches_of(street_3.eggs())
  expect advice_on(tab).starts_with("Mark 4,") and marks_left(tab) == "2 marks left"
  for y in [330, 360] { chalk_at(tab, 488, y) }
  tab.reload()
  pick_exactly(tab, 488, 390)
  expect marks_left(tab) == "0 marks left" and tab.is_disabled("Chalk this spot")
  lackey = clutches_of(saved_season(tab))[1].mother.moth.genes
  expect is_pictured(
    tab,
    ".clutch:nth-child(2) .parents > :first-child canvas",
    lackey,
    2,
    488,
    390,
  )

  for button in [
    "Give the rest clover",
    "Take them to the street",
    "Scatter the rest",
    "Put out the lamps",
  ] {
    tab.click(button)
  }

  wait(2s)
  tab.click("Skip to the end")
  wait(600ms)
  tab.click("Back to the shed")
  expect drawn_marks(tab) == []
    and marks_left(tab) == "6 marks left"
    and advice_on(tab) == invitation
}

test "two tabs can't both spend the last mark, whether or not one hears of the other's" {
  set_time_limit(180s)
  five = chalked(street_3.shed(), List.filled_by(5, at => (100 + 50 * at, 200)))
  (first, second) = (open_season(five), open_tab("/"))
  pick_exactly(second, 488, 360)
  chalk_at(first, 488, 300)
  six = saved_season(first)
  expect marks_left(second) == "0 marks left" and second.is_disabled("Chalk this spot")

  asleep = open_season(five, browser: "another")
  pick_exactly(asleep, 488, 360)
  asleep.store(:local, "season", json.encode(six), is_heard: false)
  asleep.click("Chalk this spot")
  expect saved_season(asleep) == six and marks_left(asleep) == "0 marks left"
}
