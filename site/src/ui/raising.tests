import json
import test_tabs { BrowserTab, css, wait }
import ../rules/hunt
import ../rules/season { Season }
import ../testing/pixels { shows_moth }
import ../testing/playing { open_save, open_season, saved_season, status }
import ../testing/seasons { clutches_of, dawn_of, roost_of }
import ../testing/street_1
import ../testing/street_3

with test_tabs

fn quota_on(tab: BrowserTab) -> Text { tab.texts(css(".quota")).join("") }

// The numbers of the young that show as kept.
fn kept_in(tab: BrowserTab, clutch: Int) -> List<Text> {
  tab.texts(css(".clutch:nth-child({clutch}) .young[aria-pressed=true]")).map(text => text[..1])
}

test "each clutch has its own diet, and the moths that come out are the next night's" {
  set_time_limit(180s)
  var season = street_1.shed()
  season.pair(0, 1)
  season.pair(2, 8)
  tab = open_season(season)
  tab.click("Lay 16 eggs")
  expect tab.texts(css("h3")) == ["Ash and Brindle", "Carpet and Nutmeg"]
  for leaf in ["Ivy", "Dock", "Ivy"] { tab.click("Feed {leaf} to clutch 2") }
  tab.click("Feed Willow to clutch 1")
  expect tab.texts(css(".diet"))
    == ["Fed on willow. 2 leaves to go.", "Raised on ivy (2) and dock."]
  expect tab.texts(css(".brood li")) == [
    "1 · kept", "2 · kept", "3 · kept", "4 · kept", "5 · not kept", "6 · not kept", "7 · not kept",
    "8 · not kept",
  ]
  clutches = clutches_of(saved_season(tab))
  (egg, mother) = (clutches[1].eggs[0], clutches[0].mother.moth.genes)
  wait(2s)
  expect shows_moth(tab, ".brood li:first-child canvas", Genes {
    ..egg,
    shade: genes.shifted(egg.shade, -2),
    hue: genes.shifted(egg.hue, 1),
  })

  expect shows_moth(tab, ".parents > :first-child canvas", Genes {
    ..mother,
    shade: mother.shade + 1,
  })

  expect tab.is_disabled("Take them to the street")

  tab.click("Give the rest clover")
  expect tab.texts(css(".diet"))
    == ["Raised on willow and clover (2).", "Raised on ivy (2) and dock."]
  tab.click("Take them to the street")
  expect tab.texts(css(".tray li"))
    == ["Olive", "Pug", "Quaker", "Rustic", "Sallow", "Tussock", "Umber", "Vestal"]
  expect saved_season(tab).night == 2
  expect status(tab) == "Find a wall that looks like Olive. 8 to go."
  expect tab.has_text(
    css(".bird-card"),
    "this pattern. At dawn it has 6 pecks, and uses one when its suspicion reaches 46.",
  )
}

test "twelve young are kept from any of three clutches, and only those go out" {
  set_time_limit(300s)
  tab = open_season(street_3.shed())
  for name in ["Footman", "Heath", "Lackey", "Brindle", "Magpie", "Nutmeg"] { tab.click(name) }
  tab.click("Lay 24 eggs")
  expect tab.count(css(".young")) == 0
  tab.click("Give the rest clover")
  expect quota_on(tab) == "12 of 12 kept." and tab.is_enabled("Take them to the street")
  for egg in 5..=8 { tab.click("Keep egg {egg} of clutch 1") }
  expect quota_on(tab) == "16 of 12 kept. Keep 4 fewer."
  expect tab.is_disabled("Take them to the street")
  for egg in 1..=4 { tab.click("Keep egg {egg} of clutch 3") }
  tab.reload()
  expect [1, 2, 3].map(clutch => kept_in(tab, clutch).join("")) == ["12345678", "1234", ""]

  clutches = clutches_of(saved_season(tab))
  tab.click("Take them to the street")
  expect tab.texts(css(".tray li")).join(" ")
    == "Olive Pug Quaker Rustic Sallow Tussock Umber Vestal Wainscot Yarrow Alder Bramble"
  expect roost_of(saved_season(tab)).moths().map(moth => moth.genes)
    == clutches[0].eggs + clutches[1].eggs[..4]

  for button in ["Scatter the rest", "Put out the lamps"] { tab.click(button) }
  wait(2s)
  tab.click("Skip to the end")
  tab.click("Journal")
  expect tab.texts(css("tbody td"))[4..6] == ["2", "12"]
}

test "with one pair, eight hatch and four go out, with the looks that were shown" {
  set_time_limit(180s)
  var season = street_1.eggs()
  season.feed_the_rest(:willow)
  tab = open_season(season)
  expect tab.count(css(".young")) == 8 and quota_on(tab) == "4 of 4 kept."
  for egg in [1, 3] { tab.click("Keep egg {egg} of clutch 1") }
  expect quota_on(tab) == "2 of 4 kept. Keep 2 more." and tab.is_disabled("Take them to the street")
  for egg in [8, 6] { tab.click("Keep egg {egg} of clutch 1") }
  wait(2s)
  eggs = clutches_of(season)[0].eggs
  shown = [2, 4, 6, 8].map(egg => {
    looks = Genes { ..eggs[egg - 1], shade: genes.shifted(eggs[egg - 1].shade, 3) }
    expect shows_moth(tab, ".brood li:nth-child({egg}) canvas", looks)
    looks
  })

  tab.click("Take them to the street")
  expect roost_of(saved_season(tab)).moths().map(moth => moth.looks()) == shown
}

test "leaves can be taken back one at a time, and the eggs and the choices stay as they were" {
  set_time_limit(180s)
  (tab, take_back) = (open_season(street_1.eggs()), "Take back a leaf from clutch 1")
  eggs = clutches_of(saved_season(tab))[0].eggs
  expect tab.is_disabled(take_back)
  for leaf in ["Ivy", "Dock", "Ivy"] { tab.click("Feed {leaf} to clutch 1") }
  expect tab.texts(css(".diet")) == ["Raised on ivy (2) and dock."]
  for egg in [8, 1] { tab.click("Keep egg {egg} of clutch 1") }
  tab.click(take_back)
  expect tab.texts(css(".diet")) == ["Fed on ivy and dock. 1 leaf to go."]
  expect tab.count(css(".young")) == 0 and tab.is_disabled("Take them to the street")

  tab.click("Feed Willow to clutch 1")
  wait(2s)
  expect kept_in(tab, 1) == ["2", "3", "4", "8"] and tab.is_enabled("Take them to the street")
  for at, egg in eggs {
    rustier = Genes { ..egg, hue: genes.shifted(egg.hue, 1) }
    expect shows_moth(tab, ".brood li:nth-child({at + 1}) canvas", rustier)
  }

  for _ in 0..3 { tab.click(take_back) }
  expect tab.texts(css(".diet")) == ["3 leaves to go."] and tab.is_disabled(take_back)
  expect clutches_of(saved_season(tab))[0].eggs == eggs
}

test "a twig is named for how far its caterpillars have grown" {
  set_time_limit(120s)
  (tab, twig) = (open_season(street_3.eggs()), css(".clutch:first-child .twig"))
  expect tab.name_of(twig) == "8 tiny caterpillars"
  for name in ["8 growing caterpillars", "8 plump caterpillars", "8 cocoons"] {
    tab.click("Feed Clover to clutch 1")
    expect tab.name_of(twig) == name
  }

  tab.click("Take back a leaf from clutch 1")
  expect tab.name_of(twig) == "8 plump caterpillars"
}

test "young that look like the bird's last find get an eye, by the looks that their diet gave them" {
  set_time_limit(180s)
  dawn = dawn_of(street_1.dawn())
  :chased(last) = dawn.visits[4].outcome else panic("the fifth peck finds a moth")
  twin = dawn.perches[last].moth.genes

  // Ash and Brindle are its twins but for their shades. Willow makes up Ash's, and not Brindle's.
  var saved = json.encode(street_1.shed())
  for parent, shade in [twin.shade - 3, twin.shade + 3] {
    own = dawn.perches[parent].moth.genes
    saved = saved.replace(json.encode(own), json.encode(Genes { ..twin, shade }))
  }

  var season = json.decode<Season>(saved)
  season.pair(0, 1)
  season.lay_eggs()
  season.feed_the_rest(:willow)
  known = season.memory else panic("the bird found a moth")
  young = clutches_of(season)[0].young()
  expected = young.map(moth => hunt.looks_familiar(known, moth.looks()))
  expect expected.has(true) and expected.has(false)
  expect expected != young.map(moth => hunt.looks_familiar(known, moth.genes))

  tab = open_season(season)
  expect List.filled_by(8, at => tab.count(css(".brood li:nth-child({at + 1}) .familiar")) == 1)
    == expected
}

// It's from when a pair laid four eggs. The bird's memory has been cut out, to keep it short.
const older_save: [u8] = embed "nursery_of_four.json"

test "an older save keeps its clutches of four, which go out as they would have" {
  set_time_limit(180s)
  tab = open_save(older_save.utf8_lossy())
  tab.click("Give the rest clover")
  expect tab.is_visible("6 marks left")
  expect tab.count(css(".young")) == 12 and quota_on(tab) == "12 of 12 kept."
  tab.click("Take them to the street")
  moths = roost_of(saved_season(tab)).moths()
  expect moths.map(moth => "{moth.name} {moth.genes.shade} {moth.diet[0].name}") == [
    "Olive 15 ivy", "Pug 14 ivy", "Quaker 14 ivy", "Rustic 17 ivy", "Sallow 6 dock",
    "Tussock 9 dock", "Umber 6 dock", "Vestal 9 dock", "Wainscot 11 clover", "Yarrow 14 clover",
    "Alder 14 clover", "Bramble 10 clover",
  ]
}
