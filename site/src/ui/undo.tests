import json
import test_tabs { BrowserTab, css, open_tab, wait }
import ../rules/layout { Point }
import ../rules/season { Season }
import ../testing/moves { every_move }
import ../testing/playing {
  click_street, drawn_marks, is_at, open_season, pick_exactly, saved_season, status, too_far,
}
import ../testing/seasons { roost_of }
import ../testing/street_1
import ../testing/street_3

with test_tabs

test "Undo takes back just the last moth that was settled, and that's saved" {
  set_time_limit(120s)
  tab = open_season(Season(3))
  expect tab.is_disabled("Undo")
  click_street(tab, 200, 300)
  click_street(tab, 488, 300)
  tab.click("Undo")
  for _ in 0..2 {
    expect tab.is_visible("Brindle, waiting") and is_at(tab, 0, 200, 300)
    expect status(tab) == "Find a wall that looks like Brindle. 11 to go."
    expect tab.is_disabled("Undo")
    tab.reload()
  }
}

test "picking a moth up and a refused pick leave the last move to be taken back" {
  set_time_limit(120s)
  tab = open_season(Season(3))
  click_street(tab, 200, 300)
  tab.click("Ash, on the brick")
  click_street(tab, 700, 450)
  expect is_at(tab, 0, 700, 450)
  tab.click("Brindle, waiting")
  click_street(tab, 391, 300)
  expect status(tab) == too_far
  tab.click("Undo")
  expect is_at(tab, 0, 200, 300) and status(tab) == "Find a wall that looks like Brindle. 11 to go."
}

test "so does putting a moth back down where it was, and Undo lets go of one that's in hand" {
  set_time_limit(120s)
  tab = open_season(Season(3))
  pick_exactly(tab, 200, 300)
  tab.click("Ash, on the brick")
  pick_exactly(tab, 200, 300)
  tab.click("Carpet, waiting")
  tab.click("Undo")
  expect saved_season(tab) == Season(3)
  expect status(tab) == "Find a wall that looks like Ash. 12 to go."
}

test "a scattering is one move, comes out the same again, and is final after a reload or new street" {
  set_time_limit(180s)
  ways_on: List<List<Text>> = [[], ["New street", "Leave"]]
  for at, clicks in ways_on {
    tab = open_season(Season(3), browser: "browser {at}")
    click_street(tab, 200, 300)
    tab.click("Scatter the rest")
    spread = saved_season(tab)
    tab.click("Undo")
    expect is_at(tab, 0, 200, 300) and roost_of(saved_season(tab)).waiting_count() == 11
    tab.click("Scatter the rest")
    expect saved_season(tab) == spread and tab.is_enabled("Undo")
    if clicks.is_empty() { tab.reload() }
    for target in clicks { tab.click(target) }
    expect tab.is_disabled("Undo") and (saved_season(tab) == spread) == clicks.is_empty()
    expect tab.is_disabled("Scatter the rest") == clicks.is_empty()
    tab.close()
  }
}

test "the very first move of a first visit can be taken back, on the same street" {
  set_time_limit(120s)
  tab = open_tab("/")
  tab.click("Scatter the rest")
  seed = saved_season(tab).seed
  tab.click("Undo")
  expect saved_season(tab) == Season(seed)
}

test "of two tabs, only the one that moved last can undo" {
  set_time_limit(120s)
  (first, second) = (open_season(Season(3)), open_tab("/"))
  click_street(first, 200, 300)
  expect first.is_enabled("Undo") and second.is_disabled("Undo")
  click_street(second, 488, 300)
  expect first.is_disabled("Undo") and second.is_enabled("Undo")
  second.click("Undo")
  expect first.is_visible("Ash, on the brick") and first.is_visible("Brindle, waiting")
  expect first.is_disabled("Undo") and second.is_disabled("Undo")
}

test "a tab that was asleep can't undo another's move, or a move of its own that was dropped" {
  set_time_limit(120s)
  for button in ["Undo", "Scatter the rest"] {
    tab = open_season(Season(3), browser: button)
    click_street(tab, 200, 300)
    var newer = saved_season(tab)
    expect newer.settle(1, Point { x: 488, y: 300 }) is none
    tab.store(:local, "season", json.encode(newer), is_heard: false)
    tab.click(button)
    expect saved_season(tab) == newer and tab.is_visible("Brindle, on the bark")
    expect tab.is_disabled("Undo")
    tab.close()
  }
}

test "Undo works when nothing can be saved" {
  set_time_limit(120s)
  tab = open_season(Season(3))
  tab.set_storage_full(true)
  for x in [200, 488] { click_street(tab, x, 300) }
  tab.click("Undo")
  expect tab.is_visible("Ash, on the brick") and tab.is_visible("Brindle, waiting")
}

test "laying too soon is taken back, and the three pairs then lay what they would have" {
  set_time_limit(180s)
  tab = open_season(street_3.shed())
  expect tab.is_disabled("Undo")
  for button in ["Footman", "Heath", "Lay 8 eggs"] { tab.click(button) }
  click_street(tab, 700, 450)
  tab.click("Undo")
  expect tab.count(css(".adult")) == 9 and tab.is_disabled("Undo")
  expect tab.texts(css(".boxes li > span")) == ["Footman and Heath"]
  for button in ["Lackey", "Brindle", "Magpie", "Nutmeg", "Lay 24 eggs"] { tab.click(button) }
  expect saved_season(tab) == street_3.eggs()
}

test "the rest's clover is one move, and a brood that's brought back goes out the same again" {
  set_time_limit(180s)
  tab = open_season(street_3.eggs())
  for button in ["Feed Ivy to clutch 1", "Give the rest clover", "Undo"] { tab.click(button) }
  expect tab.texts(css(".diet"))
    == ["Fed on ivy. 2 leaves to go.", "3 leaves to go.", "3 leaves to go."]

  tab.click("Give the rest clover")
  for egg in [8, 1] { tab.click("Keep egg {egg} of clutch 1") }
  tab.click("Take them to the street")
  dusk = saved_season(tab)
  tab.click("Undo")
  expect tab.is_visible("Raise the caterpillars") and tab.texts(css(".nights")) == ["Night 1 of 8"]
  expect tab.texts(css(".clutch:first-child .young[aria-pressed=true]"))
    == ["2 · kept", "3 · kept", "4 · kept", "8 · kept"]

  tab.click("Take them to the street")
  expect saved_season(tab) == dusk
  expect tab.texts(css(".tray li")).join(" ")
    == "Olive Pug Quaker Rustic Sallow Tussock Umber Vestal Wainscot Yarrow Alder Bramble"
}

test "each kind of move is undone to the very save and screen, and can be made again" {
  set_time_limit(400s)
  for at, move in every_move() {
    if move.is_final { continue }
    tab = open_season(move.season, browser: "browser {at}")
    (before, shown) = (tab.stored(:local, "season"), tab.screen())
    for target in move.clicks { tab.click(target) }
    after = tab.stored(:local, "season")
    wait(600ms)
    tab.click("Undo")
    expect tab.stored(:local, "season") == before and tab.screen() == shown
    expect tab.is_disabled("Undo")
    wait(600ms)
    for target in move.clicks { tab.click(target) }
    expect tab.stored(:local, "season") == after and tab.is_enabled("Undo")
    tab.close()
  }
}

test "choosing a moth and letting it go isn't a move, and Undo leaves none waiting for a mate" {
  set_time_limit(120s)
  tab = open_season(street_1.one_pair())
  for button in ["Part Ash and Brindle", "Carpet", "Carpet", "Ash"] { tab.click(button) }
  expect status(tab) == "Choose a mate for Ash."
  tab.click("Undo")
  expect saved_season(tab) == street_1.one_pair()
  expect status(tab) == "Choose two moths. Each pair lays 8 eggs."
}

test "Undo never gives back a chalk mark" {
  set_time_limit(180s)
  tab = open_season(street_3.shed())
  for name in ["Footman", "Heath"] { tab.click(name) }
  pick_exactly(tab, 200, 300)
  expect tab.is_enabled("Undo")
  tab.click("Chalk this spot")
  expect tab.is_disabled("Undo")
  for button in ["Lay 8 eggs", "Undo"] { tab.click(button) }
  expect tab.is_visible("Pair the adults") and tab.is_visible("5 marks left")
  expect drawn_marks(tab) == [(200, 300)]
}

test "chalking makes the move before it final, and How to play warns of that" {
  set_time_limit(180s)
  tab = open_season(street_3.shed())
  for button in ["Footman", "Heath", "Lay 8 eggs"] { tab.click(button) }
  click_street(tab, 700, 450)
  expect tab.is_enabled("Undo")
  tab.click("Chalk this spot")
  expect tab.is_disabled("Undo")
  tab.click("How to play")
  expect tab.has_text(css(".help"), "chalking also makes the move before it final")
}

test "Undo never takes back a hunt" {
  set_time_limit(180s)
  tab = open_season(Season(3))
  for button in ["Scatter the rest", "Put out the lamps"] { tab.click(button) }
  wait(2s)
  tab.click("Skip to the end")
  expect not tab.is_visible("Undo")
  wait(600ms)
  tab.click("Back to the shed")
  expect tab.is_disabled("Undo") and saved_season(tab) == street_3.shed()
}
