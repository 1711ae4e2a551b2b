import json
import random
import test_tabs { BoundingBox, BrowserTab, css, wait }
import ../rules/season { Season }
import ../testing/playing { open_season, press_where, saved_season, status }
import ../testing/seasons { dawn_of }
import ../testing/street_1
import ../testing/street_3

with test_tabs

fn pairs(tab: BrowserTab) -> List<Text> { tab.texts(css(".boxes li > span")) }

test "the shed has the moths that returned and two wild ones, and none that was chased" {
  set_time_limit(120s)
  season = street_1.dawn()
  tab = open_season(season)
  tab.click("Back to the shed")
  returned = dawn_of(season).fates().returned.map(perch => perch.moth.name)
  expect tab.texts(css(".adult strong")) == returned + ["Magpie", "Nutmeg"]
  expect tab.is_disabled("Lay eggs")
}

test "moths are paired two clicks at a time, and can be parted" {
  set_time_limit(120s)
  tab = open_season(street_1.shed())
  tab.click("Ash")
  expect status(tab) == "Choose a mate for Ash."
  tab.click("Ash")
  expect pairs(tab) == [] and status(tab) == "Choose two moths. Each pair lays 8 eggs."
  for name in ["Ash", "Nutmeg", "Magpie"] { tab.click(name) }
  expect pairs(tab) == ["Ash and Nutmeg"] and tab.is_enabled("Lay 8 eggs")

  // A moth that has a mate is parted from it, and is then free for the one that's waiting.
  tab.click("Nutmeg")
  tab.click("Nutmeg")
  expect pairs(tab) == ["Magpie and Nutmeg"]
  tab.click("Part Magpie and Nutmeg")
  expect pairs(tab) == [] and tab.is_disabled("Lay eggs")
}

test "a card says where its moth rested, or that it's wild" {
  set_time_limit(120s)
  captions = open_season(street_3.shed()).texts(css(".adult span:has(strong)"))
  for caption in ["Ash · posters", "Footman · bark", "Gothic · brick", "Magpie · wild"] {
    expect captions.has(caption)
  }
}

fn pair_numbers(tab: BrowserTab, names: [Str]) -> List<Text> {
  names.map(name => tab.texts(css("[aria-label={name}] .pair-number")).join(""))
}

test "Escape lets go of a chosen moth, and each card has its pair's number, which a parting lowers" {
  set_time_limit(120s)
  tab = open_season(street_3.shed())
  tab.click("Footman")
  tab.press("escape")
  expect status(tab) == "Choose two moths. Each pair lays 8 eggs."
  tab.click("Heath")
  expect status(tab) == "Choose a mate for Heath." and pairs(tab) == []
  for name in ["Footman", "Lackey", "Brindle"] { tab.click(name) }
  names = ["Heath", "Footman", "Lackey", "Brindle"]
  expect pair_numbers(tab, names) == ["Pair 1", "Pair 1", "Pair 2", "Pair 2"]
  tab.click("Part Heath and Footman")
  expect pair_numbers(tab, names) == ["", "", "Pair 1", "Pair 1"]
}

// The focus scrolls it into sight.
fn cross_of(tab: BrowserTab, pair: Str) -> BoundingBox {
  tab.focus("Part {pair}")
  tab.bounding_box("Part {pair}")
}

test "a double click or tap on a pair's cross parts just that pair, as one move" {
  set_time_limit(300s)
  season = street_3.three_pairs()
  for has_touch in [false, true] {
    tab = open_season(season, browser: "touch {has_touch}", has_touch)
    for gap in [50ms, 150ms, 250ms] {
      for (aimed_at, left) in [
        ("Footman and Heath", "Lackey and Brindle, Magpie and Nutmeg"),
        ("Lackey and Brindle", "Footman and Heath, Magpie and Nutmeg"),
      ] {
        cross = cross_of(tab, aimed_at)
        press_where(tab, cross, has_touch)
        wait(gap)
        press_where(tab, cross, has_touch)
        expect pairs(tab).join(", ") == left
        wait(1s)
        tab.click("Undo")
        expect saved_season(tab) == season
        wait(1s)
      }
    }

    tab.close()
  }
}

test "a separate press in the same place parts the next pair" {
  set_time_limit(120s)
  for has_touch in [false, true] {
    tab = open_season(street_3.three_pairs(), browser: "touch {has_touch}", has_touch)
    cross = cross_of(tab, "Footman and Heath")
    for _ in 0..2 {
      press_where(tab, cross, has_touch)
      wait(1s)
    }

    expect pairs(tab) == ["Magpie and Nutmeg"]
    tab.click("Undo")
    expect pairs(tab) == ["Lackey and Brindle", "Magpie and Nutmeg"]
    tab.close()
  }
}

test "a quick press on another cross counts only if its pair hasn't moved" {
  set_time_limit(120s)
  tab = open_season(street_3.three_pairs())
  for pair in ["Footman and Heath", "Magpie and Nutmeg", "Lackey and Brindle"] {
    tab.click("Part {pair}")
  }

  expect pairs(tab) == ["Lackey and Brindle", "Magpie and Nutmeg"]
  wait(1s)
  for pair in ["Magpie and Nutmeg", "Lackey and Brindle"] { tab.click("Part {pair}") }
  expect pairs(tab) == []
}

type Hand = mouse | finger | keys

test "a quick run of presses on any pair, in any shed, parts that pair and no other" {
  set_time_limit(400s)
  var rng = random.new(1)
  empty = street_3.shed()
  for hand in Hand.all {
    tab = open_season(empty, browser: hand.name, has_touch: hand == :finger)
    for round in 0..12 {
      var adults = List.filled_by(9, at => at), season = copy empty
      rng.shuffle(edit adults)
      for box in 0..2 + rng.below(2) { season.pair(adults[2 * box], adults[2 * box + 1]) }
      tab.store(:local, "season", json.encode(season))
      tab.resize([390, 768, 1280][round % 3], 800)

      // A pair is parted by its cross, or by either moth's own picture.
      before = pairs(tab)
      aimed_at = before[rng.below(before.size)]
      target = if round % 4 == 3 {
        aimed_at.words().list()[2 * rng.below(2)]
      } else {
        "Part {aimed_at}"
      }

      tab.focus(target)
      place = tab.bounding_box(target)
      for _ in 0..2 + rng.below(2) {
        if hand == :keys { tab.press("enter") } else { press_where(tab, place, hand == :finger) }
        wait(Duration.from_ms(rng.below(200)))
      }

      expect pairs(tab) == before.filter(pair => pair != aimed_at)
      wait(1s)
      tab.click("Undo")
      expect saved_season(tab) == season
      wait(1s)
    }

    tab.close()
  }
}

test "there's no fourth pair" {
  set_time_limit(120s)
  var season = street_1.shed()
  for first in [0, 2, 4] { season.pair(first, first + 1) }
  tab = open_season(season)
  expect status(tab) == "Every box has a pair."
  expect tab.is_disabled("Magpie") and tab.is_enabled("Lay 24 eggs")
}

test "a shed of four runs out of moths with a box still free" {
  set_time_limit(120s)
  var season = street_3.small_dusk_on(street_3.mixed_spots)
  season.put_out_lamps()
  tab = open_season(season)
  tab.click("Back to the shed")
  expect tab.texts(css(".adult strong")) == ["Olive", "Pug", "Cinder", "Drinker"]
  for name in ["Olive", "Cinder", "Pug", "Drinker"] { tab.click(name) }
  expect status(tab) == "There are no more to pair." and tab.is_enabled("Lay 16 eggs")
  expect tab.texts(css(".boxes li")) == ["Olive and Cinder", "Pug and Drinker", "Room for a pair"]
}

test "a moth that looks like the bird's last find gets an eye, and no other does" {
  set_time_limit(120s)
  season = street_1.shed()
  dawn = dawn_of(street_1.dawn())
  :chased(last) = dawn.visits[4].outcome else panic("the fifth peck finds a moth")

  // Ash is given the genes of the moth that was found last.
  (ash, twin) =
    (json.encode(dawn.perches[0].moth.genes), json.encode(dawn.perches[last].moth.genes))
  tab = open_season(json.decode<Season>(json.encode(season).replace(ash, twin)))
  expect tab.count(css(".familiar")) == 1 and tab.count(css("[aria-label=Ash] .familiar")) == 1
}
