import test_tabs { BrowserTab, css, wait }
import ../rules/season { Season }
import ../street/street { Street }
import ../testing/pixels { color_on_street, shows_moth }
import ../testing/playing {
  click_street, is_at, no_paper, open_season, point_at_street, spot_of, status, too_close, too_far,
}
import ../testing/seasons { moved_to_night, roost_of }

with test_tabs

test "each click settles the next moth, and a reload keeps them" {
  set_time_limit(120s)
  tab = open_season(Season(1))
  expect status(tab) == "Find a wall that looks like Ash. 12 to go."
  click_street(tab, 200, 300)
  click_street(tab, 490, 400)
  click_street(tab, 750, 300)
  tab.reload()
  expect [
    "Ash, on the brick",
    "Brindle, on the bark",
    "Carpet, on the posters",
    "Dagger, waiting",
  ].all(label => tab.is_visible(label))
  expect is_at(tab, 0, 200, 300) and is_at(tab, 1, 490, 400)
  expect status(tab) == "Find a wall that looks like Dagger. 9 to go."
}

test "the sky and a crowded spot are refused, with the reason" {
  set_time_limit(120s)
  tab = open_season(Season(1))
  click_street(tab, 750, 40)
  expect status(tab) == too_far
  click_street(tab, 200, 300)
  click_street(tab, 245, 300)
  expect status(tab) == too_close
  expect spot_of(tab, 1) is none
}

test "a moth can be picked up and moved, and Escape leaves it where it was" {
  set_time_limit(120s)
  tab = open_season(Season(1))
  click_street(tab, 200, 300)
  click_street(tab, 205, 305)
  expect status(tab) == "Pick a new spot for Ash."
  point_at_street(tab, 490, 400)
  tab.press("escape")
  expect is_at(tab, 0, 200, 300) and status(tab).contains("Brindle")
  tab.click("Ash, on the brick")
  click_street(tab, 490, 400)
  expect is_at(tab, 0, 490, 400) and spot_of(tab, 1) is none
}

test "the keyboard can aim and settle" {
  set_time_limit(120s)
  tab = open_season(Season(1))
  tab.focus(css(".overlay"))
  for key in ["left", "down", "down", "shift+right", "enter"] { tab.press(key) }
  expect spot_of(tab, 0) == Point { x: 477, y: 354 }
}

test "a finger settles a moth on a phone" {
  set_time_limit(120s)
  tab = open_season(Season(1))
  tab.resize(390, 800)
  tab.tap(css(".overlay"))
  expect tab.is_visible("Ash, on the bark") and not tab.overflows_horizontally(css("html"))
}

test "when the street is zoomed, a drag settles nothing and a click lands where it points" {
  set_time_limit(120s)
  tab = open_season(Season(1))
  tab.click("Zoom in")
  wait(1s)
  point_at_street(tab, 480, 300)
  tab.pointer_down()
  point_at_street(tab, 520, 320)
  tab.pointer_up()
  wait(1s)
  expect spot_of(tab, 0) is none
  click_street(tab, 450, 260)
  expect is_at(tab, 0, 450, 260)
}

test "scattering gives every other moth a spot" {
  set_time_limit(120s)
  tab = open_season(Season(1))
  click_street(tab, 200, 300)
  tab.click("Scatter the rest")
  expect status(tab) == "Every moth has a spot. Pick one up to move it."
  expect is_at(tab, 0, 200, 300) and tab.is_disabled("Scatter the rest")
}

test "aiming shows the moth in hand on the street and in the loupe, and settles nothing" {
  set_time_limit(120s)
  season = Season(1)
  (tab, roost) = (open_season(season), roost_of(season))
  tab.click("Carpet, waiting")
  point_at_street(tab, 480, 300)
  wait(300ms)
  expect shows_moth(tab, ".loupe canvas", roost.guests[2].moth.looks())
  expect not shows_moth(tab, ".loupe canvas", roost.guests[0].moth.looks())

  // The night alone is see-through, so a solid pixel is the moth's.
  expect color_on_street(tab, ".overlay", 480, 300).a == 255
  expect color_on_street(tab, ".overlay", 240, 300).a < 128
  expect spot_of(tab, 2) is none
}

test "bare boards between the posters get no preview, and are refused" {
  set_time_limit(120s)
  tab = open_season(Season(10))
  click_street(tab, 752, 330)
  expect status(tab) == no_paper and spot_of(tab, 0) is none
  expect tab.count(css(".loupe .portrait")) == 1
  point_at_street(tab, 700, 300)
  expect tab.count(css(".loupe .portrait")) == 0
  click_street(tab, 700, 300)
  expect is_at(tab, 0, 700, 300)
}

test "brick, bark and sky outside the areas get the same advice, and a near miss still settles" {
  set_time_limit(120s)
  tab = open_season(Season(3))
  for (x, y) in [(391, 300), (488, 105), (700, 40)] {
    tab.click("Ash, waiting")
    click_street(tab, x, y)
    expect status(tab) == too_far and spot_of(tab, 0) is none
  }

  click_street(tab, 410, 300)
  expect is_at(tab, 0, 432, 300)
  click_street(tab, 480, 300)
  expect status(tab) == too_close
}

test "a torn poster is refused for having no paper" {
  set_time_limit(120s)
  tab = open_season(moved_to_night(Season(3), 8))
  click_street(tab, 752, 340)
  expect status(tab) == no_paper and spot_of(tab, 0) is none
}

test "so is a near miss that's drawn onto bare boards" {
  set_time_limit(120s)
  for seed in 0..100 {
    torn = Street(u32(seed), 8)
    for x in 630..878 {
      if not [-1, 0, 1].all(off => torn.is_bare_at(Point { x: x + off, y: 496 })) { continue }
      tab = open_season(moved_to_night(Season(u32(seed)), 8))
      click_street(tab, x, 520)
      expect status(tab) == no_paper and spot_of(tab, 0) is none
      return
    }
  }

  panic("no street is bare at the foot of the posters' area")
}
