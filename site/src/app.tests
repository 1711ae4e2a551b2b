// The page as a whole.
import json
import test_tabs { becomes_true, css, open_tab, wait }
import ./rules/season { Season }
import ./testing/playing { click_street, open_season, status, totals }
import ./testing/seasons { chalked, moved_to_night }
import ./testing/street_1
import ./testing/street_3
import ./testing/windows { is_at_top, phone, scroll_to_end, tightest_windows }

with test_tabs

test "a first visit opens on the street, with twelve moths to hide" {
  set_time_limit(120s)
  tab = open_tab("/")
  expect tab.texts(css("h1")) == ["Moths at First Light"]
    and tab.texts(css(".nights")) == ["Night 1 of 8"]
  expect tab.count(css(".tray li")) == 12 and totals(tab) == ["0", "0"]
  tab.click("Journal")
  expect tab.is_visible("The bird hasn't been yet.")
}

test "the first night in README.md goes as it says, on any street" {
  set_time_limit(300s)
  for seed in [0, 10, 999_999] {
    tab = open_season(Season(u32(seed)), browser: "street {seed}")
    expect status(tab) == "Find a wall that looks like Ash. 12 to go."
    click_street(tab, 488, 300)
    expect tab.is_visible("Ash, on the bark")
    for button in ["Scatter the rest", "Put out the lamps"] { tab.click(button) }
    wait(2s)
    expect becomes_true(60s, () => tab.is_visible("The bird has gone"))
    expect tab.count(css(".fate-returned")) >= 7
    tab.click(css(".tray li:first-child button"))
    expect tab.has_text(css(".verdict"), "Ash")
    wait(1.5s)
    for button in ["Back to the shed", "Magpie", "Nutmeg", "Lay 8 eggs", "Give the rest clover"] {
      tab.click(button)
    }

    expect tab.count(css(".young")) == 8 and tab.is_visible("4 of 4 kept.")
    tab.click("Take them to the street")
    expect tab.texts(css(".nights, .tray li"))
      == ["Night 2 of 8", "Olive", "Pug", "Quaker", "Rustic"]
    tab.close()
  }
}

test "each screen opens at its top, and a move or an Undo within one doesn't scroll it" {
  set_time_limit(300s)
  tab = phone.open(street_3.eggs())
  tab.set_reduced_motion(true)
  for (button, opens_a_screen) in [
    ("Give the rest clover", false),
    ("Undo", false),
    ("Give the rest clover", false),
    ("Take them to the street", true),
    ("Undo", true),
    ("Take them to the street", true),
    ("Scatter the rest", false),
    ("Put out the lamps", true),
    ("Back to the shed", true),
  ] {
    scroll_to_end(tab)
    expect not is_at_top(tab)
    tab.click(button)
    wait(2s)
    expect is_at_top(tab) == opens_a_screen
  }

  // So does the same kind of screen, when another tab brings a later night's.
  scroll_to_end(tab)
  tab.store(:local, "season", json.encode(moved_to_night(street_3.shed(), 5)))
  expect is_at_top(tab)
}

test "the nursery opens with its headings in sight, wherever the shed was" {
  set_time_limit(300s)
  for window in tightest_windows {
    tab = window.open(street_3.shed())
    for name in ["Footman", "Heath", "Lackey", "Brindle", "Magpie", "Nutmeg"] { tab.click(name) }
    scroll_to_end(tab)
    expect not is_at_top(tab)
    tab.click("Lay 24 eggs")
    expect tab.texts(css("h2, .clutch:first-child h3"))
      == ["Raise the caterpillars", "Footman and Heath"]
    window.expect_day_in_sight(tab, ["h2", ".clutch:first-child h3"])
    tab.close()
  }
}

test "random clicks and reloads break nothing, whichever screen they start on" {
  set_time_limit(400s)
  for at, season in [
    street_1.scattered(),
    street_1.dawn(),
    street_1.shed(),
    chalked(street_1.brood(), [(200, 300)]),
  ] {
    tab = open_season(season, browser: "browser {at}")
    tab.run_random_steps(25)
    expect tab.texts(css("h1")) == ["Moths at First Light"]
    tab.close()
  }
}
