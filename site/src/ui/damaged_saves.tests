// A save that can't be read is set aside, and the page says so.
import json
import test_tabs { css, open_blank_tab, open_tab, wait }
import ../rules/season { Season }
import ../testing/playing { click_street, open_save, open_season, saved_season, status, totals }
import ../testing/seasons { save_with_stare }
import ../testing/street_1
import ../testing/street_3
import ../testing/windows { Viewport, in_every_window }

with test_tabs

const set_aside = "Your saved season couldn't be read, so this is a new street."

fn half_a_save() -> Text {
  saved = json.encode(street_3.shed())
  saved.first_bytes(saved.size / 2)
}

test "a save whose counts don't add up is set aside, and the game goes on when nothing can be saved" {
  set_time_limit(120s)
  tab = open_tab("/")
  tab.store(:local, "season", json.encode(street_1.dawn()).replace(`"returned":7`, `"returned":12`))
  expect totals(tab) == ["0", "0"]
  tab.set_storage_full(true)
  click_street(tab, 200, 300)
  expect tab.is_visible("Ash, on the brick")
}

test "a save that's cut in half gives a new street, and says why until the first move" {
  set_time_limit(120s)
  open_blank_tab().store(:local, "best", "31")
  tab = open_save(half_a_save())
  expect tab.texts(css(".nights")) == ["Night 1 of 8"] and tab.is_visible(set_aside)

  // Neither time, nor a refused pick, nor choosing a moth is a move.
  wait(20s)
  click_street(tab, 391, 300)
  tab.click("Brindle, waiting")
  expect tab.is_visible(set_aside)
  click_street(tab, 200, 300)
  expect not tab.is_visible(set_aside) and saved_season(tab).seed != 3
  tab.reload()
  expect tab.is_visible("Brindle, on the brick") and not tab.is_visible(set_aside)
  expect tab.stored(:local, "best") == "31"
}

test "any save that's set aside gives that message, and a first visit or a good save doesn't" {
  set_time_limit(180s)
  tab = open_tab("/")
  expect not tab.is_visible(set_aside)
  good = json.encode(Season(3))
  miscounted = json.encode(street_3.shed()).replace(`"returned":7`, `"returned":12`)
  for saved in [
    good,
    miscounted,
    "",
    "null",
    "\{}",
    save_with_stare(street_1.dawn(), 5000, 300),
    good,
  ] {
    tab.store(:local, "season", saved, is_heard: false)
    tab.reload()
    expect tab.is_visible(set_aside) == (saved != good)
  }
}

test "a page that's open when its save is damaged keeps its season, and has no such message" {
  set_time_limit(120s)
  for is_heard in [true, false] {
    tab = open_season(street_3.marked_dusk(), browser: "heard {is_heard}")
    tab.store(:local, "season", half_a_save(), is_heard)
    expect tab.is_visible("Olive, waiting") and not tab.is_visible(set_aside)
    tab.click("Scatter the rest")
    expect saved_season(tab).night == 2 and not tab.is_visible(set_aside)
    tab.close()
  }
}

test "the message goes at any first move or a new street, and stays gone, even if nothing can be saved" {
  set_time_limit(300s)
  damaged = half_a_save()
  ways_on: List<List<Text>> = [["New street"], ["Scatter the rest", "Undo"], [css(".overlay")]]
  for is_full in [false, true] {
    for at, clicks in ways_on {
      tab = open_save(damaged, browser: "way {at}, full {is_full}")
      tab.set_storage_full(is_full)
      expect tab.is_visible(set_aside)
      for target in clicks {
        tab.click(target)
        wait(600ms)
        expect not tab.is_visible(set_aside)
      }

      tab.close()
    }
  }
}

test "a save that sends the bird outside the picture is set aside, and any other replays" {
  set_time_limit(300s)
  season = street_3.dawn()
  tab = open_season(season)
  for saved in [
    json.encode(season),
    save_with_stare(season, 0, 0),
    save_with_stare(season, 959, 599),
  ] {
    tab.store(:local, "season", saved)
    tab.reload()
    tab.click("Watch again")
    expect tab.is_visible("The bird is here")
    wait(18s)
    expect tab.is_visible("The bird has gone")
  }

  for (x, y) in [(5000, 300), (960, 300), (300, -1)] {
    damaged = save_with_stare(season, x, y)
    tab.store(:local, "season", damaged)
    tab.reload()
    expect status(tab) == "Find a wall that looks like Ash. 12 to go."
    click_street(tab, 200, 300)
    expect tab.stored(:local, "season.unread") == damaged
    tab.store(:local, "season.unread", none)
  }
}

test "the message about a save is in sight in any window, and hides nothing that's promised" {
  set_time_limit(400s)
  damaged = half_a_save()
  for has_touch in [false, true] {
    tab = open_save(damaged, browser: "touch {has_touch}", has_touch)
    tab.set_reduced_motion(true)
    expect tab.texts(css(".way-forward > p")) == [set_aside]
    in_every_window(tab, window => window.expect_dusk_in_sight(tab))

    // No layout is promised in these, but the message still has to show.
    for (width, height) in [
      (320, 568), (568, 320), (844, 390), (932, 430), (599, 600), (900, 600),
    ] {
      tab.resize(width, height)
      expect Viewport { width, height }.holds(tab.bounding_box(css(".set-aside")))
    }

    // If the street moved as it went, the rest of a double tap would settle a second moth.
    tab.resize(390, 800)
    street = tab.bounding_box(css(".overlay"))
    click_street(tab, 200, 300)
    expect not tab.is_visible(set_aside) and tab.bounding_box(css(".overlay")) == street
    tab.close()
  }
}
