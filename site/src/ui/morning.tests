import test_tabs { BoundingBox, BrowserTab, TestColor, becomes_true, css, wait }
import ../rules/season { Season }
import ../street/street
import ../testing/pixels { color_on_street, is_color }
import ../testing/playing { open_season, press_where, saved_season, status }
import ../testing/seasons { dawn_of }
import ../testing/street_1
import ../testing/street_3

with test_tabs

test "the lamps can't go out while a moth is waiting" {
  set_time_limit(120s)
  tab = open_season(Season(1))
  expect tab.is_disabled("Put out the lamps")
  tab.click("Scatter the rest")
  expect tab.is_enabled("Put out the lamps")
}

test "the hunt is shown a peck at a time, and watching it again counts nothing twice" {
  set_time_limit(180s)
  tab = open_season(street_1.scattered())
  tab.click("Put out the lamps")
  wait(2s)
  expect status(tab) == "12 still resting, and 0 chased away."
  wait(1.5s)
  expect status(tab) == "11 still resting, and 1 chased away."
  wait(10s)
  expect status(tab) == "7 returned, and 5 chased away."
  tab.click("Watch again")
  expect status(tab) == "12 still resting, and 0 chased away."
  tab.click("Skip to the end")
  expect tab.count(css(".fate-returned")) == 7 and tab.count(css(".fate-chased")) == 5
  expect saved_season(tab) == street_1.dawn()
}

test "a reload in the middle of the hunt can't undo it" {
  set_time_limit(120s)
  tab = open_season(street_1.scattered())
  tab.click("Put out the lamps")
  wait(2s)
  tab.reload()
  expect status(tab) == "7 returned, and 5 chased away."
}

test "someone who asks for less motion goes straight to the result" {
  set_time_limit(120s)
  tab = open_season(street_1.scattered())
  tab.set_reduced_motion(true)
  tab.click("Put out the lamps")
  wait(2s)
  expect status(tab) == "7 returned, and 5 chased away."
}

test "the canvas has the pixels that the bird was given, and a chased moth leaves it" {
  set_time_limit(120s)
  season = street_1.dawn()
  (dawn, bare) = (dawn_of(season), street.paint(1, 1))
  scene = hunt.scene_of(bare, dawn.perches)
  tab = open_season(season)
  for perch in dawn.perches {
    (x, y) = (perch.spot.x + 5, perch.spot.y)
    expect is_color(color_on_street(tab, ".scene", x, y), scene.at(x, y), within: 0.0)
  }

  for perch in dawn.fates().chased { expect tab.is_visible("{perch.moth.name}, chased away") }

  tab.click("Watch again")
  wait(2s)
  first = dawn.visits[0].sighting.pose
  found = color_on_street(tab, ".scene", first.x, first.y)
  expect is_color(found, bare.at(first.x, first.y), within: 0.0)
    and not is_color(found, scene.at(first.x, first.y), within: 0.0)
}

test "skipping after the last moth has been chased takes the bird away, and rings the moths" {
  set_time_limit(120s)
  tab = open_season(street_1.fatal_dawn())
  tab.click("Watch again")
  wait(8.3s)
  expect status(tab) == "0 returned, and 4 chased away."
  tab.click("Skip to the end")
  wait(1s)
  expect color_on_street(tab, ".overlay", 100, 236) == TestColor { r: 255, g: 127, b: 107, a: 255 }
}

// What's drawn round each moth, and wherever the bird stood or peered.
fn overlay_of(tab: BrowserTab, dawn: Dawn) -> List<TestColor> {
  var found =
    dawn.perches.map(perch => color_on_street(tab, ".overlay", perch.spot.x, perch.spot.y + 36))
  for visit in dawn.visits {
    pose = visit.sighting.pose
    for across in [-70, 70] {
      found.push(color_on_street(tab, ".overlay", (pose.x + across).clamp(0, 959), pose.y))
    }
  }

  found
}

test "wherever a hunt is skipped, or if it isn't, the street ends up drawn as after a reload" {
  set_time_limit(400s)
  for at, season in [street_1.dawn(), street_1.fatal_dawn()] {
    (tab, dawn) = (open_season(season, browser: "browser {at}"), dawn_of(season))
    fresh = overlay_of(tab, dawn)
    for visit in 0..=dawn.visits.size + 1 {
      tab.click("Watch again")
      wait(1.8s * visit + 700ms)
      expect (overlay_of(tab, dawn) == fresh) == (visit > dawn.visits.size)
      if visit <= dawn.visits.size { tab.click("Skip to the end") }
      wait(700ms)
      expect overlay_of(tab, dawn) == fresh
    }

    tab.close()
  }
}

test "a double click on Skip doesn't skip the report too" {
  set_time_limit(120s)
  tab = open_season(street_1.dawn())
  tab.click("Watch again")
  tab.double_click("Skip to the end")
  expect tab.is_visible("The bird has gone")
}

// Returns just as the hunt ends by itself, and gives the place where Skip was.
fn watch_to_the_end(tab: BrowserTab) -> BoundingBox {
  var place = tab.bounding_box("Skip to the end")
  expect becomes_true(60s, () => {
    if not tab.is_visible("Skip to the end") { return true }
    place = tab.bounding_box("Skip to the end")
    false
  })

  place
}

test "a press that's just too late to skip the hunt leaves the dawn to be looked over" {
  set_time_limit(400s)
  for late in [100ms, 300ms] {
    tab = open_season(street_3.marked_dusk(), browser: "{late} late")
    for button in ["Scatter the rest", "Put out the lamps"] { tab.click(button) }
    wait(2s)
    skip = watch_to_the_end(tab)
    wait(late)
    press_where(tab, skip, has_touch: false, across: 0.75)
    expect tab.is_visible("The bird has gone") and status(tab) == "6 returned, and 6 chased away."
    tab.click(css(".tray li:last-child button"))
    expect tab.has_text(css(".verdict"), "Bramble")
    wait(2s - late)
    tab.click("Back to the shed")
    expect tab.is_visible("Pair the adults")
    tab.close()
  }
}

test "for a second after any hunt ends, no press where Skip was does anything, and then it does" {
  set_time_limit(900s)
  for at, (season, has_touch) in [
    (street_1.dawn(), true),
    (street_1.last_dawn(), false),
    (street_1.last_dawn(), true),
    (street_1.fatal_dawn(), false),
  ] {
    tab = open_season(season, browser: "browser {at}", has_touch)
    if has_touch { tab.resize(390, 800) }
    finished = tab.screen()
    tab.click("Watch again")

    // The first round ends with a press on Watch again, and the second with one on the way home.
    for afterward in [0.1, 0.9] {
      skip = watch_to_the_end(tab)
      for across in [0.5, 0.05, 0.95, 0.3, 0.7, 0.9, 0.1, 0.6, 0.2, 0.8, 0.4, 0.95] {
        press_where(tab, skip, has_touch, across)
        expect tab.is_visible("The bird has gone") and saved_season(tab) == season
        wait(90ms)
      }

      expect tab.screen() == finished
      press_where(tab, tab.bounding_box(css(".way-forward")), has_touch, afterward)
      expect not tab.is_visible("The bird has gone")
    }

    expect saved_season(tab).phase is :pairing(_) | :over(_)
    tab.close()
  }
}

test "nor does a press that begins before that second is up, and is let go afterward" {
  set_time_limit(180s)
  season = street_1.fatal_dawn()
  for has_touch in [false, true] {
    tab = open_season(season, browser: "touch {has_touch}", has_touch)
    tab.click("Watch again")
    _ = watch_to_the_end(tab)
    wait(950ms)
    (footer, box) = (css(".way-forward"), tab.bounding_box(css(".way-forward")))
    (x, y) = (box.width * 0.75, box.height / 2.0)
    if has_touch {
      tab.finger_down(footer, x, y)
    } else {
      tab.point_at(footer, x, y)
      tab.pointer_down()
    }

    wait(150ms)
    if has_touch { tab.finger_up() } else { tab.pointer_up() }
    expect saved_season(tab) == season

    // The keyboard still works after that.
    tab.press_in("End the season", "enter")
    expect saved_season(tab).phase is :over(_)
    tab.close()
  }
}
