// The moths' pictures are all one size, whatever their names and the window.
import test_tabs { BoundingBox, BrowserTab, css, wait }
import ../testing/playing { click_street, open_season, status, too_far }
import ../testing/street_3
import ../testing/windows { Viewport, in_every_window }

with test_tabs

// Browsers share out a row's width in sixty-fourths of a pixel.
fn are_one_size(boxes: [BoundingBox]) -> Bool {
  boxes.all(
    box => box.width.is_near(boxes[0].width, 0.05) and box.height.is_near(boxes[0].width, 0.05)
  )
}

fn expect_tidy_tray(tab: BrowserTab, window: Viewport) {
  pictures = tab.bounding_boxes(css(".tray .portrait"))
  expect pictures.size == 12 and are_one_size(pictures) and pictures.all(box => window.holds(box))
  names = tab.bounding_boxes(css(".tray .tile > span:last-child"))
  for at, name in names {
    expect window.holds(name) and not names[..at].any(other => other.overlaps(name))
  }
}

test "in every window the tray's pictures are one size, and even a long name clears the next" {
  set_time_limit(400s)
  dusk = street_3.marked_dusk()
  for has_touch in [false, true] {
    tab = open_season(dusk, browser: "touch {has_touch}", has_touch)
    tab.set_reduced_motion(true)
    expect tab.is_visible("Wainscot, waiting")
    in_every_window(tab, window => expect_tidy_tray(tab, window))
    click_street(tab, 391, 300)
    expect status(tab) == too_far
    in_every_window(tab, window => expect_tidy_tray(tab, window))
    for button in ["Scatter the rest", "Put out the lamps"] { tab.click(button) }
    wait(2s)
    expect tab.is_visible("Back to the shed")
    in_every_window(tab, window => expect_tidy_tray(tab, window))
    tab.close()
  }
}

test "in every window the shed's pictures are one size, and so are the nursery's" {
  set_time_limit(400s)
  for season in street_3.busiest_days() {
    for has_touch in [false, true] {
      tab = open_season(season, browser: "{season.phase.name}, touch {has_touch}", has_touch)
      tab.set_reduced_motion(true)
      tab.click("Try mark 6")
      in_every_window(tab, _ => {
        expect are_one_size(tab.bounding_boxes(css(".tile .portrait")))
      })

      tab.close()
    }
  }
}
