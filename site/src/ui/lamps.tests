// What can happen while the lamps fade. The scripts in site/test try a slow or missing server.
import test_tabs { open_tab, wait }
import ../testing/playing { open_season, saved_season, status, totals }
import ../testing/street_1

with test_tabs

test "a new street that's begun while the lamps fade isn't replaced by the old one's dawn" {
  set_time_limit(120s)
  tab = open_season(street_1.scattered())
  tab.click("Put out the lamps")
  tab.click("New street")
  tab.click("Leave")
  wait(3s)
  expect status(tab) == "Find a wall that looks like Ash. 12 to go." and totals(tab) == ["0", "0"]
}

test "two tabs that put out the lamps together count the dawn once" {
  set_time_limit(180s)
  (first, second) = (open_season(street_1.scattered()), open_tab("/"))
  first.click("Put out the lamps")
  second.click("Put out the lamps")
  wait(2s)
  expect saved_season(first) == street_1.dawn()
  second.reload()
  expect totals(second) == ["7", "5"]
}
