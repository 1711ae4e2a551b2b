import ../testing/seasons { dawn_of }
import ../testing/street_3

test "a hunt gives away only the pecks that have been seen, and its result has every moth" {
  set_time_limit(120s)
  var season = street_3.small_dusk_on(street_3.mixed_spots)
  season.put_out_lamps()
  dawn = dawn_of(season)

  // The bird lands by Rustic at 0.6 seconds, and pecks at 1.4.
  expect [0.5, 0.7, 1.5].map(seconds => hunt_at(dawn, seconds))
    == [Showing.hunt(-1, 0), :hunt(0, 0), :hunt(0, 1)]
  expect hunt_at(dawn, 1.3).fates(dawn) == [Fate.resting; 4]
  expect hunt_at(dawn, 1.5).fates(dawn) == [Fate.resting, :resting, :resting, :chased]
  expect hunt_at(dawn, 60.0).on_street(dawn) == dawn.perches[..2]
  expect Showing.result(0).fates(dawn) == [Fate.returned, :returned, :chased, :chased]
  expect Showing.result(0).on_street(dawn) == dawn.perches
}
