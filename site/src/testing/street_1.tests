// A season on street 1, at each of its stages.
import ../rules/layout { Point }
import ../rules/season { Season }
import ./seasons { moved_to_night }

pub fn scattered() -> Season {
  var season = Season(1)
  season.scatter()
  season
}

// The bird finds five of the twelve moths.
pub fn dawn() -> Season {
  var season = scattered()
  season.put_out_lamps()
  season
}

pub fn shed() -> Season {
  var season = dawn()
  season.go_home()
  season
}

// Ash with Brindle.
pub fn one_pair() -> Season {
  var season = shed()
  season.pair(0, 1)
  season
}

pub fn eggs() -> Season {
  var season = one_pair()
  season.lay_eggs()
  season
}

pub fn brood() -> Season {
  var season = eggs()
  season.feed_the_rest(:clover)
  season
}

pub fn second_dusk() -> Season {
  var season = brood()
  season.take_out_brood()
  season
}

// Seven came home from the first dawn. On the second, four pale ones are all found on sooty brick.
pub fn fatal_dawn() -> Season {
  var season = eggs()
  season.feed_the_rest(:willow)
  season.take_out_brood()
  for at in 0..4 { _ = season.settle(at, Point { x: 100 + 70 * at, y: 200 }) }

  season.put_out_lamps()
  season
}

// Seven nights on which 6 of 8 returned, and then a dawn on which 7 of 12 did.
pub fn last_dawn() -> Season { moved_to_night(dawn(), 8) }

pub fn ended() -> Season {
  var season = last_dawn()
  season.go_home()
  season
}
