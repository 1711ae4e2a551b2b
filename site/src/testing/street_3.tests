// A season on street 3, at each of its stages.
import ../rules/layout { Point }
import ../rules/season { Season, last_night }
import ./seasons { chalked, moved_to_night }

// The moths were scattered, and the bird finds five of the twelve.
pub fn dawn() -> Season {
  var season = Season(3)
  season.scatter()
  season.put_out_lamps()
  season
}

// It has Ash, Brindle, Carpet, Footman, Gothic, Heath, Lackey, Magpie and Nutmeg.
pub fn shed() -> Season {
  var season = dawn()
  season.go_home()
  season
}

// Footman with Heath, Lackey with Brindle, and Magpie with Nutmeg.
pub fn three_pairs() -> Season {
  var season = shed()
  for (mother, father) in [(3, 5), (6, 1), (7, 8)] { season.pair(mother, father) }
  season
}

pub fn eggs() -> Season {
  var season = three_pairs()
  season.lay_eggs()
  season
}

// Night 2, with twelve moths waiting and six marks.
pub fn marked_dusk() -> Season {
  marks = [(200, 300), (700, 450), (488, 300), (830, 260), (300, 420), (500, 200)]
  var season = chalked(eggs(), marks)
  season.feed_the_rest(:clover)
  season.take_out_brood()
  season
}

// Night 2, with just the young of Footman and Heath: Olive, Pug, Quaker and Rustic.
pub fn small_dusk() -> Season {
  var season = shed()
  season.pair(3, 5)
  season.lay_eggs()
  season.feed_the_rest(:clover)
  season.take_out_brood()
  season
}

// Those four, each settled on one of these spots.
pub fn small_dusk_on(spots: [(Int, Int)]) -> Season {
  var season = small_dusk()
  for at, (x, y) in spots { expect season.settle(at, Point { x, y }) is none }
  season
}

// On these spots Quaker and Rustic are chased away, and Pug is stared at.
pub const mixed_spots = [(700, 450), (678, 270), (700, 207), (488, 300)]

// Six marks in a row along the brick.
pub const row_of_marks = List.filled_by(6, at => (100 + 50 * at, 300))

// The shed and the nursery with the most on them: three pairs, six marks and a poster to warn of.
pub fn busiest_days() -> List<Season> {
  paired = chalked(moved_to_night(three_pairs(), 3), row_of_marks)
  var grown = copy paired
  grown.lay_eggs()
  grown.feed_the_rest(:clover)
  [paired, grown]
}

// A full brood that's ready to go out on each of nights 2 to 8, when the bird knows a pattern.
pub fn every_brood() -> List<Season> {
  var season = shed()
  for first in [0, 2, 4] { season.pair(first, first + 1) }
  season.lay_eggs()
  season.feed_the_rest(:clover)
  expect season.memory is not none
  List.filled_by(last_night - 1, at => moved_to_night(season, at + 1))
}
