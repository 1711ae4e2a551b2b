// A season on street 3, at each of its stages.
import ../rules/season { Season }
import ./seasons { chalked }

// The moths were scattered, and the bird finds five of the twelve.
pub fn dawn() -> Season {
  var season = Season(3)
  season.scatter()
  season.put_out_lamps()
  season
}

// It has Ash, Brindle, Carpet, Footman, Gothic, Heath, Lackey, Magpie and Nutmeg.
pub fn shed() -> Season {
  var season = dawn()
  season.go_home()
  season
}

// Footman with Heath, Lackey with Brindle, and Magpie with Nutmeg.
pub fn three_pairs() -> Season {
  var season = shed()
  for (mother, father) in [(3, 5), (6, 1), (7, 8)] { season.pair(mother, father) }
  season
}

pub fn eggs() -> Season {
  var season = three_pairs()
  season.lay_eggs()
  season
}

// Night 2, with twelve moths waiting and six marks.
pub fn marked_dusk() -> Season {
  marks = [(200, 300), (700, 450), (488, 300), (830, 260), (300, 420), (500, 200)]
  var season = chalked(eggs(), marks)
  season.feed_the_rest(:clover)
  season.take_out_brood()
  season
}
