// Ways to alter a season, and to look inside one.
import json
import ../bird/search { Sighting }
import ../paint/silhouette { Pose }
import ../rules/dawn { Dawn, Visit }
import ../rules/layout { Point }
import ../rules/nursery { Clutch }
import ../rules/roost { Roost }
import ../rules/season { Entry, Morning, Season }
import ../rules/shed { Shed }

pub fn roost_of(season: Season) -> Roost {
  :dusk(roost) = season.phase else panic("it isn't dusk")
  roost
}

pub fn morning_of(season: Season) -> Morning {
  :dawn(morning) = season.phase else panic("it isn't dawn")
  morning
}

pub fn dawn_of(season: Season) -> Dawn { morning_of(season).dawn }

pub fn shed_of(season: Season) -> Shed {
  :pairing(shed) = season.phase else panic("the moths aren't in the shed")
  shed
}

pub fn clutches_of(season: Season) -> List<Clutch> {
  :nursery(clutches) = season.phase else panic("there are no eggs")
  clutches
}

pub fn chalked(before: Season, spots: [(Int, Int)]) -> Season {
  var season = copy before
  for (x, y) in spots { season.chalk_spot(Point { x, y }) }
  season
}

// Puts a first night later in the season, after nights on which 6 of 8 returned.
pub fn moved_to_night(season: Season, night: Int) -> Season {
  earlier = List.filled(night - 1, Entry { released: 8, returned: 6, chased: 2, example: none })
  (before, after) = (json.encode(season.journal), json.encode(earlier + season.journal))
  saved = json.encode(season).replace(`"night":1,`, `"night":` + "{night},")
  json.decode<Season>(saved.replace(`"journal":` + before, `"journal":` + after))
}

// A dawn's save, edited so that the bird also stares at one more place.
pub fn save_with_stare(season: Season, x: Int, y: Int) -> Text {
  visits = dawn_of(season).visits
  sighting = Sighting { pose: Pose { x, y, hour: 0 }, outline: 5, contrast: 5, texture: 5 }
  stare = Visit { sighting, outcome: :passed_over }
  json.encode(season).replace(json.encode(visits), json.encode(visits + [stare]))
}
