// The season that's being played, which the browser keeps from one visit to the next.
import storage
import ../rules/season { Season }
import ../street/street

var first_seed = new_seed()
live saved = storage.slot("season", Season(@first_seed))

pub live season = @saved.value
pub live seed = @season.seed
pub live night = @season.night
pub live bare_street = street.paint(@seed, @night)

pub fn play(move: fn(edit Season)) {
  var next = copy @season
  move(edit next)
  @saved.set(next)
}

fn new_seed() -> u32 { u32(Random.below(1_000_000)) }
