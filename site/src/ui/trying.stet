// The spot that the day's moths are being tried on. It's kept from the shed to the nursery, and
// isn't saved.
import ../rules/layout { Point }
import ../rules/roost { Refusal }
import ./game
import ./portrait

data Pick { seed: u32, night: Int, point: Point }

var last_pick: Pick? = none

pub fn pick(point: Point) {
  @last_pick = Pick { seed: game.seed, night: game.night, point }
}

live is_todays = @last_pick?.seed == game.seed and @last_pick?.night == game.night
live picked = if @is_todays { @last_pick?.point } else { none }

pub live refusal = refusal_of(@picked)
pub live spot = target_of(@picked)

// The position of the mark that the spot is on, if it's on one.
pub live mark = game.chalk.marks.find_where(each_mark => each_mark == @spot)

// Every portrait has the same wall behind it, so that's painted once.
pub live wall = @spot.map(point => portrait.wall_at(game.tonight, point))

// Where a pick goes, unless it's refused.
pub fn target_of(point: Point?) -> Point? {
  if refusal_of(point) is none { game.chalk.spot_for(try point) } else { none }
}

fn refusal_of(point: Point?) -> Refusal? {
  roost.refusal_by(game.tonight, game.chalk.spot_for(try point))
}
