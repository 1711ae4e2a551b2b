// The ways to leave a dawn or a street. Either can end the season, so each keeps its score first.
import ./game
import ./lamps
import ./replay
import ./score

pub fn go_home() {
  score.keep_best()
  game.play(season => season.go_home())
}

pub fn start_over() {
  lamps.put_out.stop()
  replay.stop()
  score.keep_best()
  game.begin_new_season()
}
