// The season's totals so far, and the best score of any season.
import storage
import ./game
import ./replay

live saved_best = storage.slot("best", 0)

// A hunt that's being shown is left out of these, so that they don't give away its end.
pub live journal = if replay.is_playing and game.season.phase is :dawn(_) {
  game.season.journal[..game.night - 1].list()
} else {
  game.season.journal
}

pub live returned = @journal.sum(entry => entry.returned)
pub live chased = @journal.sum(entry => entry.chased)
pub live best = @saved_best.value

// This does nothing until the season's last dawn has come.
pub fn keep_best() {
  score = game.season.final_score() else return
  @saved_best.change(it => it = max(it, score))
}
