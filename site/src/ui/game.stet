// The season that's being played, which the browser keeps from one visit to the next, and Undo.
import storage
import extra/undo { History }
import ../rules/moth { Moth }
import ../rules/season { Season }
import ../rules/slip
import ../rules/trial { Trial }
import ../street/street { Street }

var first_seed = new_seed()

// This isn't saved. It's forgotten when another tab moves, so that Undo can't erase that move.
var history = History<Season>.new(max_steps: 1)

live saved = storage.slot("season", Season(@first_seed), on.outside_change: @history.clear())

pub live season = @saved.value
pub live seed = @season.seed
pub live night = @season.night
pub live chalk = @season.chalk
pub live memory = @season.memory

// This lasts until the first move or a new street. If storage is full, the unreadable text outlasts
// those.
pub live is_save_set_aside = @saved.is_unreadable and @saved.found is none

// In the shed and the nursery, tonight is still to come.
pub live street_night = @season.street_night()
pub live tonight = Street(@seed, @street_night)
pub live bare_street = street.paint(@seed, @street_night)

// This is slow, so keep its answer in a live value.
pub fn try_on_marks(moths: [Moth]) -> List<Trial> {
  trial.try_moths(@bare_street, moths, @chalk.marks, @memory)
}

pub fn begin_new_season() { _ = save(copy @season, Season(new_seed())) }

// A move that changes nothing leaves Undo as it was.
pub fn play(move: fn(edit Season)) {
  before = copy @season
  var next = copy before
  move(edit next)
  if save(before, next) and slip.can_take_back(before, next) { @history.record(before) }
}

pub live can_undo = @history.can_undo()

pub fn undo() {
  var earlier = copy @season
  if @history.undo(edit earlier) { _ = save(copy @season, earlier) }
}

// Another tab may have moved on, and a tab that was asleep won't have heard. Then this saves
// nothing and returns false, and the page shows the newer season.
pub fn save(before: Season, after: Season) -> Bool {
  // Any change ends the chance to take back the one before it.
  if after != before { @history.clear() }
  @saved.change(it => {
    if it != before { return false }
    it = copy after
    true
  })
}

fn new_seed() -> u32 { u32(Random.below(1_000_000)) }
