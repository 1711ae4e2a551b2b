// The season that's being played, which the browser keeps from one visit to the next.
import storage
import worker
import extra/undo { History }
import ../rules/moth { Moth }
import ../rules/season { Season }
import ../rules/slip
import ../rules/trial { Trial }
import ../street/street { Street }

var first_seed = new_seed()

// This isn't saved. It's forgotten when another tab moves, so that Undo can't erase that move.
var history = History<Season>.new(max_steps: 1)

live saved = storage.slot("season", Season(@first_seed), on.outside_change: @history.clear())
live saved_best = storage.slot("best", 0)

pub live season = @saved.value
pub live seed = @season.seed
pub live night = @season.night
pub live chalk = @season.chalk

// This lasts until the first move or a new street. If storage is full, the unreadable text outlasts
// those.
pub live is_save_set_aside = @saved.is_unreadable and @saved.found is none

// In the shed and the nursery, tonight is still to come.
pub live street_night = @season.street_night()
pub live tonight = Street(@seed, @street_night)
pub live bare_street = street.paint(@seed, @street_night)

live memory = @season.memory

// This is slow, so keep its answer in a live value.
pub fn try_on_marks(moths: [Moth]) -> List<Trial> {
  trial.try_moths(@bare_street, moths, @chalk.marks, @memory)
}

// A hunt that's being shown is left out of these, so that they don't give away its end.
pub live journal = if @is_watching and @season.phase is :dawn(_) {
  @season.journal[..@night - 1].list()
} else {
  @season.journal
}

pub live returned = @journal.sum(entry => entry.returned)
pub live chased = @journal.sum(entry => entry.chased)
pub live best = @saved_best.value

pub fn start_over() {
  put_out_lamps.stop()
  @is_watching = false
  keep_best()
  _ = save(copy @season, Season(new_seed()))
}

pub fn go_home() {
  keep_best()
  play(season => season.go_home())
}

fn keep_best() {
  score = @season.final_score() else return
  @saved_best.change(it => it = max(it, score))
}

// A move that changes nothing leaves Undo as it was.
pub fn play(move: fn(edit Season)) {
  before = copy @season
  var next = copy before
  move(edit next)
  if save(before, next) and slip.can_take_back(before, next) { @history.record(before) }
}

pub live can_undo = @history.can_undo()

pub fn undo() {
  var earlier = copy @season
  if @history.undo(edit earlier) { _ = save(copy @season, earlier) }
}

// Another tab may have moved on, and a tab that was asleep won't have heard. Then this saves
// nothing and returns false, and the page shows the newer season.
fn save(before: Season, after: Season) -> Bool {
  // Any change ends the chance to take back the one before it.
  if after != before { @history.clear() }
  @saved.change(it => {
    if it != before { return false }
    it = copy after
    true
  })
}

// A dawn's outcome is saved at once. This is true while it's being shown for the player to watch.
pub var is_watching = false

pub fn watch() { @is_watching = true }
pub fn stop_watching() { @is_watching = false }

// The hunt takes a moment to work out, so a worker does that while the lamps fade.
pub action put_out_lamps() {
  skip if running

  before = copy @season
  faded_at = Clock.now() + 1.2s
  from_worker = if await does_worker_start() {
    await worker.run(() => after_hunt(before))
  } else {
    none
  }

  after = from_worker else after_hunt(before)
  await sleep(max(faded_at - Clock.now(), 0s))
  if save(before, after) { @is_watching = not prefers_stillness() }
}

// A worker's script comes from the server, which may have stalled. Only the start is timed, so that
// a slow device doesn't give up on a hunt that's under way, and have to work it out again.
fn does_worker_start() -> Bool {
  await race(
    () => await worker.run(() => true) else false,
    () => {
      await sleep(1s)
      false
    },
  )
}

fn after_hunt(before: Season) -> Season {
  var after = copy before
  after.put_out_lamps()
  after
}

pub fn prefers_stillness() -> Bool { Window.matches_media("(prefers-reduced-motion: reduce)") }

fn new_seed() -> u32 { u32(Random.below(1_000_000)) }
