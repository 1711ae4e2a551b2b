// Putting out the lamps, which is the one move that takes time.
import worker
import ../rules/season { Season }
import ./game
import ./motion
import ./replay

// The hunt takes a moment to work out, so a worker does that while the lamps fade.
pub action put_out() {
  skip if running

  before = copy game.season
  faded_at = Clock.now() + 1.2s
  from_worker = if await does_worker_start() {
    await worker.run(() => after_hunt(before))
  } else {
    none
  }

  after = from_worker else after_hunt(before)
  await sleep(max(faded_at - Clock.now(), 0s))
  if not game.save(before, after) { return }
  if motion.prefers_stillness() { replay.stop() } else { replay.start() }
}

// A worker's script comes from the server, which may have stalled. Only the start is timed, so that
// a slow device doesn't give up on a hunt that's under way, and have to work it out again.
fn does_worker_start() -> Bool {
  await race(
    () => await worker.run(() => true) else false,
    () => {
      await sleep(1s)
      false
    },
  )
}

fn after_hunt(before: Season) -> Season {
  var after = copy before
  after.put_out_lamps()
  after
}
