// A dawn's outcome is saved at once, and its hunt is then played back for the player to watch.
import ./timeline

pub var is_playing = false
pub var seconds = 0.0

pub fn start() {
  @seconds = 0.0
  @is_playing = true
}

pub fn stop() { @is_playing = false }

// Counts the seconds from the start of a hunt, and returns once the bird has left.
pub fn run_clock(visit_count: Int) {
  @seconds = 0.0
  var last_frame = await Window.next_frame()
  while @seconds < timeline.length(visit_count) {
    now = await Window.next_frame()

    // A hidden tab gets no frames, so a long gap counts as a short one.
    @seconds += min(now - last_frame, 250.0) / 1000.0
    last_frame = now
  }
}
