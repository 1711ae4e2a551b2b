// A dawn's outcome is saved at once, and its hunt is then played back for the player to watch.

pub var is_playing = false

pub fn start() { @is_playing = true }
pub fn stop() { @is_playing = false }
