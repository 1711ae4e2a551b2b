// When each part of a hunt is shown. The hunt itself is already decided, and this only paces it.
const visit_seconds = 1.8
const leaving_seconds = 1.2

// These are seconds into a visit. The bird flies in, peers, and then pecks.
pub const lands_at = 0.6
pub const pecks_at = 1.4

pub fn length(visit_count: Int) -> F64 { start_of(visit_count) + leaving_seconds }

pub fn start_of(visit: Int) -> F64 { F64(visit) * visit_seconds }

// The visit that's under way. It's past the last one while the bird is leaving.
pub fn visit_at(seconds: F64) -> Int { (seconds / visit_seconds).floor().to_int_clamped() }

// How many visits have shown their outcome.
pub fn decided_count(seconds: F64) -> Int { visit_at(seconds - pecks_at) + 1 }

test decided_count {
  0.0  => 0
  1.39 => 0
  1.41 => 1
  3.19 => 1
  3.21 => 2
}
