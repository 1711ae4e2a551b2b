// Which moves Undo can take back.
import ./season { Season }

// Whether the move that turned `before` into `after` can be taken back. Chalk and dawns are final,
// or Undo would give a day more than six marks, and a night more than one hunt.
pub fn can_take_back(before: Season, after: Season) -> Bool {
  before != after
    and before.phase is :dusk(_) | :pairing(_) | :nursery(_)
    and before.seed == after.seed
    and before.journal == after.journal
    and before.chalk == after.chalk
}
