// Which moves Undo can take back.
import ./layout { Point }
import ./moth { Leaf }
import ./season { Season }

// Whether the move that turned `before` into `after` can be taken back. Chalk and dawns are final,
// or Undo would give a day more than six marks, and a night more than one hunt.
pub fn can_take_back(before: Season, after: Season) -> Bool {
  // Going back never gives back a mark, forgets a hunt, leaves the street or shows a dawn again.
  claim if result {
    before.chalk.marks == after.chalk.marks
      and before.journal == after.journal
      and before.seed == after.seed
      and before.final_score() is none
      and before.phase is not :dawn(_)
  }

  before != after
    and before.phase is :dusk(_) | :pairing(_) | :nursery(_)
    and before.seed == after.seed
    and before.journal == after.journal
    and before.chalk == after.chalk
}

// Everything that the player can do within a season. Only the proof below uses it.
type Move =
  | settle(Int, Point)
  | scatter
  | pair(Int, Int)
  | part(Int)
  | lay_eggs
  | feed(Int, Leaf)
  | feed_the_rest(Leaf)
  | take_back_leaf(Int)
  | keep_or_leave(Int, Int)
  | take_out_brood
  | chalk_spot(Point)
  | put_out_lamps
  | go_home

fn after_move(before: Season, move: Move) -> Season {
  var season = copy before
  match move {
    :settle(index, spot) => _ = season.settle(index, spot)
    :scatter => season.scatter()
    :pair(mother, father) => season.pair(mother, father)
    :part(adult) => season.part(adult)
    :lay_eggs => season.lay_eggs()
    :feed(box, leaf) => season.feed(box, leaf)
    :feed_the_rest(leaf) => season.feed_the_rest(leaf)
    :take_back_leaf(box) => season.take_back_leaf(box)
    :keep_or_leave(box, egg) => season.keep_or_leave(box, egg)
    :take_out_brood => season.take_out_brood()
    :chalk_spot(spot) => season.chalk_spot(spot)
    :put_out_lamps => season.put_out_lamps()
    :go_home => season.go_home()
  }

  season
}

pub proof fn all_but_three_moves_can_be_taken_back(before: Season, move: Move) {
  claim if after_move(before, move) returns after {
    can_take_back(before, after)
      == (after != before and move is not :chalk_spot(_) | :put_out_lamps | :go_home)
  }

  // Going back never makes the bird forget what it has learned.
  claim if after_move(before, move) returns after {
    after.memory == before.memory or not can_take_back(before, after)
  }
}
