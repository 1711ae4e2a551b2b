import ../paint/wings
import ../rules/genes { Genes }
import ../rules/samples { plain }

const faint = Genes { ..plain, shade: 11, bands: 8 }

// From left to right, these are a faint moth, a glaring one and a middling one.
fn three_moths() -> Picture {
  var scene = Picture.painted(300, 110, (_, _) => wings.ground_color(plain))
  wings.paint(edit scene, faint, 60, 55)
  wings.paint(edit scene, Genes { ..plain, shade: 0 }, 150, 55)
  wings.paint(edit scene, Genes { ..plain, shade: 15 }, 240, 55)
  scene
}

const tireless = Eagerness { threshold: 0, pecks: 12 }

fn flush_next(edit bird: Round) -> Sighting {
  move = bird.next_move() else panic("there's nothing left to see")
  bird.note(Stop { move, flew_up: true })
  move.sighting
}

test "the bird goes to the plainest moth first, and to each only once" {
  var bird = Round(three_moths(), none, tireless)
  expect List.filled_by(3, _ => flush_next(edit bird).pose.x) == [150, 240, 60]
  expect bird.next_move() is none
}

test "a new pattern takes the place of the one before" {
  scene = three_moths()
  var bird = Round(scene, Memory(scene, Pose { x: 240, y: 55, hour: 0 }), tireless)
  find = search.sighting_at(Retina(scene), Pose { x: 60, y: 55, hour: 0 })
  bird.note(Stop { move: Move { act: :peck, sighting: find }, flew_up: true })
  likenesses = [60, 150, 240].map(x => bird.places.first_where(seen => seen.pose.x == x)?.likeness)
  expect likenesses == [24, 0, 0]
}

fn moves_of(eagerness: Eagerness) -> List<(Act, Int)> {
  var bird = Round(three_moths(), none, eagerness)
  while bird.next_move() is some(move) { bird.note(Stop { move, flew_up: move.act == :peck }) }

  bird.stops.map(stop => (stop.move.act, stop.move.sighting.pose.x))
}

test "the bird pecks until its pecks are gone, and stares at no more than two places" {
  expect moves_of(Eagerness { threshold: 0, pecks: 2 }) == [(:peck, 150), (:peck, 240)]
  expect moves_of(Eagerness { threshold: 0, pecks: 0 }) == []
  expect moves_of(Eagerness { threshold: 400, pecks: 9 }) == [(:stare, 150), (:stare, 240)]
}

test "a wasted peck teaches the bird nothing" {
  var bird = Round(three_moths(), none, tireless)
  move = bird.next_move() else panic("there are three moths to see")
  bird.note(Stop { move, flew_up: false })
  expect bird.in_mind is none and bird.next_move()?.sighting.likeness == 0
}
