import ../paint/color { rgb }
import ../street/street
import ./layout { Point }
import ./moth { Moth }
import ./samples { plain }

const keen = Eagerness { threshold: 33, pecks: 12 }

// Each of these suits the bare bark of street 1, and the first suits it best.
const bark_family = [
  Genes { shade: 7, hue: 6, bands: 4, spacing: 9, speckles: 5, motif: :straight, angle: 9 },
  Genes { shade: 7, hue: 6, bands: 4, spacing: 18, speckles: 8, motif: :arched, angle: 3 },
  Genes { shade: 6, hue: 6, bands: 14, spacing: 6, speckles: 6, motif: :wavy, angle: 9 },
  Genes { shade: 7, hue: 6, bands: 3, spacing: 1, speckles: 3, motif: :swept, angle: 3 },
]

const bark_spots = [(456, 400), (522, 404), (454, 470), (520, 474)]

fn perch_at(x: Int, y: Int, looks: Genes) -> Perch {
  Perch { moth: Moth { name: "At {x}, {y}", genes: looks }, spot: Point { x, y } }
}

fn on_bark(family: [Genes]) -> List<Perch> {
  List.filled_by(family.size, at => perch_at(bark_spots[at].0, bark_spots[at].1, family[at]))
}

fn chased_count(found: Hunt) -> Int { found.dawn.fates().chased.size }

test "one moth is safe on bark, and is found on brick, on a poster, or turned across the grain" {
  set_time_limit(120s)
  suited = bark_family[0]
  perches = [
    perch_at(456, 400, suited),
    perch_at(520, 474, Genes { ..suited, angle: 0 }),
    perch_at(200, 360, suited),
    perch_at(830, 270, suited),
  ]

  // Each is released alone, so that the bird can't learn one from another.
  bare = street.paint(1, 1)
  expect perches.map(perch => chased_count(hunt(bare, [perch], none, keen))) == [0, 1, 1, 1]
}

test "when one of a family is found, its twins go with it, but varied relatives are safe" {
  set_time_limit(120s)
  bare = street.paint(1, 1)
  twins = on_bark([bark_family[0]; 4])
  stray = perch_at(200, 360, bark_family[0])
  expect chased_count(hunt(bare, twins, none, keen)) == 0
  expect chased_count(hunt(bare, twins + [stray], none, keen)) == 5
  expect chased_count(hunt(bare, on_bark(bark_family) + [stray], none, keen)) == 2
}

test "the bird keeps its last find until the next dawn, and forgets it for a newer one" {
  set_time_limit(120s)
  bare = street.paint(1, 1)
  twins = on_bark([bark_family[0]; 2])
  learned = hunt(bare, [perch_at(200, 360, bark_family[0])], none, keen).memory
  expect learned is some(known)
    and bark_family.map(looks => looks_familiar(known, looks)) == [true, false, false, false]
  expect hunt(bare, [], learned, keen).memory == learned
  expect chased_count(hunt(bare, twins, learned, keen)) == 2

  // A glaring decoy is found first, and puts the twins out of the bird's mind.
  decoy = perch_at(200, 360, Genes { ..plain, shade: 20 })
  expect hunt(bare, twins + [decoy], learned, keen).dawn.fates().chased == [decoy]
}

test "the bird goes by paint alone: other genes that look the same are treated the same" {
  set_time_limit(120s)
  bare = street.paint(1, 1)
  by_birth = perch_at(200, 360, Genes { ..plain, shade: 13 })
  by_diet = Perch {
    ..by_birth,
    moth: Moth { name: "Fed", genes: plain, diet: [:willow, :willow, :willow] },
  }

  expect hunt(bare, [by_birth], none, keen).dawn.visits
    == hunt(bare, [by_diet], none, keen).dawn.visits
}

test "the bird pecks at what reaches its threshold, and only stares at what falls short" {
  set_time_limit(120s)
  (bare, perches) = (street.paint(1, 1), [perch_at(200, 360, plain)])
  suspicion = hunt(bare, perches, none, keen).dawn.visits[0].sighting.suspicion()
  first_outcomes = [suspicion, suspicion + 1].map(threshold => {
    hunt(bare, perches, none, Eagerness { ..keen, threshold }).dawn.visits[0].outcome
  })

  expect first_outcomes == [:chased(0), :passed_over]
}

test "the bird stops when it has used its pecks" {
  glaring = on_bark([Genes { ..plain, shade: 20 }; 4])
  expect chased_count(hunt(street.paint(1, 1), glaring, none, Eagerness { ..keen, pecks: 3 })) == 3
}

test "a moth that's only a painting draws the same peck as a real one, and teaches nothing" {
  set_time_limit(120s)
  (bare, perches) = (street.paint(2, 1), [perch_at(200, 360, plain)])
  (real, painted) = (hunt(bare, perches, none, keen), hunt(scene_of(bare, perches), [], none, keen))
  expect real.dawn.visits[0].outcome == :chased(0) and real.memory is not none
  expect painted.dawn.visits[0].sighting == real.dawn.visits[0].sighting
  expect painted.dawn.visits[0].outcome == :nothing_there and painted.memory is none
}

test "the scene has each moth whole on its own spot, even as close as two may be" (
  first: Moth,
  second: Moth,
) {
  wall = Picture.painted(140, 70, (x, y) => rgb(x, y, 90.0))
  perches = [
    Perch { moth: first, spot: Point { x: 35, y: 34 } },
    Perch { moth: second, spot: Point { x: 98, y: 35 } },
  ]

  scene = scene_of(wall, perches)
  for perch in perches {
    var alone = wall.around(perch.spot.x, perch.spot.y, 63, 63)
    wings.paint(edit alone, perch.moth.looks(), 31, 31)
    expect scene.around(perch.spot.x, perch.spot.y, 63, 63) == alone
  }
}
