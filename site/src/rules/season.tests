import ../testing/seasons { dawn_of, morning_of, roost_of, shed_of }
import ../testing/street_1

test "the lamps stay lit until every moth has a spot, and a dawn is counted only once" {
  set_time_limit(120s)
  var season = Season(1)
  expect season.settle(0, Point { x: 200, y: 300 }) is none
  season.put_out_lamps()
  expect roost_of(season).waiting_count() == 11
  season.scatter()
  season.put_out_lamps()
  season.put_out_lamps()

  // Scattered moths are easy to see, so each of the first dawn's five pecks finds one.
  expect season.journal.map(entry => (entry.released, entry.returned, entry.chased)) == [(12, 7, 5)]
}

test "two pairs give eight moths for the next night, which keep their diets" {
  set_time_limit(120s)
  var season = street_1.shed()
  expect shed_of(season).adults.map(adult => adult.rested_at is none) == [false; 7][..] + [true; 2]
  season.lay_eggs()
  season.pair(0, 8)
  season.pair(1, 2)
  season.lay_eggs()
  for _ in 0..3 { season.feed(0, :ivy) }
  season.take_out_brood()
  expect season.night == 1
  for _ in 0..3 { season.feed(1, :dock) }
  season.take_out_brood()
  expect season.night == 2
  expect roost_of(season).moths().map(moth => moth.diet[0]) == [Leaf.ivy; 4][..] + [Leaf.dock; 4]
  expect Set.of(roost_of(season).moths().map(moth => moth.name)).size == 8
}

test "a season ends when no moth returns" {
  set_time_limit(120s)
  var season = Season { ..Season(1), phase: :dusk(Roost(roost_of(Season(1)).moths()[..1])) }
  expect season.settle(0, Point { x: 680, y: 200 }) is none
  season.put_out_lamps()
  season.go_home()
  expect season.phase == :over([])
}

test "a season ends after the eighth dawn" {
  set_time_limit(120s)
  first = street_1.dawn()
  var season = Season { ..first, night: 8, journal: List.filled(8, first.journal[0]) }
  season.go_home()
  expect season.phase is :over(survivors) and survivors.size == 7
}

test "a season reads back from what's saved" {
  set_time_limit(120s)
  season = street_1.dawn()
  expect json.try_decode<Season>(json.encode(season)) == season
}

test "through a whole season, the bird carries its last find forward and every moth is counted" {
  set_time_limit(300s)
  var season = Season(3), released = 0
  while season.phase is :dusk(_) {
    (known, count) = (copy season.memory, roost_of(season).guests.size)
    released += count
    season.scatter()
    season.put_out_lamps()
    morning = morning_of(season)
    scene = hunt.scene_of(street.paint(3, season.night), morning.dawn.perches)
    finds = morning.dawn.visits.filter(visit => visit.outcome is :chased(_))
    expect morning.memory_before == known
    expect season.memory == Memory(scene, finds[finds.size - 1].sighting.pose)
    expect season.journal[season.night - 1].chased == finds.size
    season.go_home()
    for first in [0, 2, 4] { season.pair(first, first + 1) }
    season.lay_eggs()
    season.feed_the_rest(:clover)
    season.take_out_brood()
  }

  expect season.phase is :over(_) and season.night > 3
  expect season.journal.sum(entry => entry.returned + entry.chased) == released
}

test "the pattern that the bird learned yesterday counts from its first peck today" {
  set_time_limit(120s)
  first = street_1.dawn()
  :chased(index) = dawn_of(first).visits[4].outcome else panic("the fifth peck finds a moth")
  last_found = dawn_of(first).perches[index]
  var season = Season { ..first, night: 2, phase: :dusk(Roost([last_found.moth])) }
  expect season.settle(0, last_found.spot) is none
  season.put_out_lamps()
  expect dawn_of(season).visits[0].sighting.likeness >= 22
}

test "a saved dawn is refused if its journal is wrong, or a moth is in the sky or on another" {
  set_time_limit(120s)
  season = street_1.dawn()
  saved = json.encode(season)
  home = dawn_of(season).fates().returned.map(perch => json.encode(perch.spot))
  damaged = [
    saved.replace(`"returned":7,"chased":5`, `"returned":12,"chased":0`),
    saved.replace(home[0], `{"x":700,"y":20}`),
    saved.replace(home[0], home[1]),
  ]

  expect damaged.map(text => json.try_decode<Season>(text) is none) == [true, true, true]
}

test "after the dawn too, a save is refused if its journal differs from the moths that came home" {
  set_time_limit(120s)
  first = street_1.dawn()
  for night in [1, 8] {
    var season = Season { ..first, night, journal: List.filled(night, first.journal[0]) }
    season.go_home()
    saved = json.encode(season)
    expect json.try_decode<Season>(saved) == season
    expect json.try_decode<Season>(
      saved.replace(`"returned":7,"chased":5`, `"returned":8,"chased":4`)
    ) is none
  }
}

test "a day's six marks are shared by shed and nursery, and change no egg, scattering or hunt" {
  set_time_limit(120s)
  var plain = street_1.shed()
  for first in [0, 2, 4] { plain.pair(first, first + 1) }
  var chalked = copy plain
  row = List.filled_by(7, step => Point { x: 100 + 20 * step, y: 200 })
  for spot in row[..4] { chalked.chalk_spot(spot) }
  plain.lay_eggs()
  chalked.lay_eggs()
  for spot in row[4..] { chalked.chalk_spot(spot) }
  expect chalked.chalk.marks == row[..6] and chalked.phase == plain.phase

  var both = [plain, chalked]
  for edit season in both {
    season.feed_the_rest(:clover)
    season.take_out_brood()
    season.scatter()
  }

  expect both[1].chalk.marks == row[..6]
  for edit season in both {
    season.put_out_lamps()
    season.go_home()
  }

  expect both[1] == both[0] and both[1].night == 2 and both[1].chalk.left() == 6
}

test "nothing can be chalked at dusk or at dawn" {
  set_time_limit(120s)
  for before in [Season(1), street_1.dawn()] {
    var season = copy before
    season.chalk_spot(Point { x: 200, y: 300 })
    expect season == before
  }
}
