fn Season.roost(self) -> Roost {
  :dusk(roost) = @phase else panic("it isn't dusk")
  roost
}

fn Season.shed(self) -> Shed {
  :pairing(shed) = @phase else panic("it isn't time to pair")
  shed
}

fn after_first_dawn() -> Season {
  var season = Season(1)
  season.scatter()
  season.put_out_lamps()
  season
}

test "the lamps stay lit until every moth has a spot, and a dawn is counted only once" {
  set_time_limit(120s)
  var season = Season(1)
  expect season.settle(0, Point { x: 200, y: 300 }) is none
  season.put_out_lamps()
  expect season.roost().waiting_count() == 11
  season.scatter()
  season.put_out_lamps()
  season.put_out_lamps()

  // Scattered moths are easy to see, so each of the first dawn's five pecks finds one.
  expect season.journal.map(entry => (entry.released, entry.returned, entry.chased)) == [(12, 7, 5)]
}

test "two pairs give eight moths for the next night, which keep their diets" {
  set_time_limit(120s)
  var season = after_first_dawn()
  season.go_home()
  expect season.shed().adults.map(adult => adult.rested_at is none) == [false; 7][..] + [true; 2]
  season.lay_eggs()
  season.pair(0, 8)
  season.pair(1, 2)
  season.lay_eggs()
  for _ in 0..3 { season.feed(0, :ivy) }
  season.take_out_brood()
  expect season.night == 1
  for _ in 0..3 { season.feed(1, :dock) }
  season.take_out_brood()
  expect season.night == 2
  expect season.roost().moths().map(moth => moth.diet[0]) == [Leaf.ivy; 4][..] + [Leaf.dock; 4]
  expect Set.of(season.roost().moths().map(moth => moth.name)).size == 8
}

test "a season ends when no moth returns" {
  set_time_limit(120s)
  var season = Season { ..Season(1), phase: :dusk(Roost(Season(1).roost().moths()[..1])) }
  expect season.settle(0, Point { x: 680, y: 200 }) is none
  season.put_out_lamps()
  season.go_home()
  expect season.phase == :over([])
}

test "a season ends after the eighth dawn" {
  set_time_limit(120s)
  first = after_first_dawn()
  var season = Season { ..first, night: 8, journal: List.filled(8, first.journal[0]) }
  season.go_home()
  expect season.phase is :over(survivors) and survivors.size == 7
}

test "a season reads back from what's saved" {
  set_time_limit(120s)
  season = after_first_dawn()
  expect json.try_decode<Season>(json.encode(season)) == season
}
