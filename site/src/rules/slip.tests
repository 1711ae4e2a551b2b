import ./layout { Point }

test "settling and scattering can be taken back, unless they changed nothing" {
  var season = Season(3)
  for (index, x, is_a_move) in [(0, 200, true), (0, 200, false), (1, 245, false), (0, 300, true)] {
    before = copy season
    _ = season.settle(index, Point { x, y: 300 })
    expect can_take_back(before, season) == is_a_move
  }

  for is_a_move in [true, false] {
    before = copy season
    season.scatter()
    expect can_take_back(before, season) == is_a_move
  }
}

test "the hunt, going home, chalking and a new street are final" {
  set_time_limit(120s)
  var dusk = Season(3)
  dusk.scatter()
  var dawn = copy dusk
  dawn.put_out_lamps()
  var shed = copy dawn
  shed.go_home()
  var chalked = copy shed
  chalked.chalk_spot(Point { x: 200, y: 300 })
  for (before, after) in [(dusk, dawn), (dawn, shed), (shed, chalked), (dusk, Season(4))] {
    expect before != after and not can_take_back(before, after)
  }
}
