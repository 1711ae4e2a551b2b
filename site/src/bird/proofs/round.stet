// What's true of every round, and so of every hunt.
part of round

// Two rounds of the same pixels can only part ways after a peck has turned out differently.
pub proof fn only_a_flush_can_change_a_round(
  first: [Stop],
  second: [Stop],
  scene: Picture,
  known: Memory?,
  eagerness: Eagerness,
  count: Size,
) {
  require is_begun(first, scene, known, eagerness), is_begun(second, scene, known, eagerness)
  require count < first.size, count < second.size
  require every at in 0..count { first[at].flew_up == second[at].flew_up }
  claim first[..count] == second[..count] and first[count].move == second[count].move

  if count > 0 {
    only_a_flush_can_change_a_round(first, second, scene, known, eagerness, count - 1)
  }
}

// The bird pecks at just what reaches its threshold, and no more often than it may.
pub proof fn pecks_are_rationed(
  stops: [Stop],
  scene: Picture,
  known: Memory?,
  eagerness: Eagerness,
) {
  require is_begun(stops, scene, known, eagerness)
  claim every stop in stops {
    (stop.move.act == :peck) == (stop.move.sighting.suspicion() >= eagerness.threshold)
  }

  claim count_of(:peck, stops) <= eagerness.pecks and count_of(:stare, stops) <= 2

  if stops.size > 0 {
    pecks_are_rationed(stops[..stops.size - 1], scene, known, eagerness)
  }
}

// If the bird leaves with a peck to spare, nowhere that it hasn't been reaches its threshold.
pub proof fn no_peck_is_held_back(
  stops: [Stop],
  scene: Picture,
  known: Memory?,
  eagerness: Eagerness,
) {
  require is_whole(stops, scene, known, eagerness), count_of(:peck, stops) < eagerness.pecks
  require move_after(scene, known, eagerness, stops) returns _
  claim every place in places_after(scene, known, stops) {
    if is_fresh(place.pose, stops) { place.suspicion() < eagerness.threshold }
  }
}

// Each stop's points are for what's really at that place, with the last find before it in mind.
pub proof fn each_stop_is_explained(
  stops: [Stop],
  scene: Picture,
  known: Memory?,
  eagerness: Eagerness,
) {
  require is_begun(stops, scene, known, eagerness)
  claim every at, stop in stops {
    is_explained(stop.move.sighting, scene, memory_after(stops[..at], scene, known))
  }
}
