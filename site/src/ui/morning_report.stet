// The report follows the bird while it hunts, and afterward tells of the moth that's selected.
import ../bird/memory { Memory }
import ../bird/retina { Retina }
import ../bird/round
import ../paint/picture { Picture }
import ../rules/finding
import ../rules/season { Morning, eagerness_on }
import ./bird_card { BirdCard }
import ./game
import ./report { Report }
import ./showing { Showing }

pub view MorningReport(morning: Morning, whole_scene: Picture, showing: Showing) {
  live dawn = morning.dawn
  live retina = Retina(whole_scene)
  live shown = match showing {
    :hunt(visit, _) => finding.of_visit(@dawn, visit)
    :result(selected) => finding.of_moth(@dawn, @retina, @memory_now, selected)
  }

  live decided = showing.decided_count(@dawn)
  live memory_now = memory_at(@decided)
  live memory_then = if @shown?.visit is some(at) { memory_at(at) } else { @memory_now }

  fn memory_at(visit_count: Int) -> Memory? {
    round.memory_after(@dawn.stops()[..visit_count], whole_scene, morning.memory_before)
  }

  if @shown is some(shown) {
    <Report
      key={shown.sighting.pose}
      finding={shown}
      scene={whole_scene}
      retina={@retina}
      memory={@memory_then}
      threshold={eagerness_on(game.night).threshold}
      is_pending={shown.visit is some(at) and at >= @decided}
    />
  }
  <BirdCard memory={@memory_now}/>
}
