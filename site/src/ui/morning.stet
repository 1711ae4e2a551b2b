// The dawn, when the hunt is shown and then left for the player to go over.
import ../rules/dawn { Dawn }
import ../rules/hunt
import ../rules/roost { Perch }
import ../rules/season { Morning }
import ./game
import ./morning_buttons { MorningButtons }
import ./morning_report { MorningReport }
import ./morning_street { MorningStreet }
import ./portrait { Portrait, resting_place }
import ./replay
import ./showing { Fate, Showing, hunt_at }
import ./street_screen { Scenery, StreetScreen }
import ./tray { Tray }

pub view MorningScreen(morning: Morning) {
  var chosen: Size? = none

  live dawn = morning.dawn
  live whole_scene = hunt.scene_of(game.bare_street, @dawn.perches)
  live showing = if replay.is_playing {
    hunt_at(@dawn, replay.seconds)
  } else {
    Showing.result(@chosen else first_found(@dawn))
  }

  live fates = @showing.fates(@dawn)

  task play_hunt {
    run while replay.is_playing

    await replay.run_clock(@dawn.visits.size)
    morning_buttons.hold()
    replay.stop()
  }

  <StreetScreen>
    <Scenery>
      <MorningStreet
        dawn={@dawn}
        whole_scene={@whole_scene}
        showing={@showing}
        on.choose={@chosen = value}
      />
      <Tray label="This morning's moths">
        for index, perch in @dawn.perches key index {
          <li>
            <FateTile
              perch={perch}
              fate={@fates[index]}
              aria-pressed={@showing == :result(index)}
              disabled={@showing is :hunt(_, _)}
              on.click={@chosen = index}
            />
          </li>
        }
      </Tray>
    </Scenery>
    <aside class="panel">
      <hgroup>
        <h2>
          if @showing is :hunt(_, _) { "The bird is here" } else { "The bird has gone" }
        </h2>
        <p role="status">{tally(@fates)}</p>
      </hgroup>
      <MorningReport morning={morning} whole_scene={@whole_scene} showing={@showing}/>
      <MorningButtons/>
    </aside>
  </StreetScreen>
}

view FateTile(perch: Perch, fate: Fate, ...button) {
  <button class="plain tile fate-{fate.name}" aria-label="{perch.moth.name}, {fate.label}" ...>
    <Portrait looks={perch.moth.looks()} backdrop={resting_place(game.night, perch.spot)}/>
    <span>{perch.moth.name}</span>
  </button>
}

fn tally(fates: [Fate]) -> Text {
  chased = fates.count(fate => fate == :chased)
  rest = if fates.has(:resting) { "still resting" } else { "returned" }
  "{fates.size - chased} {rest}, and {chased} chased away."
}

// The position of the first moth that was chased, or else just of the first moth.
fn first_found(dawn: Dawn) -> Size {
  for visit in dawn.visits {
    if visit.outcome is :chased(index) { return index }
  }

  0
}
