// The dawn, when the hunt is shown and then left for the player to go over.
import browser
import ../bird/memory { Memory }
import ../bird/retina { Retina }
import ../bird/round
import ../rules/dawn { Dawn }
import ../rules/finding
import ../rules/hunt
import ../rules/layout { Point }
import ../rules/roost { Perch }
import ../rules/season { Morning, eagerness_on }
import ./bird_card { BirdCard }
import ./chase
import ./game
import ./leaving
import ./overlay
import ./portrait { Portrait, resting_place }
import ./replay
import ./report { Report }
import ./stage { Stage }
import ./timeline

table Fate | label: Str {
  resting  | "resting"
  returned | "returned"
  chased   | "chased away"
}

pub view MorningScreen(morning: Morning) {
  var pen: CanvasRenderingContext2D? = none
  var seconds = 0.0
  var chosen: Size? = none
  var did_press_begin_early = false

  live dawn = morning.dawn
  live decided = if replay.is_playing {
    min(timeline.decided_count(@seconds), @dawn.visits.size)
  } else {
    @dawn.visits.size
  }

  live fates = fates_so_far(@dawn, @decided, replay.is_playing)
  live whole_scene = hunt.scene_of(game.bare_street, @dawn.perches)
  live scene = if replay.is_playing {
    hunt.scene_of(game.bare_street, still_resting(@dawn, @fates))
  } else {
    @whole_scene
  }

  live retina = Retina(@whole_scene)

  // The report follows the bird while it hunts, and afterward shows the moth that's chosen.
  live visit = min(timeline.visit_at(@seconds - timeline.lands_at), @dawn.visits.size - 1)
  live selected = @chosen else first_found(@dawn)
  live shown = if replay.is_playing {
    finding.of_visit(@dawn, @visit)
  } else {
    finding.of_moth(@dawn, @retina, @memory_now, @selected)
  }

  live memory_now = memory_at(@decided)
  live memory_then = if @shown?.visit is some(at) { memory_at(at) } else { @memory_now }

  fn memory_at(visit_count: Int) -> Memory? {
    round.memory_after(@dawn.stops()[..visit_count], @whole_scene, morning.memory_before)
  }

  fn choose_at(point: Point) {
    if replay.is_playing { return }
    if @dawn.perches.find_where(perch => perch.spot.is_within(31, point)) is some(index) {
      @chosen = index
    }
  }

  task play_hunt {
    run while replay.is_playing

    @seconds = 0.0
    var last_frame = await Window.next_frame()
    while @seconds < timeline.length(@dawn.visits.size) {
      now = await Window.next_frame()

      // A hidden tab gets no frames, so a long gap counts as a short one.
      @seconds += min(now - last_frame, 250.0) / 1000.0
      last_frame = now
    }

    hold_buttons()
    replay.stop()
  }

  // The other buttons take Skip's place unasked, so a press that was meant for it may be on its
  // way.
  action hold_buttons() {
    restart if running

    await next_draw()
    await sleep(1s)
  }

  // A click comes as a press is let go, which may be after the hold. A key's has no count.
  fn is_meant(click: PointerEvent) -> Bool { click.click_count == 0 or not @did_press_begin_early }

  fn watch_again() {
    @seconds = 0.0
    replay.start()
  }

  task draw {
    restart on @pen, replay.is_playing, @dawn, @seconds, @selected

    if @pen is some(pen) {
      pen.clear_rect(0, 0, layout.width, layout.height)
      if replay.is_playing {
        chase.draw(pen, @dawn, @seconds)
      } else {
        draw_fates(pen, @dawn, @selected)
      }
    }
  }

  <main class="play" tabindex="-1" autofocus>
    <section class="scenery">
      <Stage
        scene={@scene}
        pen={edit @pen}
        role="presentation"
        on.click={choose_at(stage.point_of(event))}
      />
      <ul class="tray" aria-label="This morning's moths">
        for index, perch in @dawn.perches key index {
          <li>
            <FateTile
              perch={perch}
              fate={@fates[index]}
              aria-pressed={not replay.is_playing and index == @selected}
              disabled={replay.is_playing}
              on.click={@chosen = index}
            />
          </li>
        }
      </ul>
    </section>
    <aside class="panel">
      <hgroup>
        <h2>
          if replay.is_playing { "The bird is here" } else { "The bird has gone" }
        </h2>
        <p role="status">{tally(@fates)}</p>
      </hgroup>
      if @shown is some(shown) {
        <Report
          key={shown.sighting.pose}
          finding={shown}
          scene={@whole_scene}
          retina={@retina}
          memory={@memory_then}
          threshold={eagerness_on(game.night).threshold}
          is_pending={replay.is_playing and @decided <= @visit}
        />
      }
      <BirdCard memory={@memory_now}/>
      <footer
        class="way-forward"
        on.pointerdown={@did_press_begin_early = replay.is_playing or hold_buttons.running}
      >
        if replay.is_playing {
          <button on.click={replay.stop()}>"Skip to the end"</button>
        } else {
          <button disabled={hold_buttons.running} on.click={if is_meant(event) { watch_again() }}>
            "Watch again"
          </button>
          <button
            class="primary"
            disabled={hold_buttons.running}
            on.click={if is_meant(event) { leaving.go_home() }}
          >
            if game.season.final_score() is not none {
              "End the season"
            } else {
              "Back to the shed"
            }
          </button>
        }
      </footer>
    </aside>
  </main>
}

view FateTile(perch: Perch, fate: Fate, ...button) {
  <button class="plain tile fate-{fate.name}" aria-label="{perch.moth.name}, {fate.label}" ...>
    <Portrait looks={perch.moth.looks()} backdrop={resting_place(game.night, perch.spot)}/>
    <span>{perch.moth.name}</span>
  </button>
}

// Gives away no more than the first `decided` visits have shown.
fn fates_so_far(dawn: Dawn, decided: Int, is_bird_here: Bool) -> List<Fate> {
  List.filled_by(dawn.perches.size, index => {
    if dawn.visits[..decided].any(visit => visit.outcome == :chased(index)) { return Fate.chased }
    if is_bird_here { Fate.resting } else { Fate.returned }
  })
}

fn still_resting(dawn: Dawn, fates: [Fate]) -> List<Perch> {
  var resting = List<Perch>()
  for index, perch in dawn.perches {
    if fates[index] != :chased { resting.push(perch) }
  }

  resting
}

fn tally(fates: [Fate]) -> Text {
  chased = fates.count(fate => fate == :chased)
  rest = if fates.has(:resting) { "still resting" } else { "returned" }
  "{fates.size - chased} {rest}, and {chased} chased away."
}

// The position of the first moth that was chased, or else just of the first moth.
fn first_found(dawn: Dawn) -> Size {
  for visit in dawn.visits {
    if visit.outcome is :chased(index) { return index }
  }

  0
}

fn draw_fates(pen: CanvasRenderingContext2D, dawn: Dawn, selected: Int) {
  for index, perch in dawn.perches {
    overlay.ring(pen, perch.spot, if dawn.is_chased(index) { overlay.red } else { overlay.green })
  }

  if dawn.perches.get(selected) is some(perch) {
    overlay.label(pen, perch.spot, perch.moth.name, overlay.gold)
  }
}
