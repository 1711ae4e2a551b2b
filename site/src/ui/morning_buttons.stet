// The dawn's buttons. When a hunt ends by itself, two others take Skip's place unasked, so they're
// guarded against a press that was meant for it.
import browser
import ./game
import ./leaving
import ./replay
import ./way_forward { WayForward }

// They're disabled while this runs.
pub action hold() {
  restart if running

  await next_draw()
  await sleep(1s)
}

pub view MorningButtons() {
  var did_press_begin_early = false

  // A click comes as a press is let go, which may be after the hold. A key's has no count.
  fn is_meant(click: PointerEvent) -> Bool { click.click_count == 0 or not @did_press_begin_early }

  <WayForward on.pointerdown={@did_press_begin_early = replay.is_playing or hold.running}>
    if replay.is_playing {
      <button on.click={replay.stop()}>"Skip to the end"</button>
    } else {
      <button disabled={hold.running} on.click={if is_meant(event) { replay.start() }}>
        "Watch again"
      </button>
      <button
        class="primary"
        disabled={hold.running}
        on.click={if is_meant(event) { leaving.go_home() }}
      >
        if game.season.final_score() is none { "Back to the shed" } else { "End the season" }
      </button>
    }
  </WayForward>
}
