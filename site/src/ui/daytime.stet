// What the shed and the nursery share: the coming night's street, to try their moths against.
import browser
import icons { Icon }
import ../rules/layout { Point }
import ../rules/season { eagerness_on }
import ../street/posters
import ./bird_card { BirdCard }
import ./game
import ./overlay
import ./picker { Picker }
import ./trying
import ./words

const invitation = "This is tonight's street. Pick a spot to see every moth there. Looking is free."

// `children` fill the panel beside the street.
pub view Daytime(children: view(), ...main) {
  <main class="daytime" tabindex="-1" autofocus ...>
    <div class="outlook">
      <ComingStreet/>
      <aside class="notes">
        if posters.next_pasting(game.night) is some(corner) {
          <p class="forecast">
            <Icon name={icons.paint_roller}/>"The {corner} poster will be pasted over tonight."
          </p>
        }
        <p class="muted hint">
          "On a chalk mark, each moth shows the points of suspicion that the bird would give it alone there. The real hunt can differ, since the bird aims by eye and learns as it goes."
        </p>
        <BirdCard memory={game.memory} eagerness={eagerness_on(game.street_night)}/>
        <p class="muted hint">
          "An eye marks each moth that looks like the bird's last find, which it will spot sooner."
        </p>
      </aside>
    </div>
    <section class="panel">children()</section>
  </main>
}

view ComingStreet() {
  var pen: CanvasRenderingContext2D? = none
  var pointer: Point? = none

  live target = trying.target_of(@pointer)
  live ring = @target else @pointer

  task draw {
    restart on @pen, @ring, @target, trying.spot

    if @pen is some(pen) {
      pen.clear_rect(0, 0, layout.width, layout.height)
      if trying.spot is some(spot) { overlay.ring(pen, spot, overlay.gold) }
      if @ring is some(middle) {
        overlay.ring(
          pen,
          middle,
          if @target is none { overlay.red } else { overlay.gold },
          is_dashed: true,
        )
      }
    }
  }

  <section class="trying" aria-label="Tonight's street">
    <Picker
      scene={game.bare_street}
      pen={edit @pen}
      pointer={edit @pointer}
      ring={@ring}
      purpose="try a spot"
      on.pick={trying.pick(value)}
    />
    <p role="status" class.warning={trying.refusal is not none}>{report()}</p>
    <ChalkBox/>
  </section>
}

view ChalkBox() {
  live left = game.chalk.left()

  fn chalk_spot() {
    spot = trying.spot else return
    game.play(season => season.chalk_spot(spot))
  }

  <div class="chalk-box">
    <button
      class="small"
      disabled={not (trying.spot is some(spot) and game.chalk.can_add(spot, game.tonight))}
      on.click={chalk_spot()}
    >
      "Chalk this spot"
    </button>
    <span class="marks-left">"{@left.with_noun("mark")} left"</span>
    for at, mark in game.chalk.marks key at {
      <button
        class="small number"
        aria-label="Try mark {at + 1}"
        aria-pressed={at == trying.mark}
        on.click={trying.pick(mark)}
      >
        "{at + 1}"
      </button>
    }
  </div>
}

fn report() -> Text {
  if trying.refusal is some(refusal) { return words.advice(refusal) }
  surface = layout.surface_at(trying.spot else return invitation) else return invitation
  at = trying.mark else return "Trying a spot on the {surface.label}."
  threshold = eagerness_on(game.street_night).threshold
  "Mark {at + 1}, on the {surface.label}. The bird's threshold at dawn is {threshold}. Press a moth's points to see the four cues."
}
