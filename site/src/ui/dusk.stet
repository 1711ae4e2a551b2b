// The evening, when each moth is given a spot.
import browser
import ../rules/hunt
import ../rules/layout { Point }
import ../rules/roost { Guest, Perch, Roost }
import ../rules/season { eagerness_on }
import ./aim { Aim, preview }
import ./bird_card { BirdCard }
import ./familiar { FamiliarBadge, is_familiar }
import ./game
import ./lamps
import ./motion
import ./picker { Picker }
import ./picture_view { PictureView }
import ./portrait { Portrait, resting_place }
import ./street_screen { Scenery, StreetScreen }
import ./tray { Tray }
import ./way_forward { UndoButton, WayForward }
import ./words

pub view Dusk(roost: Roost) {
  var pen: CanvasRenderingContext2D? = none
  var chosen: Int? = none
  var pointer: Point? = none
  var notice = ""
  var seconds = 0.0

  // The moth in hand is the one that was chosen, or else the next that needs a spot.
  live held = if @chosen is some(index) and index < roost.guests.size {
    index
  } else {
    roost.guests.find_where(guest => guest.spot is none)
  }

  live aiming = Aim {
    roost,
    street: game.tonight,
    chalk: game.chalk,
    held: @held,
    pointer: @pointer,
  }

  live target = @aiming.target()
  live resting = @aiming.resting()
  live scene = hunt.scene_of(game.bare_street, @resting)
  live ghost = @target.map(perch => preview(@scene, perch, 64, 64))

  live in_hand = @held.map(index => roost.guests[index].moth)
  live points = match @in_hand {
    some(moth) => game.try_on_marks([moth])[0].sightings.map(sighting => sighting.suspicion())
    none => []
  }

  live moths = roost.moths()
  live has_familiar = @moths.any(moth => is_familiar(moth.looks()))

  fn press(point: Point) {
    if roost.guest_at(point) is some(index) and index != @held { return choose(index) }
    settle(game.chalk.spot_for(point))
  }

  fn settle(spot: Point) {
    @notice = ""
    index = @held else return
    if roost.refusal(index, spot, game.tonight) is some(refusal) {
      @notice = words.advice(refusal)
      return
    }

    game.play(season => _ = season.settle(index, spot))
    @chosen = none
  }

  fn choose(index: Int) {
    @chosen = index
    @notice = ""
  }

  fn scatter() {
    game.play(season => season.scatter())
    let_go()
  }

  fn let_go() {
    @chosen = none
    @notice = ""
  }

  // The picture moves only while some moth is still circling a lamp.
  task draw {
    restart on @pen, @aiming, @ghost

    if @pen is some(pen) {
      @aiming.draw(pen, @ghost, @seconds)
      while roost.waiting_count() > 0 and not motion.prefers_stillness() {
        @seconds = await Window.next_frame() / 1000.0
        @aiming.draw(pen, @ghost, @seconds)
      }
    }
  }

  <StreetScreen
    class.lamps-out={lamps.put_out.running}
    inert={lamps.put_out.running}
    on.keydown.escape={@chosen = none}
  >
    <Scenery>
      <Picker
        scene={@scene}
        pen={edit @pen}
        pointer={edit @pointer}
        ring={@aiming.ring()}
        points={@points}
        purpose="settle a moth"
        on.pick={press(value)}
      />
      <Tray label="Tonight's moths">
        for index, guest in roost.guests key index {
          <li><GuestButton guest={guest} is_held={index == @held} on.click={choose(index)}/></li>
        }
      </Tray>
    </Scenery>
    <aside class="panel">
      <hgroup>
        <h2>"Choose their spots"</h2>
        <p role="status" class="instruction" class.warning={not @notice.is_empty()}>
          if @notice.is_empty() { {instruction(roost, @held)} } else { {@notice} }
        </p>
      </hgroup>
      if roost.guests.get(@held else @aiming.hovered() else 0) is some(guest) {
        <Loupe guest={guest} target={@target}/>
      }
      if game.night == 1 {
        <p class="muted hint">
          "When the lamps go out, a bird will search this street for outlines and broken textures. The moths that it misses come home to breed."
        </p>
      }
      if @has_familiar {
        <p class="muted hint">
          "An eye marks each moth that looks like the bird's last find. Those need the best spots."
        </p>
      }
      <BirdCard memory={game.memory} eagerness={eagerness_on(game.night)}/>
      <WayForward>
        // A new street has no marks, so this has their buttons' room, and the street stays put as
        // it goes.
        if game.is_save_set_aside {
          <p role="alert" class="set-aside warning">
            "Your saved season couldn't be read, so this is a new street."
          </p>
        }
        if @in_hand is some(moth) and not @points.is_empty() {
          <MarkButtons name={moth.name} points={@points} on.pick={settle(game.chalk.marks[value])}/>
        }
        <UndoButton on.undo={let_go()}/>
        <button disabled={roost.waiting_count() == 0} on.click={scatter()}>
          "Scatter the rest"
        </button>
        <button class="primary" disabled={roost.waiting_count() > 0} on.click={lamps.put_out()}>
          "Put out the lamps"
        </button>
      </WayForward>
    </aside>
  </StreetScreen>
}

view GuestButton(guest: Guest, is_held: Bool, on.click) {
  <button
    class="plain tile"
    aria-pressed={is_held}
    aria-label="{guest.moth.name}, {whereabouts(guest)}"
    on.click={on.click()}
  >
    <Portrait looks={guest.moth.looks()} backdrop={resting_place(game.night, guest.spot)}/>
    <FamiliarBadge looks={guest.moth.looks()}/>
    <span>{guest.moth.name}</span>
  </button>
}

// On a phone the marks themselves are too small to hit, and their tags may cover each other.
view MarkButtons(name: Str, points: [Int], on.pick: Int) {
  <div class="mark-buttons" role="group" aria-label="Points for {name} alone">
    for at, own in points key at {
      <button
        aria-label="Mark {at + 1}, {own.with_noun("point")}"
        aria-description="Settles {name} there."
        on.click={on.pick(at)}
      >
        <small>"Mark {at + 1}"</small>
        <b>"{own}"</b>
      </button>
    }
  </div>
}

// Shows the moth as it will look at first light, on the spot that's being aimed at if there is one.
view Loupe(guest: Guest, target: Perch?) {
  live spot = target?.spot else guest.spot

  <figure class="loupe">
    if @spot is some(spot) {
      <PictureView
        picture={preview(game.bare_street, Perch { moth: guest.moth, spot }, 132, 92)}
        aria-hidden="true"
      />
    } else {
      <Portrait looks={guest.moth.looks()} backdrop={:card(zoom: 4)}/>
    }
    <figcaption>
      <strong>"{guest.moth.name}."</strong>" {words.describe(guest.moth.looks())}"
    </figcaption>
  </figure>
}

fn instruction(roost: Roost, held: Int?) -> Text {
  guest = roost.guests[held else return "Every moth has a spot. Pick one up to move it."]
  if guest.spot is not none { return "Pick a new spot for {guest.moth.name}." }
  "Find a wall that looks like {guest.moth.name}. {roost.waiting_count()} to go."
}

fn whereabouts(guest: Guest) -> Text {
  surface = layout.surface_at(guest.spot else return "waiting") else return "waiting"
  "on the {surface.label}"
}
