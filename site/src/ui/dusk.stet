// The evening, when each moth is given a spot.
import browser
import ../paint/picture { Picture, Side }
import ../paint/wings
import ../rules/hunt
import ../rules/layout { Point }
import ../rules/roost { Guest, Perch, Refusal, Roost }
import ../rules/season { eagerness_on }
import ./bird_card { BirdCard }
import ./game
import ./light
import ./marks
import ./picture_view { PictureView }
import ./portrait { Portrait }
import ./stage { Stage }
import ./words

const middle_of_street = Point { x: 488, y: 330 }

table advice(refusal: Refusal) -> Str {
  :nothing_to_rest_on => "A moth can rest only on brick, bark or posters."
  :crowded            => "That's too close to another moth."
}

pub view Dusk(roost: Roost) {
  var pen: CanvasRenderingContext2D? = none
  var chosen: Int? = none
  var pointer: Point? = none
  var notice = ""

  // The moth in hand is the one that was chosen, or else the next that needs a spot.
  live held = if @chosen is some(index) and index < roost.guests.size {
    index
  } else {
    roost.guests.find_where(guest => guest.spot is none)
  }

  live hovered = if @pointer is some(point) { roost.guest_at(point) } else { none }
  live target = target_for(roost, @held, @pointer)
  live is_carrying = @target is not none
  live resting = perches_except(roost, if @is_carrying { @held } else { none })
  live scene = hunt.scene_of(game.bare_street, @resting)

  fn press(point: Point) {
    @notice = ""
    if roost.guest_at(point) is some(index) and index != @held { return choose(index) }
    index = @held else return
    spot = layout.resting_place_near(point) else point
    if roost.refusal(index, spot) is some(refusal) {
      @notice = advice(refusal)
      return
    }

    game.play(season => _ = season.settle(index, spot))
    @chosen = none
  }

  fn choose(index: Int) {
    @chosen = index
    @notice = ""
  }

  fn steer(event: KeyEvent) {
    from = @pointer else middle_of_street
    step = if event.shift { 1 } else { 12 }
    match event.key {
      "ArrowLeft" => @pointer = nudged(from, -step, 0)
      "ArrowRight" => @pointer = nudged(from, step, 0)
      "ArrowUp" => @pointer = nudged(from, 0, -step)
      "ArrowDown" => @pointer = nudged(from, 0, step)
      "Enter" | " " => press(from)
      else => return
    }

    event.prevent_default()
    event.stop_propagation()
  }

  task draw {
    restart on @pen, @target, @pointer, @held, @scene

    if @pen is some(pen) {
      draw_street(pen, @scene, @target)
      draw_marks(pen, roost, @held, @target, @pointer)
    }
  }

  <main
    class="play"
    tabindex="-1"
    autofocus
    class.lamps-out={game.put_out_lamps.running}
    inert={game.put_out_lamps.running}
    on.keydown.escape={@chosen = none}
  >
    <section class="scenery">
      <Stage
        scene={@scene}
        pen={edit @pen}
        tabindex="0"
        role="button"
        aria-label="The street. Aim with the arrow keys, and press Enter to settle a moth."
        on.pointermove={if not event.touch { @pointer = marks.point_of(event) }}
        on.pointerleave={@pointer = none}
        on.click={if event.click_count <= 1 { press(marks.point_of(event)) }}
        on.keydown={steer(event)}
        on.blur={@pointer = none}
      />
      <ul class="tray" aria-label="Tonight's moths">
        for index, guest in roost.guests key index {
          <li><GuestButton guest={guest} is_held={index == @held} on.click={choose(index)}/></li>
        }
      </ul>
    </section>
    <aside class="panel">
      <hgroup>
        <h2>"Choose their spots"</h2>
        <p role="status" class="instruction" class.warning={not @notice.is_empty()}>
          if @notice.is_empty() { {instruction(roost, @held)} } else { {@notice} }
        </p>
      </hgroup>
      if roost.guests.get(@held else @hovered else 0) is some(guest) {
        <Loupe guest={guest} target={@target}/>
      }
      <BirdCard memory={game.season.memory} eagerness={eagerness_on(game.night)}/>
      <footer>
        <button
          disabled={roost.waiting_count() == 0}
          on.click={
            game.play(season => season.scatter())
            @chosen = none
            @notice = ""
          }
        >
          "Scatter the rest"
        </button>
        <button
          class="primary"
          disabled={roost.waiting_count() > 0}
          on.click={game.put_out_lamps()}
        >
          "Put out the lamps"
        </button>
      </footer>
    </aside>
  </main>
}

view GuestButton(guest: Guest, is_held: Bool, on.click) {
  <button
    class="plain tile"
    aria-pressed={is_held}
    aria-label="{guest.moth.name}, {whereabouts(guest)}"
    on.click={on.click()}
  >
    <Portrait looks={guest.moth.looks()} spot={guest.spot}/>
    <span>{guest.moth.name}</span>
  </button>
}

// Shows the moth as it will look at first light, on the spot that's being aimed at if there is one.
view Loupe(guest: Guest, target: Perch?) {
  live spot = target?.spot else guest.spot

  <figure class="loupe">
    if @spot is some(spot) {
      <PictureView
        picture={preview(game.bare_street, Perch { moth: guest.moth, spot }, 132, 92)}
        aria-hidden="true"
      />
    } else {
      <Portrait looks={guest.moth.looks()} zoom={4}/>
    }
    <figcaption>
      <strong>{guest.moth.name}</strong>" {words.describe(guest.moth.looks())}"
    </figcaption>
  </figure>
}

fn instruction(roost: Roost, held: Int?) -> Text {
  guest = roost.guests[held else return "Every moth has a spot. Pick one up to move it."]
  if guest.spot is not none { return "Pick a new spot for {guest.moth.name}." }
  "Find a wall that looks like {guest.moth.name}. {roost.waiting_count()} to go."
}

fn whereabouts(guest: Guest) -> Text {
  surface = layout.surface_at(guest.spot else return "waiting") else return "waiting"
  "on the {surface.label}"
}

// Where the moth in hand would settle, if the pointer were pressed now.
fn target_for(roost: Roost, held: Int?, pointer: Point?) -> Perch? {
  (index, point) = (try held, try pointer)
  if roost.guest_at(point) is some(other) and other != index { return none }
  spot = try layout.resting_place_near(point)
  if roost.refusal(index, spot) is none {
    Perch { moth: roost.guests[index].moth, spot }
  } else {
    none
  }
}

fn perches_except(roost: Roost, lifted: Int?) -> List<Perch> {
  left_spot = if lifted is some(index) { roost.guests[index].spot } else { none }
  roost.perches().filter(perch => perch.spot != left_spot)
}

fn preview(scene: Picture, perch: Perch, width: Side, height: Side) -> Picture {
  var part = scene.around(perch.spot.x, perch.spot.y, width, height)
  wings.paint(edit part, perch.moth.looks(), width / 2, height / 2)
  part
}

// The moth in hand is painted just as it would rest, under the same night as everything else.
fn draw_street(pen: CanvasRenderingContext2D, scene: Picture, target: Perch?) {
  pen.clear_rect(0, 0, layout.width, layout.height)
  if target is some(perch) {
    picture_view.put(pen, preview(scene, perch, 64, 64), perch.spot.x - 32, perch.spot.y - 32)
  }

  light.draw_night(pen, 1.0)
}

fn draw_marks(
  pen: CanvasRenderingContext2D,
  roost: Roost,
  held: Int?,
  target: Perch?,
  pointer: Point?,
) {
  if target is some(perch) {
    return marks.ring(pen, perch.spot, marks.gold, is_dashed: true)
  }

  if held is some(index) and roost.guests[index].spot is some(spot) {
    marks.ring(pen, spot, marks.gold)
  }

  point = pointer else return
  if roost.guest_at(point) is some(index) and roost.guests[index].spot is some(spot) {
    marks.label(pen, spot, roost.guests[index].moth.name, marks.gold)
  } else {
    marks.ring(
      pen,
      point,
      if held is none { "rgb(255 255 255 / 0.4)" } else { marks.red },
      is_dashed: true,
    )
  }
}

fn nudged(point: Point, across: Int, down: Int) -> Point {
  Point {
    x: (point.x + across).clamp(0, layout.width - 1),
    y: (point.y + down).clamp(0, layout.height - 1),
  }
}
