// The street, for picking a spot on by mouse, touch or keyboard.
import browser
import extra/gestures { Taps }
import extra/zoomable { Zoom }
import ../paint/picture { Picture }
import ../rules/layout { Point }
import ./aim { steered }
import ./framing
import ./game
import ./stage { Stage }

// `ring` is where the pointer's aim is drawn, which the keyboard keeps in view. `points` are
// written by the chalk marks.
pub view Picker(
  scene: Picture,
  edit pen: CanvasRenderingContext2D?,
  edit pointer: Point?,
  ring: Point?,
  points: [Int] = [],
  purpose: Str,
  on.pick: Point,
) {
  var zoom = Zoom()
  var key_presses = 0
  var taps = Taps()

  // The second half of a double press is dropped. Browsers count clicks, but not always taps.
  fn click(event: PointerEvent) {
    if not @taps.is_double(event) and event.click_count <= 1 { on.pick(stage.point_of(event)) }
  }

  fn steer(event: KeyEvent) {
    from = @pointer else framing.first_aim(@zoom)
    if event.key is "Enter" | " " {
      // The view may have been moved since the aim was.
      show_aim()
      on.pick(from)
    } else {
      @pointer = steered(from, event) else return
    }

    @key_presses += 1
    event.prevent_default()
    event.stop_propagation()
  }

  fn show_aim() {
    if ring is some(middle) { @zoom = framing.showing_ring(@zoom, middle) }
  }

  // A pick can move the ring too, and `steer` sees only where it was before that.
  task follow_keyboard {
    restart on @key_presses

    show_aim()
  }

  <Stage
    scene={scene}
    pen={edit @pen}
    zoom={edit @zoom}
    double_press_zooms={false}
    chalk={game.chalk.marks}
    points={points}
    tabindex="0"
    role="button"
    aria-label="The street. Aim with the arrow keys, and press Enter to {purpose}."
    on.pointermove={if not event.touch { @pointer = stage.point_of(event) }}
    on.pointerleave={@pointer = none}
    on.click={click(event)}
    on.keydown={steer(event)}
    on.blur={@pointer = none}
  />
}
