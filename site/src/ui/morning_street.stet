// The street at dawn, with the bird on it or else a ring round each moth.
import browser
import ../paint/picture { Picture }
import ../rules/dawn { Dawn }
import ../rules/hunt
import ../rules/layout { Point }
import ./chase
import ./game
import ./overlay
import ./replay
import ./showing { Showing }
import ./stage { Stage }

// `whole_scene` has every moth. `on.choose` gets the position of one that's clicked after the hunt.
pub view MorningStreet(dawn: Dawn, whole_scene: Picture, showing: Showing, on.choose: Size) {
  var pen: CanvasRenderingContext2D? = none

  live on_street = showing.on_street(dawn)
  live scene = if @on_street == dawn.perches {
    whole_scene
  } else {
    hunt.scene_of(game.bare_street, @on_street)
  }

  fn choose_at(point: Point) {
    index = dawn.perches.find_where(perch => perch.spot.is_within(31, point)) else return
    if showing is :result(_) { on.choose(index) }
  }

  task draw {
    restart on @pen, dawn, showing, replay.seconds

    if @pen is some(pen) {
      pen.clear_rect(0, 0, layout.width, layout.height)
      match showing {
        :hunt(_, _) => chase.draw(pen, dawn, replay.seconds)
        :result(selected) => draw_fates(pen, dawn, selected)
      }
    }
  }

  <Stage
    scene={@scene}
    pen={edit @pen}
    role="presentation"
    on.click={choose_at(stage.point_of(event))}
  />
}

fn draw_fates(pen: CanvasRenderingContext2D, dawn: Dawn, selected: Int) {
  for index, perch in dawn.perches {
    overlay.ring(pen, perch.spot, if dawn.is_chased(index) { overlay.red } else { overlay.green })
  }

  if dawn.perches.get(selected) is some(perch) {
    overlay.label(pen, perch.spot, perch.moth.name, overlay.gold)
  }
}
