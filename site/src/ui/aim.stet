// Where the moth in hand is being aimed, and how that's drawn over the street.
import browser
import ../paint/picture { Picture, Side }
import ../paint/wings
import ../rules/chalk { Chalk }
import ../rules/layout { Point }
import ../rules/roost { Perch, Roost }
import ../street/street { Street }
import ./light
import ./overlay
import ./picture_view

// `held` is the moth's position in the roost.
pub data Aim { roost: Roost, street: Street, chalk: Chalk, held: Int?, pointer: Point? }

// The position of the settled moth that's under the pointer.
pub fn Aim.hovered(self) -> Int? { @roost.guest_at(try @pointer) }

// Where the moth in hand would settle, if the pointer were pressed now.
pub fn Aim.target(self) -> Perch? {
  index = try @held
  if @hovered() is some(other) and other != index { return none }
  spot = @chalk.spot_for(try @pointer)
  if @roost.refusal(index, spot, @street) is not none { return none }
  Perch { moth: @roost.guests[index].moth, spot }
}

// Where the aim's ring is: on the target, or else the moth under the pointer, or else the pointer.
pub fn Aim.ring(self) -> Point? { @target()?.spot else @spot_of(@hovered()) else @pointer }

// A moth that's being moved is left out while it shows somewhere else.
pub fn Aim.resting(self) -> List<Perch> {
  old_spot = if @target() is none { none } else { @spot_of(@held) }
  @roost.perches().filter(perch => perch.spot != old_spot)
}

fn Aim.spot_of(self, index: Int?) -> Point? { @roost.guests[try index].spot }

// A part of the scene with one more moth in the middle of it.
pub fn preview(scene: Picture, perch: Perch, width: Side, height: Side) -> Picture {
  var part = scene.around(perch.spot.x, perch.spot.y, width, height)
  wings.paint(edit part, perch.moth.looks(), width / 2, height / 2)
  part
}

// `ghost` is the preview of the target. It goes under the same night as everything else.
pub fn Aim.draw(self, pen: CanvasRenderingContext2D, ghost: Picture?, seconds: F64) {
  pen.clear_rect(0, 0, layout.width, layout.height)
  if @target() is some(perch) and ghost is some(part) {
    picture_view.put(pen, part, perch.spot.x - part.width / 2, perch.spot.y - part.height / 2)
  }

  light.draw_night(pen)
  light.draw_circling(pen, @roost.guests, seconds)
  @draw_rings(pen)
}

fn Aim.draw_rings(self, pen: CanvasRenderingContext2D) {
  if @target() is some(perch) {
    return overlay.ring(pen, perch.spot, overlay.gold, is_dashed: true)
  }

  if @spot_of(@held) is some(spot) { overlay.ring(pen, spot, overlay.gold) }
  if @hovered() is some(index) and @spot_of(index) is some(spot) {
    overlay.label(pen, spot, @roost.guests[index].moth.name, overlay.gold)
  } else if @pointer is some(point) {
    color = if @held is none { "rgb(255 255 255 / 0.4)" } else { overlay.red }
    overlay.ring(pen, point, color, is_dashed: true)
  }
}

// Gives the pointer's new place, if the key is an arrow.
pub fn steered(from: Point, event: KeyEvent) -> Point? {
  step = if event.shift { 1 } else { 12 }
  (across, down) = match event.key {
    "ArrowLeft" => (-step, 0)
    "ArrowRight" => (step, 0)
    "ArrowUp" => (0, -step)
    "ArrowDown" => (0, step)
    else => return none
  }

  Point {
    x: (from.x + across).clamp(0, layout.width - 1),
    y: (from.y + down).clamp(0, layout.height - 1),
  }
}
