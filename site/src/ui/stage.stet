import browser
import extra/zoomable { Zoom, Zoomable }
import ../paint/picture { Picture }
import ../rules/layout { Point }
import ./chalk_marks { ChalkMarks }
import ./picture_view { PictureView }

// The street is two canvases. The lower has just the scene, and `pen` draws on the upper, which has
// everything that's only for the player, apart from the chalk.
pub view Stage(
  scene: Picture,
  edit pen: CanvasRenderingContext2D?,
  edit zoom: Zoom = Zoom(),
  double_press_zooms: Bool = true,
  chalk: [Point] = [],
  points: [Int] = [],
  ...canvas,
) {
  // Zoomable's double press can't be turned off. It zooms as the pointer lifts, so the zoom is
  // noted just before it hears a lift, and put back just after, before anything is painted.
  var zoom_before_lift = Zoom()

  <Zoomable
    label="Zoom in on the street"
    zoom={edit @zoom}
    most={4.0}
    class="stage"
    on.mount={element.on_pointerup(_ => @zoom_before_lift = @zoom, capture: true)}
    on.pointerup={if not double_press_zooms { @zoom = @zoom_before_lift }}
  >
    <div class="layers">
      <PictureView picture={scene} class="scene" aria-hidden="true"/>
      <canvas
        class="overlay"
        width={layout.width}
        height={layout.height}
        on.mount={@pen = element.get_context("2d")}
        ...
      ></canvas>
      if not chalk.is_empty() {
        <ChalkMarks marks={chalk} points={points} scale={@zoom.scale}/>
      }
    </div>
  </Zoomable>
}

// Where a pointer is on the street, which may be drawn at any size.
pub fn point_of(event: PointerEvent) -> Point {
  Point {
    x: (event.x * F64(layout.width) / event.width).round().to_int_clamped(0, layout.width - 1),
    y: (event.y * F64(layout.height) / event.height).round().to_int_clamped(0, layout.height - 1),
  }
}
