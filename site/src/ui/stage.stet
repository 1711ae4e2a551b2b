import browser
import extra/zoomable { Zoom, Zoomable }
import ../paint/picture { Picture }
import ../rules/layout
import ./picture_view { PictureView }

// The street is two canvases. The lower has just the scene, and `pen` draws on the upper, which has
// everything that's only for the player.
pub view Stage(
  scene: Picture,
  edit pen: CanvasRenderingContext2D?,
  edit zoom: Zoom = Zoom(),
  ...canvas,
) {
  <Zoomable label="Zoom in on the street" zoom={edit @zoom} most={4.0} class="stage">
    <div class="layers">
      <PictureView picture={scene} class="scene" aria-hidden="true"/>
      <canvas
        class="overlay"
        width={layout.width}
        height={layout.height}
        on.mount={@pen = element.get_context("2d")}
        ...
      ></canvas>
    </div>
  </Zoomable>
}
