import browser
import ./rules/layout
import ./street/street
import ./ui/pixels

fn draw(canvas: HTMLCanvasElement) {
  pen = canvas.get_context("2d") else return
  pixels.put(pen, street.paint(1))
}

view Page() {
  <main class="flow">
    <h1>"Moths at First Light"</h1>
    <canvas
      width={layout.width}
      height={layout.height}
      role="img"
      aria-label="The street"
      on.mount={draw(element)}
    ></canvas>
  </main>
}
