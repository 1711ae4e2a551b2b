import browser
import random
import ./paint/wings
import ./rules/genes
import ./rules/layout
import ./street/street
import ./ui/pixels

fn draw(canvas: HTMLCanvasElement) {
  pen = canvas.get_context("2d") else return
  var picture = street.paint(1, 1), rng = random.new(1)
  for y in 200..500 by 70 {
    for x in 100..900 by 78 { wings.paint(edit picture, genes.wild(edit rng), x, y) }
  }

  pixels.put(pen, picture)
}

view Page() {
  <main class="flow">
    <h1>"Moths at First Light"</h1>
    <canvas
      width={layout.width}
      height={layout.height}
      role="img"
      aria-label="The street"
      on.mount={draw(element)}
    ></canvas>
  </main>
}
