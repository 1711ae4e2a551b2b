import site
import ./ui/dusk { Dusk }
import ./ui/game

const config = site.Config { base: "./", wasm: ["site/src/street/street"] }

view Page() {
  <div class="app dark">
    <header class="masthead"><h1>"Moths at First Light"</h1></header>
    if game.season.phase is :dusk(roost) { <Dusk roost={roost}/> }
  </div>
}
