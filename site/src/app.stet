import site
import ./ui/dusk { Dusk }
import ./ui/game
import ./ui/morning { MorningScreen }
import ./ui/pairing { Pairing }
import ./ui/raising { Raising }

const config = site.Config { base: "./", wasm: ["site/src/street/street", "site/src/bird/search"] }

view Page() {
  <div class="app dark">
    <header class="masthead"><h1>"Moths at First Light"</h1></header>
    match game.season.phase {
      :dusk(roost) => <Dusk roost={roost}/>
      :dawn(morning) => <MorningScreen morning={morning}/>
      :pairing(shed) => <Pairing shed={shed}/>
      :nursery(clutches) => <Raising clutches={clutches}/>
      else => {}
    }
  </div>
}
