import site
import ./ui/dusk { Dusk }
import ./ui/ending { Ending }
import ./ui/game
import ./ui/masthead { Masthead }
import ./ui/morning { MorningScreen }
import ./ui/pairing { Pairing }
import ./ui/raising { Raising }

const config = site.Config { base: "./", wasm: ["site/src/street/street", "site/src/bird/search"] }

view Page() {
  <div class="app dark">
    <Masthead/>
    match game.season.phase {
      // The key makes the screen forget the moth in hand when the street changes.
      :dusk(roost) => <Dusk key={game.seed} roost={roost}/>
      :dawn(morning) => <MorningScreen morning={morning}/>
      :pairing(shed) => <Pairing shed={shed}/>
      :nursery(clutches) => <Raising clutches={clutches}/>
      :over(survivors) => <Ending survivors={survivors}/>
    }
  </div>
}
