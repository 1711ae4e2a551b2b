import site
import ./ui/dusk { Dusk }
import ./ui/ending { Ending }
import ./ui/game
import ./ui/masthead { Masthead }
import ./ui/morning { MorningScreen }
import ./ui/pairing { Pairing }
import ./ui/raising { Raising }

const config = site.Config {
  base: "./",
  wasm: ["site/src/street/street", "site/src/bird/search", "site/src/rules/trial"],
}

view Page() {
  live screen = game.season.phase.name

  // The screens share one window, which would stay where the last of them was scrolled to.
  task open_at_top {
    restart on game.seed, game.night, @screen

    Window.scroll("html", 0, 0)
  }

  <div class="app dark">
    <Masthead/>

    // The key makes a screen forget the moth that's chosen, when it's given another night's moths.
    key = "{game.seed}, night {game.night}"
    match game.season.phase {
      :dusk(roost) => <Dusk key={key} roost={roost}/>
      :dawn(morning) => <MorningScreen key={key} morning={morning}/>
      :pairing(shed) => <Pairing key={key} shed={shed}/>
      :nursery(clutches) => <Raising clutches={clutches}/>
      :over(survivors) => <Ending survivors={survivors}/>
    }
  </div>
}
