// The top of the page, which has the night, the running totals and the game's own buttons.
import icons { Icon }
import widgets/dialog
import ../rules/season { Season, last_night }
import ./game
import ./journal { Journal }
import ./leaving
import ./score

type Sheet = help | journal

pub view Masthead() {
  var open: Sheet? = none

  fn ask_to_start_over() {
    has_progress = game.season != Season(game.seed) and game.season.phase is not :over(_)
    if not has_progress
        or await dialog.confirm(
          "Leave this street?",
          detail: "This family of moths will be lost.",
          accept: "Leave",
          decline: "Stay",
          is_destructive: true,
        ) {
      leaving.start_over()
    }
  }

  <header class="masthead">
    <h1>"Moths at First Light"</h1>
    <p class="nights">
      <span aria-hidden="true">
        for night in 1..=last_night {
          <i class.past={night < game.night} class.tonight={night == game.night}></i>
        }
      </span>
      "Night {game.night} of {last_night}"
    </p>
    <p class="totals">
      <b>"{score.returned}"</b>" returned, "<b>"{score.chased}"</b>" chased away"
    </p>
    <nav aria-label="Game">
      <button class="ghost" on.click={@open = :help}><Icon name={icons.info}/>"How to play"</button>
      <button class="ghost" on.click={@open = :journal}>
        <Icon name={icons.notebook_pen}/>"Journal"
      </button>
      <button class="ghost" on.click={await ask_to_start_over()}>
        <Icon name={icons.signpost}/>"New street"
      </button>
    </nav>
  </header>
  if @open is some(sheet) {
    <dialog.Dialog aria-labelledby="sheet-title" on.close={@open = none}>
      // The help is long, and would open at its end if Close had the focus.
      <h2 id="sheet-title" tabindex="-1" autofocus={sheet == :help}>
        if sheet == :help { "How to play" } else { "Journal" }
      </h2>
      if sheet == :help { <Help/> } else { <Journal entries={score.journal}/> }
      <footer><button on.click={@open = none}>"Close"</button></footer>
    </dialog.Dialog>
  }
  <dialog.ConfirmDialog/>
}

view Help() {
  <div class="help">
    <p>"Bring as many moths home as you can, over {last_night} nights."</p>
    <ol>
      <li>
        <b>"Hide them."</b>
        " Match each moth's color, bands and speckles to brick, bark or a poster. It rests at the angle it was born with, so look for a grain that runs the same way."
      </li>
      <li>
        <b>"Put out the lamps."</b>
        " The bird sees only the picture that you see. It pecks where an outline, a contrast and a broken texture add up, and it gets keener every dawn."
      </li>
      <li>
        <b>"Pair those that return,"</b>
        " along with two wild moths that turn up each day. Each pair lays eight eggs."
      </li>
      <li>
        <b>"Choose the young."</b>
        " Feed each clutch three leaves, which you can take back. Keep four young for each pair, from any of the clutches, and leave the rest behind."
      </li>
    </ol>
    <p>
      <b>"Try the wall."</b>
      " In the shed and the nursery, pick any spot on tonight's street to see every moth there. You can chalk six spots a day, and can't move them. On a mark each moth shows the points that the bird would give it alone, and fewer is better. The real hunt can differ, since the bird aims by eye and learns as it goes. The marks last until the lamps go out, and a pick beside one goes right to it. At dusk, a mark's button settles the moth in hand there."
    </p>
    <p>
      <b>"Undo a slip."</b>
      " At dusk, in the shed and in the nursery, Undo takes back your last move, and only that one. Chalking a spot and putting out the lamps are final, and chalking also makes the move before it final. A reload leaves nothing to take back."
    </p>
    <p>
      "The bird learns the last pattern that it found, and spots its look-alikes sooner. One slip can give away a whole family of twins, so keep yours varied. An eye marks each moth that it would know."
    </p>
    <p class="muted">
      "On a keyboard, Tab to the street, aim with the arrow keys and press Enter. Hold Shift for small steps."
    </p>
  </div>
}
