// The shed, where the moths that came home are paired.
import icons { Icon }
import ../rules/layout
import ../rules/moth { Moth }
import ../rules/nursery { clutch_size }
import ../rules/shed { Adult, Pair, Shed, max_pairs }
import ./daytime { Daytime }
import ./familiar { FamiliarBadge }
import ./game
import ./portrait { Portrait, plain_card, resting_place }
import ./reading { Reading }
import ./trying
import ./way_forward { UndoButton, WayForward }
import ./words

const double_press_ms = 500.0

// Presses on the pairs' crosses, each of which came within `double_press_ms` of the one before.
data QuickPresses { lowest_box: Int, latest_ms: F64 }

pub view Pairing(shed: Shed) {
  // This moth has been chosen, and is waiting for a mate.
  var suitor: Int? = none
  var presses: QuickPresses? = none

  live untinted = shed.adults.map(adult => Moth { ..adult.moth, diet: [] })
  live trials = game.try_on_marks(@untinted)

  fn choose(index: Int) {
    if not shed.is_single(index) { return game.play(season => season.part(index)) }
    if @suitor is some(first) {
      game.play(season => season.pair(first, index))
      @suitor = none
    } else {
      @suitor = index
    }
  }

  // Parting moves the later pairs up a box, so a press on one of those boxes that comes straight
  // afterward wasn't aimed at the pair that's in it now. Browsers don't count every double press.
  fn press_cross(box: Int, event: PointerEvent) {
    if edit @presses is some(earlier)
        and event.time_stamp - earlier.latest_ms < double_press_ms
        and box >= earlier.lowest_box {
      earlier.latest_ms = event.time_stamp
      return
    }

    @presses = QuickPresses { lowest_box: box, latest_ms: event.time_stamp }
    if event.click_count <= 1 { game.play(season => season.part(shed.pairs[box].mother)) }
  }

  <Daytime on.keydown.escape={@suitor = none}>
    <hgroup>
      <h2>"Pair the adults"</h2>
      <p role="status">{instruction(shed, @suitor)}</p>
    </hgroup>
    <ul class="adults" aria-label="Moths that can breed">
      for index, adult in shed.adults key index {
        <li>
          <AdultCard
            adult={adult}
            box={shed.pairs.find_where(pair => pair.has(index))}
            aria-pressed={index == @suitor or not shed.is_single(index)}
            disabled={shed.is_full() and shed.is_single(index)}
            on.click={choose(index)}
          />
          <Reading trial={@trials[index]} whose={adult.moth.name}/>
        </li>
      }
    </ul>
    <ol class="boxes">
      for box in 0..max_pairs {
        <PairBox shed={shed} pair={shed.pairs.get(box)} on.part={press_cross(box, value)}/>
      }
    </ol>
    <p class="muted hint">
      "Each trait comes from one parent or the other, so pair moths that suit the same wall. Breed more than one look, since the bird learns whichever it finds."
    </p>
    if shed.adults.any(adult => not adult.moth.diet.is_empty()) {
      <p class="muted hint">
        "They're shown without the tint of their diet, which their young won't inherit."
      </p>
    }
    <WayForward>
      <UndoButton on.undo={@suitor = none}/>
      <button
        class="primary"
        disabled={shed.pairs.is_empty()}
        on.click={game.play(season => season.lay_eggs())}
      >
        if shed.pairs.is_empty() { "Lay eggs" } else { "Lay {shed.pairs.size * clutch_size} eggs" }
      </button>
    </WayForward>
  </Daytime>
}

view AdultCard(adult: Adult, box: Int?, ...button) {
  <button
    class="plain tile adult"
    aria-label={adult.moth.name}
    aria-description={words.describe(adult.moth.genes)}
    ...
  >
    <Portrait
      looks={adult.moth.genes}
      backdrop={trying.wall else resting_place(game.night, adult.rested_at, zoom: 3)}
    />
    <FamiliarBadge looks={adult.moth.genes}/>
    if box is some(number) { <span class="pair-number">"Pair {number + 1}"</span> }
    <span><strong>{adult.moth.name}</strong>" · {origin(adult)}"</span>
    <small>{words.describe(adult.moth.genes)}</small>
  </button>
}

view PairBox(shed: Shed, pair: Pair?, on.part: PointerEvent) {
  <li class.vacant={pair is none}>
    if pair is some(both) {
      (mother, father) = (shed.adults[both.mother].moth, shed.adults[both.father].moth)
      <Portrait looks={mother.genes} backdrop={trying.wall else plain_card}/>
      <Portrait looks={father.genes} backdrop={trying.wall else plain_card}/>
      <span>"{mother.name} and {father.name}"</span>
      <button
        class="ghost icon"
        aria-label="Part {mother.name} and {father.name}"
        on.click={on.part(event)}
      >
        <Icon name={icons.x}/>
      </button>
    } else {
      "Room for a pair"
    }
  </li>
}

fn origin(adult: Adult) -> Str {
  spot = adult.rested_at else return "wild"
  layout.surface_at(spot)?.label else "wild"
}

fn instruction(shed: Shed, suitor: Int?) -> Text {
  if suitor is some(index) and shed.adults.get(index) is some(adult) {
    return "Choose a mate for {adult.moth.name}."
  }

  if shed.is_full() { return "Every box has a pair." }
  if shed.adults.size - 2 * shed.pairs.size < 2 { return "There are no more to pair." }
  "Choose two moths. Each pair lays {clutch_size} eggs."
}
