// The nursery, where each clutch is fed until its moths come out, and the best are kept.
import icons { Icon }
import ../rules/genes { Genes }
import ../rules/moth { Leaf, Moth, meals_to_grow }
import ../rules/nursery { Clutch, kept_per_pair }
import ./daytime { Daytime }
import ./familiar { FamiliarBadge }
import ./game
import ./portrait { Portrait, plain_card, resting_place }
import ./reading { Reading }
import ./trying
import ./twig { Twig }
import ./way_forward { UndoButton, WayForward }
import ./words

pub view Raising(clutches: [Clutch]) {
  live hungry = clutches.count(clutch => not clutch.is_grown())

  <Daytime>
    <hgroup>
      <h2>"Raise the caterpillars"</h2>
      <p role="status">
        if @hungry == 0 {
          "They have all come out. Press one to keep it or leave it behind."
        } else {
          "Each clutch eats three leaves. A diet tints these moths, but not their young."
        }
      </p>
    </hgroup>
    <div class="clutches">
      for box, clutch in clutches key box { <ClutchCard box={box} clutch={clutch}/> }
    </div>
    <WayForward>
      <p role="status" class="quota" class.warning={nursery.shortfall(clutches) != 0}>
        {quota(clutches)}
      </p>
      <UndoButton/>
      <button disabled={@hungry == 0} on.click={game.play(season => season.feed_the_rest(:clover))}>
        "Give the rest clover"
      </button>
      <button
        class="primary"
        disabled={not nursery.are_ready(clutches)}
        on.click={game.play(season => season.take_out_brood())}
      >
        "Take them to the street"
      </button>
    </WayForward>
  </Daytime>
}

view ClutchCard(box: Int, clutch: Clutch) {
  live brood = clutch.young().map(moth => moth.looks())
  live parents = "{clutch.mother.moth.name} and {clutch.father.moth.name}"

  // Until the young come out, their parents stand in for them.
  live shown = if clutch.is_grown() {
    clutch.young()
  } else {
    [clutch.mother, clutch.father].map(parent => Moth { ..parent.moth, diet: clutch.diet })
  }

  live trials = game.try_on_marks(@shown)

  <section class="clutch" aria-label={@parents}>
    <h3>{@parents}</h3>
    <Twig brood={@brood} diet={clutch.diet}/>
    <div class="meals">
      <p class="diet">{diet_so_far(clutch.diet)}</p>
      <button
        class="ghost small"
        aria-label="Take back a leaf from clutch {box + 1}"
        disabled={clutch.diet.is_empty()}
        on.click={game.play(season => season.take_back_leaf(box))}
      >
        <Icon name={icons.undo_2}/>"Take back a leaf"
      </button>
    </div>
    if clutch.is_grown() {
      <ul class="brood">
        for egg, looks in @brood key egg {
          <li>
            <YoungCard
              looks={looks}
              number={egg + 1}
              is_kept={clutch.kept.has(egg)}
              aria-label="Keep egg {egg + 1} of clutch {box + 1}"
              on.click={game.play(season => season.keep_or_leave(box, egg))}
            />
            <Reading trial={@trials[egg]} whose="egg {egg + 1} of clutch {box + 1}"/>
          </li>
        }
      </ul>
    } else {
      <div class="leaves">
        for leaf in Leaf.all {
          <button
            aria-label="Feed {leaf.label} to clutch {box + 1}"
            aria-description={leaf.effect}
            on.click={game.play(season => season.feed(box, leaf))}
          >
            {leaf.label}
            <small>{leaf.effect}</small>
          </button>
        }
      </div>
      <figure class="parents">
        for at, parent in [clutch.mother, clutch.father] key at {
          <div>
            <Portrait
              looks={@shown[at].looks()}
              backdrop={trying.wall else resting_place(game.night, parent.rested_at, zoom: 3)}
            />
            <Reading trial={@trials[at]} whose="{parent.moth.name} on this diet"/>
          </div>
        }
        <figcaption class="muted hint">
          "Their parents would look like this on the same diet."
        </figcaption>
      </figure>
    }
  </section>
}

view YoungCard(looks: Genes, number: Int, is_kept: Bool, ...button) {
  <button
    class="plain tile young"
    aria-pressed={is_kept}
    aria-description={words.describe(looks)}
    ...
  >
    <Portrait looks={looks} backdrop={trying.wall else plain_card}/>
    <FamiliarBadge looks={looks}/>
    <span>
      if is_kept { <Icon name={icons.check}/>"{number} · kept" } else { "{number} · not kept" }
    </span>
  </button>
}

fn quota(clutches: [Clutch]) -> Text {
  (wanted, short) = (kept_per_pair * clutches.size, nursery.shortfall(clutches))
  kept = "{wanted - short} of {wanted} kept."
  if short == 0 { return kept }
  if short > 0 { "{kept} Keep {short} more." } else { "{kept} Keep {-short} fewer." }
}

fn diet_so_far(diet: [Leaf]) -> Text {
  eaten = words.leaves(diet)
  left = (meals_to_grow - diet.size).with_noun("leaf", "leaves")
  if diet.is_empty() {
    "{left} to go."
  } else if diet.size < meals_to_grow {
    "Fed on {eaten}. {left} to go."
  } else {
    "Raised on {eaten}."
  }
}
