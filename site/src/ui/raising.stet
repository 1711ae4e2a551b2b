// The nursery, where each clutch is fed until its moths come out.
import ../rules/genes { Genes }
import ../rules/moth { Leaf, Moth, meals_to_grow }
import ../rules/nursery { Clutch }
import ../rules/shed { Adult }
import ./game
import ./portrait { Portrait }
import ./twig { Twig }
import ./words

pub view Raising(clutches: [Clutch]) {
  live hungry = clutches.count(clutch => not clutch.is_grown())

  <main class="nursery" tabindex="-1" autofocus>
    <header>
      <hgroup>
        <h2>"Raise the caterpillars"</h2>
        <p role="status">
          if @hungry == 0 {
            "They have all come out."
          } else {
            "Each clutch eats three leaves. A diet tints these moths, but not their young."
          }
        </p>
      </hgroup>
      <button disabled={@hungry == 0} on.click={game.play(season => season.feed_the_rest(:clover))}>
        "Give the rest clover"
      </button>
      <button
        class="primary"
        disabled={@hungry > 0}
        on.click={game.play(season => season.take_out_brood())}
      >
        "Take them to the street"
      </button>
    </header>
    <div class="clutches">
      for box, clutch in clutches key box { <ClutchCard box={box} clutch={clutch}/> }
    </div>
  </main>
}

view ClutchCard(box: Int, clutch: Clutch) {
  live brood = game.season.brood(box, clutch)
  live parents = "{clutch.mother.moth.name} and {clutch.father.moth.name}"

  <section class="panel clutch" aria-label={@parents}>
    <h3>{@parents}</h3>
    <Twig brood={@brood.map(moth => moth.looks())} diet={clutch.diet}/>
    <p class="diet">{diet_so_far(clutch.diet)}</p>
    if clutch.is_grown() {
      <ul class="brood">
        for moth in @brood key moth.name {
          <li class="tile"><Portrait looks={moth.looks()} zoom={3}/><span>{moth.name}</span></li>
        }
      </ul>
    } else {
      <div class="leaves">
        for leaf in Leaf.all {
          <button
            aria-label="Feed {leaf.label} to clutch {box + 1}"
            aria-description={leaf.effect}
            on.click={game.play(season => season.feed(box, leaf))}
          >
            {leaf.label}
            <small>{leaf.effect}</small>
          </button>
        }
      </div>
      <figure class="parents">
        <Portrait looks={on_diet(clutch.mother, clutch)} spot={clutch.mother.rested_at} zoom={3}/>
        <Portrait looks={on_diet(clutch.father, clutch)} spot={clutch.father.rested_at} zoom={3}/>
        <figcaption class="muted hint">
          "Their parents would look like this on the same diet."
        </figcaption>
      </figure>
    }
  </section>
}

fn on_diet(parent: Adult, clutch: Clutch) -> Genes {
  Moth { ..parent.moth, diet: clutch.diet }.looks()
}

fn diet_so_far(diet: [Leaf]) -> Text {
  eaten = words.leaves(diet)
  left = (meals_to_grow - diet.size).with_noun("leaf", "leaves")
  if diet.is_empty() {
    "{left} to go."
  } else if diet.size < meals_to_grow {
    "Fed on {eaten}. {left} to go."
  } else {
    "Raised on {eaten}."
  }
}
