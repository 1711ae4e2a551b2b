import icons { Icon }
import ../bird/memory { Memory }
import ../bird/round { Eagerness }
import ./picture_view { PictureView }

// Shows the very scrap that the bird remembers, and how keen it is for the coming dawn.
pub view BirdCard(memory: Memory?, eagerness: Eagerness? = none) {
  <section class="bird-card" aria-label="The bird">
    if memory is some(known) {
      <PictureView picture={known.scrap} role="img" aria-label="The pattern that the bird knows"/>
    } else {
      <Icon name={icons.bird}/>
    }
    <p>
      if memory is none {
        "The bird knows no pattern yet."
      } else {
        "The bird is watching for this pattern."
      }
      if eagerness is some(keen) {
        " At dawn it has {keen.pecks} pecks, and uses one when its suspicion reaches {keen.threshold}."
      }
    </p>
  </section>
}
