import icons { Icon }
import ../rules/genes { Genes }
import ../rules/hunt
import ./game

// Warns that the bird will know this moth, since it looks like the last one that was found.
pub view FamiliarBadge(looks: Genes) {
  live memory = game.season.memory

  if @memory is some(known) and hunt.looks_familiar(known, looks) {
    <span class="familiar" role="img" aria-label="The bird knows this look">
      <Icon name={icons.eye}/>
    </span>
  }
}
