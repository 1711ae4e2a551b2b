import icons { Icon }
import ../rules/genes { Genes }
import ../rules/hunt
import ./game

// Whether the bird will know this moth, since it looks like the last one that was found.
pub fn is_familiar(looks: Genes) -> Bool {
  game.memory is some(known) and hunt.looks_familiar(known, looks)
}

pub view FamiliarBadge(looks: Genes) {
  if is_familiar(looks) {
    <span class="familiar" role="img" aria-label="The bird knows this look">
      <Icon name={icons.eye}/>
    </span>
  }
}
