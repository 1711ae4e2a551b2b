// The caterpillars that each pair has left, and what they have eaten.
import json { Json }
import random { Rng }
import ./genes { Genes, takes_after }
import ./moth { Diet, Leaf, meals_to_grow }
import ./shed { Adult, Shed }

pub const clutch_size = 4

pub type Clutch {
  pub readonly mother: Adult,
  pub readonly father: Adult,
  pub readonly eggs: List<Genes>,
  pub readonly diet: Diet,
}
  claim @eggs.size == clutch_size
  // This is about the parents' genes, so what they ate can't be passed on.
  claim every egg in @eggs { takes_after(egg, @mother.moth.genes, @father.moth.genes) }

pub Clutch is Json

fn Clutch.new(mother: Adult, father: Adult, edit rng: Rng) -> Clutch {
  var eggs = List<Genes>()
  for _ in 0..clutch_size {
    eggs.push(genes.cross(mother.moth.genes, father.moth.genes, edit rng))
  }

  Clutch { mother, father, eggs, diet: [] }
}

pub fn Clutch.is_grown(self) -> Bool { @diet.size == meals_to_grow }

// This is the same clutch as `before`, which has eaten as many of the leaves as it had room for.
pub spec fn Clutch.has_eaten(self, before: Clutch, leaves: [Leaf]) -> Bool {
  @mother == before.mother
    and @father == before.father
    and @eggs == before.eggs
    and @diet == before.diet + leaves[..min(leaves.size, 3 - before.diet.size)]
}

// Caterpillars that have spun their cocoons eat nothing more.
pub fn Clutch.feed(edit self, leaf: Leaf) {
  claim @has_eaten(old self, [leaf])

  if not @is_grown() { @diet.push(leaf) }
}

// Each pair has laid one clutch, which hasn't eaten yet.
pub spec fn are_laid_in(clutches: [Clutch], shed: Shed) -> Bool {
  clutches.size == shed.pairs.size and every at, clutch in clutches {
    clutch.mother == shed.adults[shed.pairs[at].mother]
      and clutch.father == shed.adults[shed.pairs[at].father]
      and clutch.diet.is_empty()
  }
}

pub fn lay_eggs(shed: Shed, edit rng: Rng) -> List<Clutch> {
  claim are_laid_in(result, shed)

  var clutches = List<Clutch>()
  for pair in shed.pairs {
    clutches.push(Clutch(shed.adults[pair.mother], shed.adults[pair.father], edit rng))
  }

  clutches
}
