// The caterpillars that each pair has left, and what they have eaten.
import json { Json }
import random { Rng }
import ./genes { Genes, takes_after }
import ./moth { Diet, Leaf, meals_to_grow }
import ./shed { Adult, Shed }

pub const clutch_size = 4

pub type Clutch {
  pub readonly mother: Adult,
  pub readonly father: Adult,
  pub readonly eggs: List<Genes>,
  pub readonly diet: Diet,
}
  claim @eggs.size == clutch_size
  // This is about the parents' genes, so what they ate can't be passed on.
  claim every egg in @eggs { takes_after(egg, @mother.moth.genes, @father.moth.genes) }

pub Clutch is Json

fn Clutch.new(mother: Adult, father: Adult, edit rng: Rng) -> Clutch {
  var eggs = List<Genes>()
  for _ in 0..clutch_size {
    eggs.push(genes.cross(mother.moth.genes, father.moth.genes, edit rng))
  }

  Clutch { mother, father, eggs, diet: [] }
}

pub fn Clutch.is_grown(self) -> Bool { @diet.size == meals_to_grow }

// Caterpillars that have spun their cocoons eat nothing more.
pub fn Clutch.feed(edit self, leaf: Leaf) {
  claim @eggs == old @eggs
  claim @diet == if old @is_grown() { old @diet } else { old @diet + [leaf] }

  if not @is_grown() { @diet.push(leaf) }
}

// Each pair lays one clutch.
pub fn lay_eggs(shed: Shed, edit rng: Rng) -> List<Clutch> {
  claim result.size == shed.pairs.size
  claim every at, clutch in result {
    clutch.mother == shed.adults[shed.pairs[at].mother]
      and clutch.father == shed.adults[shed.pairs[at].father]
  }

  var clutches = List<Clutch>()
  for pair in shed.pairs {
    clutches.push(Clutch(shed.adults[pair.mother], shed.adults[pair.father], edit rng))
  }

  clutches
}
